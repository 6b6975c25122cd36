test "a record reads back" (record: Record) {
  expect Record.decode(record.bytes(), record.origin) == record
}

test "bytes that no record has are refused" {
  expect Record.decode(List.filled(each(0, record_size), u8(each(0, 0xff))), none) is none
}
