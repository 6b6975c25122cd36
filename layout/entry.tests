import ./content

test "an entry reads back" (entry: Entry) { expect Entry.decode(entry.bytes()) == entry }

test "bytes that no entry has are refused" (record: Record) {
  expect Entry.decode(
    record.bytes().list() + List.filled(each(1, 7, 8, 9, 11, 13, 19, 20, 21), u8(0x7f))
  ) is none
}

test "a clock that went backward gives a lifetime of zero" {
  record = Record { file: 0, number: 1, saved_at: Moment.epoch(), content: content.empty }
  next = Record {
    ..record,
    saved_at: record.saved_at - 1h,
    content: Content { ..content.empty, size: 1 },
  }

  expect Newest { record, run_started_at: record.saved_at }.replaced_by(next).lifetime == 0s
}

test "only an entry that has an origin takes room for one" (record: Record) {
  (origin, size) = each((none, 37), (some((u32(7), 1002)), 49))
  newest = Newest { record: Record { ..record, origin }, run_started_at: record.saved_at }
  expect Entry.live(newest).bytes().size == size
}
