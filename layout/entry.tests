import ./content

test "an entry reads back" (entry: Entry) { expect Entry.decode(entry.bytes()) == entry }

test "bytes that no entry has are refused" (record: Record) {
  expect Entry.decode(
    record.bytes().list() + List.filled(each(1, 7, 8, 9, 11, 13, 19, 20, 21), u8(0x7f))
  ) is none
}

test "a clock that went backward gives a lifetime of zero" {
  record = Record { file: 0, number: 1, saved_at: Moment.epoch(), content: content.empty }
  next = Record {
    ..record,
    saved_at: record.saved_at - 1h,
    content: Content { ..content.empty, size: 1 },
  }

  newest = Newest { name_id: 0, record, run_started_at: record.saved_at }
  expect newest.replaced_by(next).lifetime == 0s
}

test "only an entry that has an origin takes room for one" (record: Record) {
  (origin, size) = each((none, 37), (some((u32(7), 1002)), 49))
  newest = Newest {
    name_id: record.file,
    record: Record { ..record, origin },
    run_started_at: record.saved_at,
  }

  expect Entry.live(newest).bytes().size == size
}

test "only a name whose id isn't its file's takes room for that" (record: Record) {
  plain = Newest {
    name_id: record.file,
    record,
    run_started_at: each(record.saved_at, Moment.epoch()),
  }

  apart = Newest { ..plain, name_id: record.file ^ 1 }
  for (short, long) in [
    (Entry.live(plain), Entry.live(apart)),
    (Entry.deleted(plain.vacancy()), Entry.deleted(apart.vacancy())),
  ] {
    expect long.bytes().size == short.bytes().size + 5
    expect Entry.decode(short.bytes()) == short and Entry.decode(long.bytes()) == long
  }
}
