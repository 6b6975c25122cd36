// A version, as the package's users see it.

import ./layout/record { Record }

pub data Version {
  name: Text,
  number: Int,
  size: Int,
  saved_at: Moment,
  lifetime: Duration?,  // How long it stood before the next save, or none if it's the newest.
  is_pinned: Bool,
}

pub fn describe(name: Str, record: Record, lifetime: Duration?) -> Version {
  Version {
    name,
    number: record.number,
    size: record.content.size,
    saved_at: record.saved_at,
    lifetime,
    is_pinned: record.is_pinned,
  }
}
