// A version, as the package's users see it.

import ./layout/record { Record }

pub data Version {
  name: Text,
  number: Int,
  size: Int,
  saved_at: Moment,

  // How long its bytes stood before they were changed. It's zero if they were saved again
  // unchanged, as the later version gets that time, and none if it's the newest.
  lifetime: Duration?,
  is_pinned: Bool,
}

// The version that another was restored from, under the name that it had then. It may have been
// thinned, deleted or renamed since.
pub data Origin { name: Text, number: Int }

pub fn describe(name: Str, record: Record, lifetime: Duration?) -> Version {
  Version {
    name,
    number: record.number,
    size: record.content.size,
    saved_at: record.saved_at,
    lifetime,
    is_pinned: record.is_pinned,
  }
}
