import ./layout/content

fn version(file: u32, number: Int, lifetime: Duration, is_pinned: Bool = false) -> Superseded {
  saved_at = Moment.from_seconds(number)
  record = Record { file, number, saved_at, content: content.empty, is_pinned }
  Superseded { record, lifetime }
}

fn history_of(versions: [Superseded]) -> History {
  var history = History.new()
  for each in versions { history.apply(:put(each)) }
  history
}

fn History.first_thinned(self, count: Int, spared: VersionId? = none) -> List<VersionId>? {
  var chosen = List<Superseded>()
  for _ in 0..count { chosen.push(try @next_to_thin(chosen.last(), spared)) }
  chosen.map(each => each.id())
}

test "the shortest-lived go first, whatever their file, and then the earliest saved" {
  history = history_of([version(0, 1, 9h), version(0, 5, 1m), version(1, 2, 1m), version(1, 3, 1s)])
  expect history.first_thinned(1) == [(1, 3)]
  expect history.first_thinned(4) == [(1, 3), (1, 2), (0, 5), (0, 1)]
  expect history.first_thinned(5) is none
}

test "a pinned version isn't offered until it's unpinned" {
  var history = history_of([version(0, 1, 1s), version(0, 2, 1h), version(0, 1, 1s, true)])
  expect history.first_thinned(1) == [(0, 2)]
  expect history.first_thinned(2) is none
  history.apply(:put(version(0, 1, 1s)))
  expect history.first_thinned(2) == [(0, 1), (0, 2)]
}

test "a removed version is neither listed nor offered" {
  var history = history_of([version(1, 3, 3s), version(1, 2, 1s), version(1, 1, 2s)])
  history.apply(:put(version(each(0, 2), 1, 1h)))
  history.apply(:remove((1, 2)))
  expect history.of_file(1) == [version(1, 1, 2s), version(1, 3, 3s)]
  expect history.first_thinned(1) == [(1, 1)]
  expect history.oldest_number(1) == 1 and history.oldest_number(3) is none
}

test "a spared version is passed over, wherever it comes in the order" {
  history = history_of([version(0, 1, 1s), version(0, 2, 1m), version(0, 3, 1h)])
  expect history.first_thinned(2, (0, 1)) == [(0, 2), (0, 3)]
  expect history.first_thinned(2, (0, 2)) == [(0, 1), (0, 3)]
  expect history.first_thinned(3, (0, each(1..=3))) is none
  expect history.first_thinned(3, (1, 1)) == history.first_thinned(3)
}
