import system { FakeLog, FakeStdout }

const readme: [u8] = embed "../README.md"
const source: [u8] = embed "main.stet"

test "README.md shows this example, and what it prints" {
  // Only the import differs, since a user adds the package under a scope.
  (_, program) = source.cut_bytes("import versionfs")
  expect readme.contains(concat(["```stet\nimport local/versionfs", try program, "```\n"]))

  var stdout = FakeStdout.new()
  _ = with Console = edit stdout, Log = FakeLog.new() { main() }
  expect readme.contains(concat(["```text\n", stdout.out, "```\n"]))
}
