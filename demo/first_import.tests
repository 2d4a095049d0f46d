import system { FakeLog, FakeStdout }

const readme: [u8] = embed "../README.md"
const program: [u8] = embed "first_import.stet"

test "the README shows this program, and what it prints" {
  var stdout = FakeStdout.new()
  code = with Console = edit stdout, Log = FakeLog.new() { main() }
  expect code == 0
  expect readme.contains("```text\n{stdout.out.utf8_lossy()}```")
  expect program.cut_bytes("import colmatch").1 is some(rest) and readme.contains(rest)
}
