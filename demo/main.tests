import system { FakeLog, FakeStdout }

test "the wizard asks about the phone, and takes the answer" {
  var stdout = FakeStdout.new()
  code = with Console = edit stdout, Log = FakeLog.new() { main() }
  expect code == 0

  questions_and_leftovers = stdout.out.utf8_lossy()
    .lines()
    .filter(line => line.starts_with("Check") or line.starts_with("Not imported"))
    .join("\n")

  expect questions_and_leftovers == """
    Check customer.phone. These are about as likely:
    Not imported: Placed, Tel 2, Campaign
    Not imported: Placed, Tel 1, Campaign
    """
}
