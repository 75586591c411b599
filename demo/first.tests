import system { FakeLog, FakeStdout }

const page: [u8] = embed "../README.md"
const source: [u8] = embed "first.stet"

test "README.md shows this program, and what it prints" {
  (_, code) = source.utf8_lossy().cut_text("\n\n")
  expect page.contains((try code).replace("import followups", "import acme/followups"))

  var stdout = FakeStdout.new()
  status = with Console = edit stdout, Log = FakeLog.new() { main() }
  expect status == 0 and page.contains("```\n{stdout.out.utf8_lossy()}```")
}
