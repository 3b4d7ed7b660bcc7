import system { FakeLog, FakeStdout }

test "the ball plays to the end, and again from a seek" {
  var stdout = FakeStdout.new()
  code = with Console = edit stdout, Log = FakeLog.new() { main() }
  expect code == 0
  expect stdout.out.utf8_lossy().trim_end() == """
    |         o               | 0 + 3/4
    |                o        | 1 + 1/2
    |                     o   | 2 + 1/4
    |                        o| 3 + 0
    |                     o   | 3 + 3/4
    |                o        | 4 + 1/2
    |         o               | 5 + 1/4
    |o                        | 6 + 0
    The last two steps again, at half speed
    |                 o       | 4 + 3/8
    |              o          | 4 + 3/4
    |          o              | 5 + 1/8
    |      o                  | 5 + 1/2
    | o                       | 5 + 7/8
    |o                        | 6 + 0
    """
}

const readme: [u8] = embed "../README.md"
const source: [u8] = embed "viewer.stet"

test "README.md shows this viewer, with the import that a user would write" {
  expect readme.contains(source.replace("import pacer", "import local/pacer"))
}
