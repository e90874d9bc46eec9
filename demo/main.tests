import system { FakeLog, FakeStdout }

test "the viewer loads as planned, keeps to its budget, and borrows finer tiles when it zooms out" {
  var stdout = FakeStdout.new()
  code = with Console = edit stdout, Log = FakeLog.new() { main() }
  expect code == 0

  // Each frame is a caption, eight rows and a line for each tile that was trimmed.
  printed = stdout.out.utf8_lossy()
  frames = printed.trim().split_text("\n\n").map(frame => frame.lines())
  expect frames.map(lines => lines[0]) == [
    "Opened: 0 canceled, 4 started",
    "Previewed: 0 canceled, 1 started",
    "Zoomed in: 2 canceled, 4 started",
    "Sharpening: 0 canceled, 4 started",
    "Offline: 0 canceled, 1 started",
    "Waiting: 0 canceled, 0 started, retry in 500 ms",
    "Retrying: 0 canceled, 1 started",
    "Loaded: 0 canceled, 0 started",
    "Zoomed out again: 0 canceled, 4 started",
  ]

  expect frames.map(lines => "{lines[4]} {lines[5]}") == [
    "................................ ................................",
    "00000000000000000000000000000000 00000000000000000000000000000000",
    "22222222222222222222222222222222 00000000000000000000000000000000",
    "22222222222222222222222222222222 33333333000000003333333333333333",
    "33333333333333333333333322222222 33333333222222223333333333333333",
    "33333333333333333333333322222222 33333333222222223333333333333333",
    "33333333333333333333333322222222 33333333222222223333333333333333",
    "33333333333333333333333333333333 33333333222222223333333333333333",
    "........3333333322222222........ ........2222222233333333........",
  ]

  expect frames.map(lines => lines[9..].join(", "))
    == ["", "", "", "", "Freed the pixels of 0/0/0", "", "", "Freed the pixels of 2/1/0", ""]

  // The one spare tile fills what would have been a hole.
  expect frames[8][1] == "................22222222........"
}
