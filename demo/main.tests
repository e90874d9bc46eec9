import system { FakeLog, FakeStdout }

test "the viewer loads as planned, and borrows finer tiles when it zooms out" {
  var stdout = FakeStdout.new()
  code = with Console = edit stdout, Log = FakeLog.new() { main() }
  expect code == 0

  // Each frame is a caption and eight rows.
  printed = stdout.out.utf8_lossy()
  frames = printed.trim().split_text("\n\n").map(frame => frame.lines())
  expect frames.map(lines => lines[0]) == [
    "Opened: 0 canceled, 4 started, 0 unneeded",
    "Previewed: 0 canceled, 1 started, 0 unneeded",
    "Zoomed in: 2 canceled, 4 started, 0 unneeded",
    "Sharpening: 0 canceled, 4 started, 0 unneeded",
    "Offline: 0 canceled, 1 started, 2 unneeded",
    "Waiting: 0 canceled, 0 started, 0 unneeded, retry in 500 ms",
    "Retrying: 0 canceled, 1 started, 0 unneeded",
    "Loaded: 0 canceled, 0 started, 1 unneeded",
    "Zoomed out again: 0 canceled, 4 started, 1 unneeded",
  ]

  expect frames.map(lines => "{lines[4]} {lines[5]}") == [
    "................................ ................................",
    "00000000000000000000000000000000 00000000000000000000000000000000",
    "22222222222222222222222222222222 00000000000000000000000000000000",
    "22222222222222222222222222222222 33333333000000003333333333333333",
    "33333333333333333333333322222222 33333333222222223333333333333333",
    "33333333333333333333333322222222 33333333222222223333333333333333",
    "33333333333333333333333322222222 33333333222222223333333333333333",
    "33333333333333333333333333333333 33333333222222223333333333333333",
    "........3333333333333333........ ........2222222233333333........",
  ]
}
