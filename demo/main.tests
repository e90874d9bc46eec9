import system { FakeLog, FakeStdout }

test "the viewer sharpens as tiles arrive, and borrows finer ones when it zooms out" {
  var stdout = FakeStdout.new()
  code = with Console = edit stdout, Log = FakeLog.new() { main() }
  expect code == 0

  // Each frame is a caption and eight rows. These are the caption and the fourth and fifth rows.
  printed = stdout.out.utf8_lossy()
  frames = printed.trim().split_text("\n\n").map(frame => frame.lines())
  expect frames.map(lines => "{lines[0]} {lines[4]} {lines[5]}") == [
    "Opened: 8 to fetch, 0 unneeded ................................ ................................",
    "Half loaded: 4 to fetch, 0 unneeded ........2222222222222222........ ........2222222222222222........",
    "Zoomed in: 8 to fetch, 4 unneeded 22222222222222222222222222222222 22222222222222222222222222222222",
    "Sharpening: 2 to fetch, 2 unneeded 33333333333333333333333333333333 22222222333333333333333322222222",
    "Zoomed out again: 6 to fetch, 4 unneeded ........3333333333333333........ ........2222222222222222........",
  ]
}
