import system { FakeLog, FakeStdout }

test "the demo's pictures match their captions, and the hub's displacements are right" {
  var stdout = FakeStdout.new()
  code = with Console = edit stdout, Log = FakeLog.new() { main() }
  expect code == 0
  expect stdout.out.utf8_lossy().lines() == [
    "aaabbbccdddee.......  five rows",
    "aaa...ccdddee.bbbb..  b has no slack near it, and moves to the end",
    "aaaa..ccdddee.bbbb..  a grows into its own slack",
    "aaaa.cccdddee.bbbb..  c borrows from a",
    ".....cccdddee.bbbb..  a is finished, and gives up its space",
    ".....cccdddee.bbbbbb  b takes fill from a",
    "cccdddeebbbbbbbbb...  the room for three more is elsewhere, so the workspace is compressed",
    "cccdddeebbbbbbbbb...  c is refused: 21 entries don't fit in a workspace of 20",
    "",
    "displacements: 4.000 1.000 1.000 1.000 1.000 1.000",
    "16 entries needed a workspace of 25",
  ]
}
