import system { FakeLog, FakeStdout }

test "the map is made of the swatch's terrain, and keeps its mountain" {
  var stdout = FakeStdout.new()
  code = with Console = edit stdout, Log = FakeLog.new() { main() }
  expect code == 0
  text = stdout.out.utf8_lossy()
  lines = text.lines()
  expect lines[..24].all(line => line.size == 78 and line.bytes.all(cell => terrain.has(cell)))
  expect lines[12][37..41] == "^^^^"
  expect Pose.all.any(pose => lines.has("Its pose is {pose.name}."))
}
