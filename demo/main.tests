import system { FakeLog, FakeStdout }

test "the demo measures the bracket, and refuses it once it's nicked" {
  var stdout = FakeStdout.new()
  with Console = edit stdout, Log = FakeLog.new() { main() }
  expect stdout.out.utf8_lossy().lines() == [
    "Diameter: 50.000 mm, between corners 1 and 4",
    "Width: 27.466 mm, from edge 2 to corner 0",
    "Least area: 40.700 mm by 30.000 mm, on edge 0, touching corners 0, 2 and 3",
    "Least perimeter: 40.700 mm by 30.000 mm, on edge 0, touching corners 0, 2 and 3",
    "It passes a slot of 31.000 mm if it's turned by 51.68° to 95.08°",
    "Can't measure it: the outline has a dent at corner 1",
  ]
}
