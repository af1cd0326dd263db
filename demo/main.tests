import system { FakeLog, FakeStdout }

const transcript = """
  Playing from 00:00:00:00 to 00:00:20:00
    lights: house
    sound: silent
    lift: going down
    lights: amber
    lift: down
  Playing from 00:01:50:00 to 00:02:02:00
    lights: blackout
    sound: thunder
    lift: going up
    lights: sunrise
    sound: gulls
  Playing from 00:00:55:00 to 00:01:05:00
    lift: braking
    lights: amber
    sound: silent
    lift: halted
    lift: going down
    lights: strobe
    sound: thunder
    lift: down
  """

test "the rehearsal plays, skips a scene and goes back to it" {
  var stdout = FakeStdout.new()
  code = with Console = edit stdout, Log = FakeLog.new() { main() }
  expect code == 0
  expect stdout.out.utf8_lossy() == "{transcript}\n"
}
