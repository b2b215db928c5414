import system { FakeLog, FakeStdout }

test "the demo prints what README.md shows" {
  var stdout = FakeStdout.new()
  code = with Console = edit stdout, Log = FakeLog.new() { main() }
  expect code == 0
  expect stdout.out.utf8_lossy().trim_end() == """
    A comet, for 100 orbits
      step 0.0115, from 11 trials
      energy wobble 0.083 ppm, drift 0.000 ppm
    The same comet, watched for 1257 steps
      x = -1.8000 at time 3.1416
      perihelion at time 6.2832
      perihelion at time 12.5664
    A molecule, with 20 fast steps to each slow one
      energy wobble 98.824 ppm, drift 0.177 ppm
    Two chaotic pendulums, 20000 steps forward and back
      floats miss by 87.0 radians
      integers return bit for bit: true
    """
}
