import system { FakeLog, FakeStdout }

test "the demo prints the table that's in the README" {
  set_time_limit(120s)
  var stdout = FakeStdout.new()
  code = with Console = edit stdout, Log = FakeLog.new() { main() }
  expect code == 0
  expect stdout.out.utf8_lossy().lines() == [
    "                   worst wait, in microseconds",
    "                   command       stop    picture       cuts     wasted     intact",
    "priority only        122.9      121.9     3231.4          0      0.00%  7787/7787",
    "gates                  0.0      120.8     3334.4          0      1.91%  7787/7787",
    "cuts                   6.6        7.5     3250.6        985      0.19%  7787/7787",
    "gates and cuts         0.0       11.5     3250.6        987      0.20%  7787/7787",
  ]
}
