// Follows one job that's due at 02:30, and checks what a reader is told. Its grace period is 10
// minutes, and its longest run is 70.
import time
import ./bench { Bench, origin }

// Returns that time of day, on a day of January 2027. The 6th is a Wednesday.
fn at(time_of_day: Str, day: Int = 6) -> Duration {
  (time.parse("2027-01-0{day}T{time_of_day}Z") else panic("the test's time is malformed")) - origin
}

fn registered_at(now: Duration, cron: Str = "30 2 * * *") -> Bench {
  var bench = Bench {}
  bench.restart_at(now)
  bench.register(cron, grace: 10m, usual: 30m)
  bench
}

test "when an overdue occurrence gets a run, the trouble before it shows again" {
  var bench = registered_at(at("02:20:00", day: 5))
  bench.start(at("02:30:01", day: 5), "a")
  bench.listen_until(at("02:35:00"))
  expect bench.trouble() == "abandoned@2027-01-05T02:30:00Z"
  bench.listen_until(at("02:41:00"))
  expect bench.trouble() == "overdue@2027-01-06T02:30:00Z"
  bench.start(at("02:50:00"), "b")
  expect bench.trouble() == "abandoned@2027-01-05T02:30:00Z"
}
