import time
import ./bench { Bench, origin }
import ./jobs

test "each time that a silent job is due is missed in turn" {
  var bench = Bench("*/10 * * * *", grace: 1m, usual: 1m)
  bench.listen_until(9m + 49s)
  expect bench.stages() == ""
  bench.listen_until(9m + 50s)
  expect bench.stages() == "waiting"
  bench.listen_until(40m)
  expect bench.stages() == "missed missed overdue waiting"
}

test "only the occurrences in a downtime are unobserved" {
  var bench = Bench("*/10 * * * *", grace: 1m, usual: 1m)
  bench.listen_until(15m)
  bench.restart_at(45m)
  bench.listen_until(63m)
  expect bench.stages() == "missed unobserved unobserved unobserved missed overdue"
}

test "the shortest restart in a grace period is downtime" {
  var bench = Bench("*/10 * * * *", grace: 1m, usual: 1m)
  bench.listen_until(10m)
  bench.restart_at(10m)
  bench.listen_until(15m)
  expect bench.stages() == "unobserved"
}

test "a job that's silent through a watched grace period is missed, whatever an outage then hides" {
  var bench = Bench("*/10 * * * *", grace: 1m, usual: 1m)
  bench.listen_until(11m + 1ms)
  bench.restart_at(19m)  // The job may have run late in this time.
  bench.listen_until(23m)
  expect bench.stages() == "missed overdue"
}

test "an outage that begins as the grace period ends is an excuse" {
  var bench = Bench("*/10 * * * *", grace: 1m, usual: 1m)
  bench.listen_until(11m)
  bench.restart_at(19m)
  expect bench.stages() == "unobserved"
}

test "time that the clock skips is downtime, and time that it repeats opens nothing twice" {
  var bench = Bench("*/10 * * * *", grace: 1m, usual: 1m)
  bench.set_clock(25m)
  bench.set_clock(1m)
  bench.listen_until(43m)
  expect bench.stages() == "unobserved unobserved missed overdue"
}

test "downtime is an excuse even if the clock then reads a time before it began" {
  (has_started, expected) = each((true, "unobserved:a"), (false, "unobserved"))
  var bench = Bench("*/10 * * * *", grace: 1m, usual: 1m)
  bench.listen_until(10m)
  if has_started { bench.start(10m, "a") }
  bench.restart_at(8m)
  bench.listen_until(15m)
  expect bench.stages() == expected
}

test "after the clock was far ahead, a new job's silence isn't excused" {
  var bench = Bench {}
  bench.set_clock(1000 * 24h)
  bench.set_clock(1s)
  bench.register("*/10 * * * *", grace: 1m, usual: 1m)
  bench.start(10m, "a")
  bench.listen_until(33m)
  expect bench.stages() == "abandoned:a missed overdue"
}

test "registering again, just as an occurrence opens, neither repeats nor changes it" {
  var bench = Bench("*/10 * * * *", grace: 1m, usual: 1m)
  bench.listen_until(9m + 55s)
  bench.register("*/10 * * * *", grace: 5m, usual: 1m)
  bench.listen_until(12m)
  expect bench.stages() == "overdue"
  bench.listen_until(23m)
  expect bench.stages() == "missed waiting"
}

test "a schedule can't be replaced while its past occurrences are still to be opened" {
  var bench = Bench("*/10 * * * *", grace: 1m, usual: 1m)
  bench.now = 1h
  expect bench.register("@daily", grace: 1m, usual: 1m) fails :busy
  expect jobs.retire(edit bench.state, "job", origin + 1h) fails :busy
  expect bench.set_retries(1, 1m) fails :busy
  expect bench.skip(0s, 2h) fails :busy
}

test "the last occurrence before the year 10000 gets a verdict too" {
  last_night = (time.parse("9999-12-30T23:59:00Z") else panic("that's a time")) - origin
  var bench = Bench {}
  bench.set_clock(last_night)
  bench.register("@daily", grace: 1m, usual: 1m)
  bench.listen_until(last_night + 10m)
  expect bench.stages() == "missed"
}

test "an occurrence stops waiting for a retry when the first one of a new schedule opens" {
  var bench = Bench("10 * * * *", grace: 1m, usual: 5m)
  bench.set_retries(1, 1h)
  bench.start(10m, "a")
  bench.register("*/10 * * * *", grace: 5m, usual: 5m)
  bench.finish(each(11m, 20m), "a", code: 1)
  bench.listen_until(20m)
  expect bench.stages() == "failed:a waiting"
}

test "an occurrence isn't retrying at the very moment that it closes" {
  var bench = Bench("*/2 * * * *", grace: 22s, usual: 3s)
  bench.set_retries(1, 1s)
  bench.finish(170s, "a", code: 1)
  bench.register("* * * * *", grace: 1s, usual: 1s)
  bench.set_clock(170s)
  expect bench.stages() == "failed:a waiting"
}

test "a SKIP for the past changes no verdict, and calls off the rest" {
  var bench = Bench("*/10 * * * *", grace: 1m, usual: 10m)
  bench.listen_until(15m)
  bench.restart_at(25m)
  bench.listen_until(45m)
  bench.restart_at(55m)
  bench.listen_until(60m)
  expect bench.stages() == "missed unobserved overdue overdue unsure waiting"
  if each(false, true) { bench.retire("job") }
  bench.skip(0s, 1h + 1us)
  expect bench.stages() == "missed unobserved skipped skipped skipped skipped"
  expect bench.state.latest_trouble("job")?.due == origin + 10m
}
