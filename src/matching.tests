import ./bench { Bench, origin }

// It's first due at 10m, and its longest run is 5 minutes.
fn short_job() -> Bench { Bench("*/10 * * * *", grace: 1m, usual: 2m) }

// It's first due at 10m, its longest run is 31 minutes, and it usually runs into its next turn.
fn long_job() -> Bench { Bench("*/10 * * * *", grace: 1m, usual: 15m) }

test "on-time, late, abandoned and missed runs are told apart" {
  var bench = short_job()
  bench.start(10m, "a")
  bench.finish(12m, "a")
  bench.start(24m, "b")
  bench.finish(26m, "b")
  bench.start(30m, "c")
  bench.listen_until(55m)
  expect bench.stages() == "on_time:a late:b abandoned:c missed overdue"
}

test "runs that are going at once overlap" {
  var bench = long_job()
  bench.start(10m, "a")
  bench.start(20m, "b")
  bench.finish(25m, "a")
  bench.finish(27m, "b")
  expect bench.stages() == "overlapping:a overlapping:b"
}

test "a run that died doesn't overlap the next one" {
  var bench = long_job()
  bench.start(10m, "a")
  bench.start(20m, "b")
  bench.finish(29m, "b")
  bench.listen_until(42m)
  expect bench.stages() == "abandoned:a on_time:b overdue overdue"
}

test "a second run that starts in the same instant is extra, and overlaps the first" {
  var bench = short_job()
  for run in ["a", "b"] { bench.start(10m, run) }
  for run in ["a", "b"] { bench.finish(12m, run) }
  expect bench.stages() == "overlapping:a"
}

test "a lone finish goes to the occurrence that its usual length points to" {
  var short = short_job(), long = long_job()
  short.finish(22m, "a")
  expect short.stages() == "overdue ran:a"
  long.finish(25m, "a")
  expect long.stages() == "ran:a overdue"
}

test "a quick run with no start is extra if the occurrence before it was skipped" {
  var bench = Bench("* * * * *", grace: 10s, usual: 40s)
  bench.skip(1m, 2m)
  bench.finish(2m + 5s, "a")
  bench.listen_until(2m + 15s)
  expect bench.stages() == "skipped overdue"
}

test "a lone finish doesn't end another run, and goes to the occurrence that's left" {
  var bench = short_job()
  bench.start(20m, "b")
  bench.finish(22m, "a")
  expect bench.stages() == "overlapping:a running:b"
}

test "a job that's made more frequent is missed for its old time, and a later run can't hide that" {
  var bench = Bench("10 * * * *", grace: 1m, usual: 1m)
  bench.listen_until(15m)
  bench.register("*/10 * * * *", grace: 1m, usual: 1m)
  bench.start(20m, "a")
  bench.finish(21m, "a")
  bench.finish(27m, "by-hand")
  expect bench.stages() == "missed on_time:a"
}

test "a finish that's heard after downtime proves the run that began in it" {
  var bench = short_job()
  bench.restart_at(21m + 30s)
  bench.finish(22m, "a")
  expect bench.stages() == "unobserved ran:a"
}

test "a run that starts after an unwatched grace period isn't called late" {
  var bench = short_job()
  bench.restart_at(12m)
  bench.start(13m, "a")
  bench.finish(15m, "a")
  bench.listen_until(17m)
  expect bench.stages() == "ran:a"
}

test "an unsure occurrence that has closed takes no start" {
  var bench = long_job()
  bench.restart_at(12m)
  bench.retire("job")
  bench.start(19m + 50s, "a")
  expect bench.stages() == "unsure"
}

test "a run that starts after an unwatched grace period isn't on time if the clock is set back" {
  var bench = short_job()
  bench.restart_at(12m)
  bench.set_clock(10m)
  bench.start(10m, "a")
  bench.finish(12m, "a")
  expect bench.stages() == "ran:a"
}

test "repeated and reordered pings satisfy nothing more" {
  var bench = short_job()
  bench.finish(11m, "a")
  expect bench.ping(11m, :start, "a") == :repeated
  expect bench.ping(20m, :start, "a") == :repeated
  expect bench.ping(22m, :finish(none), "a") == :repeated
  expect bench.stages() == "ran:a overdue"
}

test "a finish that comes after its run was abandoned satisfies nothing more" {
  var bench = short_job()
  bench.start(10m, "a")
  bench.finish(22m, "a")
  expect bench.stages() == "abandoned:a overdue"
}

test "the finish of an extra run doesn't satisfy the next occurrence" {
  var bench = short_job()
  bench.start(9m, "by-hand")
  bench.finish(12m, "by-hand")
  expect bench.ping(12m, :finish(none), "by-hand") == :repeated
  expect bench.stages() == "overdue"
}

test "a flood of extra runs is refused until the job is next due" {
  var bench = short_job()
  for i in 0..max_extra_runs { bench.start(1m, "x{i}") }
  expect bench.ping(1m, :start, "more") fails :full
  bench.start(10m, "a")
  bench.start(10m, "more")
  expect bench.stages() == "running:a"
}

test "a ping for an unknown job is refused" {
  var state = State {}
  expect record(edit state, Ping { kind: :start, job: "job", run: "a" }, origin) fails :job
}

test "a job's last verdict is its latest occurrence's, even if an earlier one is judged after it" {
  var bench = short_job()
  bench.start(20m, "a")
  bench.finish(22m, "a")
  bench.listen_until(26m)
  expect bench.stages() == "missed on_time:a"
  expect bench.state.job("job").last_verdict?.verdict == :on_time
}

test "a failure outranks overlap, lateness and downtime" {
  var bench = short_job()
  if each(false, true) { bench.restart_at(12m) }
  bench.start(13m, "a")
  if each(false, true) { bench.start(14m, "b") }
  bench.finish(15m, "a", code: each(1, 255))
  expect bench.stages() == "failed:a"
}

test "a failure whose start was lost still fails its occurrence" {
  var bench = short_job()
  bench.finish(12m, "a", code: 1)
  expect bench.stages() == "failed:a"
}

test "a lone finish goes to the nearer of a vacancy and a retry, or to the earlier in a tie" {
  (finish, expected) = each((21m, "overlapping:b running:a"), (21m + 1s, "overdue recovered:a:b"))
  var bench = Bench("*/10 * * * *", grace: 1m, usual: 6m)
  bench.set_retries(1, 1m)
  bench.start(20m, "a")
  bench.finish(finish, "b")
  expect bench.stages() == expected
}

test "an occurrence that has closed takes no retry, and hides no vacancy from a lone finish" {
  var bench = long_job()
  bench.set_retries(1, 1m)
  bench.start(20m, "a")
  bench.retire("job")
  bench.finish(35m, "b")
  bench.finish(35m, "c")
  expect bench.stages() == "overlapping:b running:a"
}

test "after the clock is set back, a run goes to the occurrence that's open then, not the latest" {
  var bench = long_job()
  bench.listen_until(20m)
  bench.set_clock(15m)
  bench.start(15m, "a")
  expect bench.stages() == "running:a waiting"
}
