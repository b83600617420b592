fn at(offset: Duration) -> Moment { Moment.from_seconds(1_800_000_000) + offset }

// It's due at `at(0s)` and again an hour later, and its longest run is 25 minutes.
fn hourly() -> Occurrence {
  Occurrence(at(0s), at(1h), Timing { grace: 5m, usual: 10m }, downtime_count: 0)
}

fn Occurrence.stage_at(
  edit self,
  now: Duration,
  down_until: Duration = -24h,
  paused_until: Duration = -24h,
) -> Stage {
  @pass_time(at(now), Outages {
    down_until: at(down_until),
    paused_until: at(paused_until),
    downtime_count: 0,
  })

  @stage
}

test "a silent job is overdue after its grace, and missed once no finish could still come" {
  var occurrence = hourly()
  expect occurrence.stage_at(5m) == :waiting
  expect occurrence.stage_at(5m + 1ms) == :overdue
  expect occurrence.stage_at(1h - 10s + 25m) == :overdue
  expect occurrence.stage_at(1h - 10s + 25m + 1ms) == :judged(:missed)
}

test "downtime in the grace period leaves a silent job unobserved" {
  var occurrence = hourly()
  down_until = each(-10s, 0s, 4m)
  expect occurrence.stage_at(30m, down_until) == :unsure
  expect occurrence.stage_at(30m + 1ms, down_until) == :judged(:unobserved)
}

test "downtime before or after the grace period doesn't hide a miss" {
  var occurrence = hourly()
  expect occurrence.stage_at(6m, down_until: -11s) == :overdue
  expect occurrence.stage_at(2h, down_until: 2h) == :judged(:missed)
}

test "a grace period ends when the next occurrence opens" {
  var occurrence = Occurrence(at(0s), at(1m), Timing { grace: 1h, usual: 1s }, downtime_count: 0)
  expect occurrence.stage_at(51s) == :overdue
}

fn started(now: Duration) -> Occurrence {
  var occurrence = hourly()
  _ = occurrence.stage_at(now)
  expect occurrence.start("a", at(now), downtime_count: 0)
  occurrence
}

fn after_run(start: Duration, finish: Duration, rival: Moment? = none) -> Stage {
  var occurrence = started(start)
  _ = occurrence.stage_at(finish)
  occurrence.finish(0, none, at(finish), rival)
  occurrence.stage
}

expect after_run(-10s, 1m) == :judged(:on_time)
expect after_run(5m, 30m) == :judged(:on_time)
expect after_run(5m + 1ms, 6m) == :judged(:late)
expect after_run(6m, 7m, rival: at(6m)) == :judged(:overlapping)
expect after_run(5m, 30m + 1ms) == :judged(:abandoned)

test "a start is only taken between opening and closing, and only once" {
  var occurrence = hourly()
  expect not occurrence.start("a", at(-10s - 1ms), downtime_count: 0)
  expect not occurrence.start("a", at(1h - 10s), downtime_count: 0)
  expect occurrence.start("a", at(0s), downtime_count: 0)
  expect not occurrence.start("b", at(1s), downtime_count: 0)
}

test "a run whose finish could have come during downtime isn't abandoned" {
  var occurrence = started(0s)
  expect occurrence.stage_at(25m, down_until: 10m) == :running
  expect occurrence.stage_at(26m, down_until: 10m) == :judged(:unobserved)
}

test "a pause is only an excuse if it could have held a ping up past the deadline" {
  (pause_end, silent_stage, run_stage) = each(
    (-2s - 1ms, Stage.overdue, Stage.judged(:abandoned)),
    (-2s, Stage.unsure, Stage.judged(:unobserved)),
  )
  var silent = hourly(), running = started(0s)
  expect silent.stage_at(6m, paused_until: 5m + pause_end) == silent_stage
  expect running.stage_at(26m, paused_until: 25m + pause_end) == run_stage
}

fn after_lone_finish(finish: Duration, rival: Moment? = none) -> Stage {
  var occurrence = hourly()
  _ = occurrence.stage_at(finish)
  occurrence.finish_alone("a", none, at(finish), rival)
  occurrence.stage
}

expect after_lone_finish(30m) == :judged(:ran)
expect after_lone_finish(30m + 1ms) == :judged(:late)
expect after_lone_finish(10m, rival: at(1m)) == :judged(:ran)
expect after_lone_finish(65m, rival: at(1h)) == :judged(:overlapping)
