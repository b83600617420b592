fn at(offset: Duration) -> Moment { Moment.from_seconds(1_800_000_000) + offset }

// It's due at `at(0s)` and again an hour later, and its longest run is 25 minutes.
fn hourly() -> Occurrence { Occurrence(at(0s), at(1h), Timing { grace: 5m, usual: 10m }) }

fn Occurrence.stage_at(edit self, now: Duration, down_until: Duration = -24h) -> Stage {
  @pass_time(at(now), at(down_until))
  @stage
}

test "a silent job is overdue after its grace, and missed once no finish could still come" {
  var occurrence = hourly()
  expect occurrence.stage_at(5m) == :waiting
  expect occurrence.stage_at(5m + 1ms) == :overdue
  expect occurrence.stage_at(1h - 10s + 25m) == :overdue
  expect occurrence.stage_at(1h - 10s + 25m + 1ms) == :judged(:missed)
}

test "downtime in the grace period leaves a silent job unobserved" {
  var occurrence = hourly()
  down_until = each(-10s, 0s, 4m)
  expect occurrence.stage_at(30m, down_until) == :unsure
  expect occurrence.stage_at(30m + 1ms, down_until) == :judged(:unobserved)
}

test "downtime before or after the grace period doesn't hide a miss" {
  var occurrence = hourly()
  expect occurrence.stage_at(6m, down_until: -11s) == :overdue
  expect occurrence.stage_at(2h, down_until: 2h) == :judged(:missed)
}

test "a grace period ends when the next occurrence opens" {
  var occurrence = Occurrence(at(0s), at(1m), Timing { grace: 1h, usual: 1s })
  expect occurrence.stage_at(51s) == :overdue
}
