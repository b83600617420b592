// These tests break each rule in `State.rules` on purpose, which the program never does.
import ./bench { Bench, origin }

const key: OccurrenceKey = ("job", origin + 10m)

// Returns whether the rules allow this edit.
fn is_allowed(before: State, make_edit: fn(edit State)) -> Bool {
  var after = copy before, tx = saved_state.fake_tx("", Moment.epoch())
  make_edit(edit after)
  saved_state.run_rules(before, after, edit tx)
  tx.broken_rule is none
}

fn blank() -> Occurrence {
  Occurrence(origin + 10m, origin + 20m, Timing { grace: 1m, usual: 1m }, downtime_count: 0)
}

test "a verdict can be given, but not replaced or removed" {
  var bench = Bench("*/10 * * * *", grace: 1m, usual: 1m)
  var unobserved = blank()
  unobserved.pass_time(origin + 1h, Outages {
    down_until: origin + 1h,
    paused_until: origin,
    downtime_count: 0,
  })

  bench.listen_until(10m)
  expect is_allowed(bench.state, state => state.occurrences.put(key, unobserved))
  expect not is_allowed(bench.state, state => state.occurrences.remove(key))

  bench.listen_until(25m)
  expect not is_allowed(bench.state, state => state.occurrences.put(key, unobserved))
  expect not is_allowed(bench.state, state => state.occurrences.put(key, blank()))
}

test "a run can't be taken from its occurrence" {
  var bench = Bench("*/10 * * * *", grace: 1m, usual: 1m)
  bench.start(10m, "a")
  var other = blank()
  expect other.start("b", origin + 10m, downtime_count: 0)
  expect not is_allowed(bench.state, state => state.occurrences.put(key, other))
  expect not is_allowed(bench.state, state => state.occurrences.put(key, blank()))
}

test "a run that has one occurrence conflicts with any other" {
  var bench = Bench("*/10 * * * *", grace: 1m, usual: 1m)
  bench.start(10m, "a")
  var next =
    Occurrence(origin + 20m, origin + 30m, Timing { grace: 1m, usual: 1m }, downtime_count: 0)
  expect next.start("a", origin + 20m, downtime_count: 0)
  expect bench.state.occurrences.has_conflict(("job", next.due), next)
}
