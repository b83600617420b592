// Compares the real state with a slow model that's written from README.md. The model keeps every
// ping and every downtime, works out each stage afresh, and calls none of the program's code. Its
// times are seconds after `origin`.
import ./bench { Bench }
import ./matching { PingKind }

type Seconds = Int where 1 <= it <= 100
type ShortSeconds = Int where 1 <= it <= 13
type RunNumber = Int where 0 <= it <= 7

type Step =
  | listen(Seconds)
  | restart(after: Seconds)
  | pause(ShortSeconds)
  | ping(after: Seconds, kind: PingKind, run: RunNumber)
  | ping_at_once(kind: PingKind, run: RunNumber)

data Heard { at: Int, kind: PingKind, run: Int }

data Model {
  grace: Int,
  usual: Int,
  now: Int = 1,
  downtimes: List<(Int, Int)> = [],
  pauses: List<(Int, Int)> = [],
  heard: List<Heard> = [],
  runs_by_due: Map<Int, Int> = Map(),
}

// The job is due every minute.
fn Model.dues(self) -> List<Int> { List.filled_by((@now + 10) / 60, i => 60 * (i + 1)) }

fn Model.longest(self) -> Int { 2 * @usual + @grace }

fn Model.was_down(self, from: Int, to: Int) -> Bool {
  @downtimes.any(((began, ended)) => began <= to and ended >= from)
    or @pauses.any(((began, ended)) => began <= to <= ended + 2)
}

fn Model.find(self, kind: PingKind, run: Int) -> Int? {
  @heard.find_where(it => it.kind == kind and it.run == run)
}

fn Model.stage_without_run(self, due: Int) -> Text {
  grace_end = due + min(@grace, 50)
  if @now <= grace_end { return "waiting" }
  if @was_down(due - 10, grace_end) {
    return if @now <= grace_end + @longest() { "unsure" } else { "unobserved" }
  }

  if @now <= due + 50 + @longest() { "overdue" } else { "missed" }
}

fn Model.stage_with_run(self, due: Int, run: Int) -> Text {
  finish = @find(:finish, run)
  start = @find(:start, run) else {
    last = finish else panic("a run has a ping")
    if @heard[..last].any(it => it.at >= due + 50) { return "overlapping" }
    return if @heard[last].at - @longest() > due + @grace { "late" } else { "ran" }
  }

  started = @heard[start].at
  limit = started + @longest()
  if finish is some(last) and @heard[last].at <= limit {
    if last > start + 1 { return "overlapping" }
    return if started > due + @grace { "late" } else { "on_time" }
  }

  if @now <= limit { return "running" }
  if @was_down(started, limit) { "unobserved" } else { "abandoned" }
}

fn Model.stage(self, due: Int) -> Text {
  run = @runs_by_due.get(due) else return @stage_without_run(due)
  "{@stage_with_run(due, run)}:r{run}"
}

// Returns whether the ping was news.
fn Model.hear(edit self, kind: PingKind, run: Int) -> Bool {
  if @find(kind, run) is not none or @find(:finish, run) is not none { return false }
  if @find(:start, run) is none {
    owner = match kind {
      :start => @dues().last_where(due => @now < due + 50 and @stage(due) is "waiting" | "overdue")
      :finish => @dues()
        .filter(due => @stage(due) is "waiting" | "overdue" | "unsure")
        .min_by(due => (due + @usual - @now).abs())
    }

    if owner is some(due) { @runs_by_due[due] = run }
  }

  @heard.push(Heard { at: @now, kind, run })
  true
}

fn ping_both(edit model: Model, edit bench: Bench, kind: PingKind, run: Int) {
  receipt = bench.ping(1s * model.now, kind, "r{run}")
  expect (receipt is :recorded) == model.hear(kind, run)
}

test "every stage agrees with the model" (grace: Seconds, usual: Seconds, steps: List<Step>) {
  var model = Model { grace, usual }, bench = Bench("* * * * *", 1s * grace, 1s * usual)
  for step in steps + List.filled(4, Step.listen(100)) {
    match step {
      :listen(seconds) => {
        model.now += seconds
        bench.listen_until(1s * model.now)
      }
      :restart(after) => {
        model.downtimes.push((model.now, model.now + after))
        model.now += after
        bench.restart_at(1s * model.now)
      }
      :pause(seconds) => {
        if seconds > 2 { model.pauses.push((model.now, model.now + seconds)) }
        if seconds > 10 { model.downtimes.push((model.now, model.now + seconds)) }
        model.now += seconds
        bench.set_clock(1s * model.now)
      }
      :ping(after, kind, run) => {
        model.now += after
        ping_both(edit model, edit bench, kind, run)
      }
      :ping_at_once(kind, run) => ping_both(edit model, edit bench, kind, run)
    }

    expect bench.stages() == model.dues().map(due => model.stage(due)).join(" ")
  }
}

// This doesn't use the model, so it doesn't share a mistake in README.md's rules.
data Turn { runs: Bool, loses_start: Bool }

test "a punctual job is missed exactly when it doesn't run, whichever starts are lost" (
  turns: List<Turn>,
) {
  var bench = Bench("* * * * *", grace: 5s, usual: 20s), expected = List<Text>()
  for i, turn in turns {
    due = 1m * (i + 1)
    if not turn.runs {
      expected.push("missed")
      continue
    }

    if not turn.loses_start { bench.start(due + 1s, "r{i}") }
    bench.finish(due + 21s, "r{i}")
    expected.push(if turn.loses_start { "ran:r{i}" } else { "on_time:r{i}" })
  }

  bench.listen_until(1m * (turns.size + 2))
  expect bench.stages().starts_with(expected.join(" "))
}

type Tenths = Int where 0 <= it <= 150

test "no pause makes a job that keeps to its usual length missed or abandoned" (
  pause_start: Tenths,
  pause_length: Tenths,
) {
  var bench = Bench("* * * * *", grace: 1s, usual: 1s)
  (began, ended) = (55s + 100ms * pause_start, 55s + 100ms * (pause_start + pause_length))
  var has_paused = false
  for (sent, kind) in [(60s, PingKind.start), (61s, PingKind.finish)] {
    if began <= sent and not has_paused {
      bench.listen_until(began)
      bench.set_clock(ended)
      has_paused = true
    }

    _ = bench.ping(sent, kind, "a")  // It's heard at the end of the pause, if that's later.
  }

  bench.listen_until(2m)
  expect bench.stages().words().first()
    is some("on_time:a" | "late:a" | "unobserved" | "unobserved:a")
}
