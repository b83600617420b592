// Compares the real state with a slow model that's written from README.md and NOTES.md. The model
// keeps every ping and every outage, works out each stage afresh, and calls none of the program's
// code. Its times are seconds after `origin`.
import ./bench { Bench, origin }
import ./matching { PingKind }
import ./names { JobName }

type Seconds = Int where 1 <= it <= 100
type ShortSeconds = Int where 1 <= it <= 13
type Minutes = Int where 1 <= it <= 3
type RunNumber = Int where 0 <= it <= 7
type RetryCount = Int where 0 <= it <= 3
type Offset = Int where -300 <= it <= 100  // seconds from now
type SkipLength = Int where 0 <= it <= 400
type JobNumber = Int where 0 <= it <= 1

// One name begins with the other, and both jobs use the same run ids.
const job_names: List<JobName> = ["job", "job2"]

data Terms { period: Minutes, grace: Seconds, usual: Seconds }

data Retries { count: RetryCount = 0, wait: Seconds = 1 }

type Step =
  | listen(Seconds)
  | restart(after: Seconds)
  | pause(ShortSeconds)
  | register(job: JobNumber, terms: Terms)
  | retire(job: JobNumber)
  | retries(job: JobNumber, retries: Retries)
  | skip(job: JobNumber, from: Offset, length: SkipLength)
  | ping(after: Seconds, job: JobNumber, kind: PingKind, run: RunNumber)
  | ping_at_once(job: JobNumber, kind: PingKind, run: RunNumber)

data Heard { at: Int, kind: PingKind, run: Int }

fn Heard.is_success(self) -> Bool { @kind is :finish(none | some(0)) }

fn Heard.is_failure(self) -> Bool { @kind is :finish(some(1..=255)) }

// An occurrence.
data Slot {
  due: Int,
  closes: Int,
  terms: Terms,
  retries: Retries,
  runs: List<Int> = [],
  is_skipped: Bool = false,
}

fn Slot.longest(self) -> Int { 2 * @terms.usual + @terms.grace }

fn Slot.grace_end(self) -> Int { min(@due + @terms.grace, @closes) }

// The model of one job.
data Model {
  name: JobName,
  terms: Terms? = none,  // or none if it's retired
  retries: Retries = Retries {},
  skip: (Int, Int) = (0, 0),
  registered: Int = 0,
  now: Int = 1,
  downtimes: List<(Int, Int)> = [],
  pauses: List<(Int, Int)> = [],
  heard: List<Heard> = [],
  slots: List<Slot> = [],
}

// Looks at every minute since the job was registered, and opens those that it's due in. Each closes
// the ones before it.
fn Model.open_slots(edit self) {
  terms = @terms else return
  for minute in 1..=(@now + 10) / 60 {
    due = 60 * minute
    if minute % terms.period == 0 and due > @registered and not @slots.any(it => it.due == due) {
      for edit earlier in @slots {
        if not @heard.any(it => earlier.runs.has(it.run) and it.is_success()) {
          earlier.closes = min(earlier.closes, max(due - 10, @registered))
        }
      }

      is_skipped = @skip.0 <= due < @skip.1
      @slots.push(Slot {
        due,
        closes: due + 60 * terms.period - 10,
        terms,
        retries: @retries,
        is_skipped,
      })
    }
  }
}

// Of the occurrences that have opened, it calls off those with neither a try nor a verdict.
fn Model.set_skip(edit self, from: Int, until: Int) {
  @skip = (from, until)
  for i in 0..@slots.size {
    if from <= @slots[i].due < until and @is_vacant(@slots[i]) { @slots[i].is_skipped = true }
  }
}

// With `is_whole_second`, the deadline is the last moment of the second that begins at `to`.
fn Model.was_down(self, from: Int, to: Int, is_whole_second: Bool = false) -> Bool {
  rounded_up = if is_whole_second { to + 1 } else { to }
  @downtimes.any(((began, ended)) => began <= to and ended >= from)
    or @pauses.any(((began, ended)) => began <= to and rounded_up <= ended + 2)
}

fn Model.start_of(self, run: Int) -> Int? {
  @heard.find_where(it => it.kind is :start and it.run == run)
}

fn Model.finish_of(self, run: Int) -> Int? {
  @heard.find_where(it => it.kind is :finish(_) and it.run == run)
}

fn Model.stage_without_run(self, slot: Slot) -> Text {
  grace_end = slot.grace_end()
  if @now <= grace_end { return "waiting" }
  if @was_down(slot.due - 10, grace_end) {
    return if @now <= grace_end + slot.longest() { "unsure" } else { "unobserved" }
  }

  if @now <= slot.closes + slot.longest() { "overdue" } else { "missed" }
}

// Returns the verdict that's given by the success at `last` in `heard`.
fn Model.success(self, slot: Slot, last: Int) -> Text {
  latest_start = slot.due + slot.terms.grace
  start = @start_of(@heard[last].run) else {
    if @heard[..last].any(it => it.at >= slot.closes) { return "overlapping" }
    if slot.runs.size > 1 { return "recovered" }
    return if @heard[last].at - slot.longest() > latest_start { "late" } else { "ran" }
  }

  started = @heard[start].at
  if last > start + 1 { return "overlapping" }
  if slot.runs.size > 1 { return "recovered" }
  if started > slot.grace_end() and @was_down(slot.due - 10, slot.grace_end()) { return "ran" }
  if started > latest_start { "late" } else { "on_time" }
}

// Returns what it reads after these pings of its tries, or none if it's time for a verdict.
fn Slot.reading(self, pings: [Heard], now: Int) -> Text? {
  var ends = Map<Int, Int>()
  for ping in pings {
    ends[ping.run] = if ping.kind is :start { ping.at + @longest() } else { ping.at }
  }

  for run, end in ends {
    if now <= end and not pings.any(it => it.run == run and it.is_failure()) { return "running" }
  }

  last_end = ends.values().max() else panic("a try has a ping")
  could_retry = ends.size <= @retries.count and now < @closes
  if could_retry and now <= last_end + @retries.wait { "retrying" } else { none }
}

fn Model.stage_without_success(self, slot: Slot, pings: [Heard], now: Int) -> Text {
  if slot.reading(pings, now) is some(reading) { return reading }
  if pings.any(it => it.is_failure()) { return "failed" }
  var deadline = pings[pings.size - 1].at
  while slot.reading(pings, deadline + 1) is not none { deadline += 1 }
  is_closing = Slot { ..slot, closes: slot.closes + 1 }.reading(pings, deadline + 1) is not none
  if @was_down(pings[0].at, deadline, is_closing) { "unobserved" } else { "abandoned" }
}

// Goes through the pings of its tries, as far as the verdict.
fn Model.stage_with_runs(self, slot: Slot) -> Text {
  var pings = List<Heard>()
  for i, ping in @heard {
    if not slot.runs.has(ping.run) { continue }
    if not pings.is_empty() and slot.reading(pings, ping.at) is none { break }
    if ping.is_success() { return @success(slot, i) }
    pings.push(ping)
  }

  @stage_without_success(slot, pings, @now)
}

fn Model.stage(self, slot: Slot) -> Text {
  if slot.is_skipped { return "skipped" }
  if slot.runs.is_empty() { return @stage_without_run(slot) }
  @stage_with_runs(slot) + slot.runs.map(run => ":r{run}").join("")
}

// Returns none for a retired job, which JOBS leaves out.
fn Model.trouble(self) -> Text? {
  if @terms is none { return none }
  for _, slot in reverse @slots {
    stage = @stage(slot)
    (name, _) = stage.cut(':')
    has_failure = @heard.any(it => slot.runs.has(it.run) and it.is_failure())
    if name is "overdue" | "missed" | "abandoned" | "failed"
        or (name == "unobserved" and has_failure) {
      return "{name}@{origin + 1s * slot.due}".replace(".000", "")
    }
  }

  "-"
}

fn Model.is_vacant(self, slot: Slot) -> Bool { @stage(slot) is "waiting" | "overdue" | "unsure" }

fn Model.takes_retry(self, slot: Slot) -> Bool {
  stage = @stage(slot)
  stage.cut(':').0 is "running" | "retrying"
    and @now < slot.closes
    and slot.runs.size <= slot.retries.count
}

fn Model.owner(self, kind: PingKind) -> Slot? {
  match kind {
    :start => {
      newest = try @slots.last()
      takes_first = @now < newest.closes and @is_vacant(newest)
      if takes_first or @takes_retry(newest) { newest } else { none }
    }
    :finish(_) => {
      nearest = try @slots.filter(it => @is_vacant(it) or @takes_retry(it)).min_by(it => {
        early_by = it.due + it.terms.usual - @now
        is_later_nearer = early_by <= 0 and @is_vacant(it)
        (early_by.abs(), early_by, if is_later_nearer { -it.due } else { it.due })
      })

      if @slots.any(it => it.is_skipped and @is_nearer(it, nearest)) { none } else { nearest }
    }
  }
}

// Returns whether one's expected finish is nearer to now than the other's, or as near and earlier.
fn Model.is_nearer(self, one: Slot, other: Slot) -> Bool {
  (first, second) = (one.due + one.terms.usual, other.due + other.terms.usual)
  if (first - @now).abs() != (second - @now).abs() {
    return (first - @now).abs() < (second - @now).abs()
  }

  if first != second { first < second } else { one.due < other.due }
}

// Returns whether the ping was news.
fn Model.hear(edit self, kind: PingKind, run: Int) -> Bool {
  if (kind is :start and @start_of(run) is not none) or @finish_of(run) is not none { return false }
  if @start_of(run) is none and @owner(kind)?.due is some(due) {
    for edit slot in @slots {
      if slot.due == due { slot.runs.push(run) }
    }
  }

  @heard.push(Heard { at: @now, kind, run })
  true
}

// The real state, and the model of each job.
type Pair { bench: Bench = Bench {}, models: List<Model> }

fn Pair.pass(edit self, seconds: Int, is_down: Bool = false, is_paused: Bool = false) -> Duration {
  for edit model in @models {
    if is_down { model.downtimes.push((model.now, model.now + seconds)) }
    if is_paused { model.pauses.push((model.now, model.now + seconds)) }
    model.now += seconds
    model.open_slots()
  }

  1s * @models[0].now
}

fn Pair.ping(edit self, after: Int, job: JobNumber, kind: PingKind, run: Int) {
  now = @pass(after)
  receipt = @bench.ping(now, kind, "r{run}", job_names[job])
  expect (receipt is :recorded) == @models[job].hear(kind, run)
}

fn Pair.play(edit self, step: Step) {
  match step {
    :listen(seconds) => @bench.listen_until(@pass(seconds))
    :restart(after) => @bench.restart_at(@pass(after, is_down: true, is_paused: after > 2))
    :pause(seconds) =>
      @bench.set_clock(@pass(seconds, is_down: seconds > 10, is_paused: seconds > 2))
    :register(job, terms) => {
      cron = "*/{terms.period} * * * *"
      @bench.register(cron, 1s * terms.grace, 1s * terms.usual, job_names[job])
      @models[job].terms = terms
      @models[job].registered = @models[job].now
      @bench.set_clock(@pass(0))  // The next heartbeat opens whatever is about to be due.
    }
    :retire(job) => {
      @bench.retire(job_names[job])
      @models[job].terms = none
    }
    :retries(job, retries) => {
      @bench.set_retries(retries.count, 1s * retries.wait, job_names[job])
      @models[job].retries = retries
    }
    :skip(job, offset, length) => {
      from = @models[job].now + offset
      @bench.skip(1s * from, 1s * (from + length), job_names[job])
      @models[job].set_skip(from, from + length)
    }
    :ping(after, job, kind, run) => @ping(after, job, kind, run)
    :ping_at_once(job, kind, run) => @ping(0, job, kind, run)
  }
}

fn expect_agreement(first: Terms, second: Terms, steps: [Step], quiet_steps: Size = 5) {
  var pair = Pair { models: job_names.map(name => Model { name }) }
  opening: List<Step> = [:restart(1), :register(0, first), :register(1, second)]
  for step in opening + steps + List.filled(quiet_steps, Step.listen(100)) {
    pair.play(step)
    for model in pair.models {
      expect pair.bench.state.occurrences.all().under(model.name).keys()
        == model.slots.map(slot => (model.name, origin + 1s * slot.due))
      expect pair.bench.stages(model.name) == model.slots.map(slot => model.stage(slot)).join(" ")
      expect pair.bench.trouble(model.name) == model.trouble()
    }
  }
}

test "every stage agrees with the model" (first: Terms, second: Terms, steps: List<Step>) {
  expect_agreement(first, second, steps)
}

// Generated steps seldom land on the seconds in which an occurrence opens and falls due.
test "a job that's changed around a due time agrees with the model" {
  slow = Terms { period: 2, grace: 100, usual: 5 }
  quick = Terms { period: 1, grace: 5, usual: 65 }
  (before, after) = each((slow, quick), (quick, slow))
  steps: List<Step> = [:listen(100), :listen(each(7, 8, 9, 17, 18, 19))]
    + each([Step.retire(0), :listen(1)], [Step.retire(0), :listen(100)], [])
    + [:register(0, after), :ping(1, 0, :start, 0), :ping(62, 0, :finish(none), 1)]
  expect_agreement(before, quick, steps)
}

// Generated steps seldom change a job that has an occurrence open, either.
test "a job that's changed while an occurrence is open agrees with the model" (
  before: Terms,
  after: Terms,
  wait: Seconds,
  steps: List<Step>,
) {
  change: List<Step> = [:listen(100), :listen(68), :listen(wait), :register(0, after)]
  expect_agreement(Terms { ..before, period: 3 }, before, change + steps)
}

type BusyStep =
  | start(after: ShortSeconds, run: RunNumber)
  | failure(after: ShortSeconds, run: RunNumber)
  | success(after: ShortSeconds, run: RunNumber)
  | pause(ShortSeconds)
  | other(Step)

fn BusyStep.step(self) -> Step {
  match self {
    :start(after, run) => :ping(after, 0, :start, run)
    :failure(after, run) => :ping(after, 0, :finish(1), run)
    :success(after, run) => :ping(after, 0, :finish(0), run)
    :pause(seconds) => :pause(seconds)
    :other(step) => step
  }
}

// Nor do they often give one occurrence several tries.
test "a job that's retried agrees with the model" (
  period: Minutes,
  grace: ShortSeconds,
  usual: ShortSeconds,
  retries: Retries,
  steps: List<BusyStep>,
) {
  terms = Terms { period, grace, usual }
  opening: List<Step> =
    [:retries(0, retries), :listen(49)] + List.filled(period - 1, Step.listen(60))
  expect_agreement(terms, terms, opening + steps.map(it => it.step()))
}

test "a job that's changed while it may be retried agrees with the model" (
  before: Terms,
  after: Terms,
  wait: Seconds,
  first: PingKind,
  steps: List<BusyStep>,
) {
  change: List<Step> = [
    :retries(0, Retries { count: 2, wait }),
    :listen(100),
    :ping(79, 0, first, 0),
    :register(0, after),
  ]
  expect_agreement(Terms { ..before, period: 3 }, before, change + steps.map(it => it.step()))
}

// The job is due at 60, 120, 180 and 240, and the SKIP comes at 171, just after one has opened.
test "a period that begins or ends around a due time agrees with the model" {
  terms = Terms { period: 1, grace: 5, usual: each(5, 40) }
  (from, until) = (each(60, 61, 120, 121), each(121, 180, 181, 240, 241))
  steps: List<Step> = [
    :listen(100),
    :listen(70),
    :skip(0, from - 171, until - from),
    :ping(1, 0, each(PingKind.start, PingKind.finish(none)), 0),
  ]
  expect_agreement(terms, terms, steps, quiet_steps: 2)
}

// The job is due at 60, 120 and 180. If its usual length changes in between, the expected finishes
// may be out of order, or the same.
test "a lone finish around a skipped occurrence agrees with the model" {
  (before, after) = each((40, 40), (5, 5), (100, 10), (70, 10))
  terms = Terms { period: 1, grace: 5, usual: before }
  steps: List<Step> = [
    :listen(29),
    :skip(0, each(30, 90), each(1, 61)),
    :listen(70),
    :register(0, Terms { ..terms, usual: after }),
    :ping(each(9, 10, 29, 30, 31, 45, 46, 75), 0, :finish(0), 0),
    :ping_at_once(0, :finish(1), 1),
  ]
  expect_agreement(terms, terms, steps, quiet_steps: 0)
}

// The job is due at 60 and 120, and both are expected to finish at 130. The second has a try going.
test "a lone finish for which a vacancy and a retry tie agrees with the model" {
  terms = Terms { period: 1, grace: 5, usual: 70 }
  steps: List<Step> = [
    :retries(0, Retries { count: 2, wait: 60 }),
    :listen(99),
    :register(0, Terms { ..terms, usual: 10 }),
    :ping(20, 0, :start, 0),
    :ping(each(8, 10, 12), 0, :finish(0), 1),
  ]
  expect_agreement(terms, terms, steps, quiet_steps: 0)
}

// The first try starts at 60, and runs out of time at 75. The occurrence closes at 110.
test "whatever comes around a first try's deadlines agrees with the model" {
  terms = Terms { period: 1, grace: 5, usual: 5 }
  steps: List<Step> = [
    :retries(0, Retries { count: 2, wait: each(10, 60) }),
    :ping(59, 0, :start, 0),
    :listen(each(1, 5, 9, 10, 15, 16, 19, 20, 25, 26, 35, 44, 45, 49, 50, 51)),
    each(
      Step.pause(3),
      Step.restart(1),
      Step.ping_at_once(0, :start, 1),
      Step.ping_at_once(0, :finish(0), 0),
      Step.ping_at_once(0, :finish(1), 0),
      Step.ping_at_once(0, :finish(0), 1),
      Step.ping_at_once(0, :finish(1), 1),
    ),
    :listen(10),
    :listen(1),
  ]
  expect_agreement(terms, terms, steps, quiet_steps: 1)
}

// Generated steps seldom report on a try after its verdict, and before there's newer trouble. Both
// tries start at 180, and the verdict comes at 196.
test "whatever its tries report after the verdict agrees with the model" {
  terms = Terms { period: 3, grace: 5, usual: 5 }
  steps: List<Step> = [
    :retries(0, Retries { count: 1, wait: 1 }),
    :listen(100),
    :ping(79, 0, :start, 0),
    :ping_at_once(0, :start, 1),
    each(Step.listen(1), Step.restart(1), Step.pause(13)),
    :ping(30, 0, :finish(each(0, 1)), each(0, 1)),
    :ping(1, 0, :finish(each(0, 1)), each(1, 2)),
  ]
  expect_agreement(terms, terms, steps, quiet_steps: 2)
}

// This doesn't use the model, so it doesn't share a mistake in README.md's rules.
data Turn { runs: Bool, loses_start: Bool, is_skipped: Bool }

test "a punctual job is missed exactly when it doesn't run, whatever is lost or skipped" (
  turns: List<Turn>,
) {
  var bench = Bench("* * * * *", grace: 5s, usual: 20s), expected = List<Text>()
  for i, turn in turns {
    due = 1m * (i + 1)
    bench.listen_until(due - 20s)
    if turn.is_skipped { bench.skip(due, due + 1s) }
    if turn.runs and not turn.loses_start { bench.start(due + 1s, "r{i}") }
    if turn.runs { bench.finish(due + 21s, "r{i}") }
    expected.push(match turn {
      Turn { is_skipped: true, .. } => "skipped"
      Turn { runs: false, .. } => "missed"
      Turn { loses_start: true, .. } => "ran:r{i}"
      else => "on_time:r{i}"
    })
  }

  bench.listen_until(1m * (turns.size + 2))
  expect bench.stages().starts_with(expected.join(" "))
}

type SkipEdge = Int where 0 <= it <= 600  // seconds

test "a silent job is missed each time that it's due outside its period to skip" (
  one_edge: SkipEdge,
  other_edge: SkipEdge,
  sent: SkipEdge,
) {
  (from, until) = (1s * min(one_edge, other_edge), 1s * max(one_edge, other_edge))
  var bench = Bench("* * * * *", grace: 5s, usual: 5s)
  bench.listen_until(1s * sent)
  bench.skip(from, until)
  bench.listen_until(13m)
  for i, stage in bench.stages().words().list()[..11] {
    due = 1m * (i + 1)
    if not (from <= due < until) { expect stage == "missed" }
    if from <= due < until and 1s * sent <= due + 1m { expect stage == "skipped" }
  }
}

type OutageEdge = Int where 0 <= it <= 360  // seconds after 9m

test "wherever an outage falls, a punctual job that repeats its pings gets its run, and isn't late" (
  one_edge: OutageEdge,
  other_edge: OutageEdge,
  loses_start: Bool,
) {
  var bench = Bench("*/10 * * * *", grace: 1m, usual: 2m)
  (began, ended) = (9m + 1s * min(one_edge, other_edge), 9m + 1s * max(one_edge, other_edge))
  var has_restarted = false
  for (sent, kind) in [(10m, PingKind.start), (12m, PingKind.finish(none))] {
    if began <= sent and not has_restarted {
      bench.listen_until(began)
      bench.restart_at(ended)
      has_restarted = true
    }

    // It's heard at the end of the outage, if that's later.
    if kind is :finish(_) or not loses_start { expect bench.ping(sent, kind, "a") == :recorded }
  }

  is_start_heard_in_time = not loses_start and (began > 10m or ended <= 11m)
  expect bench.stages() == if is_start_heard_in_time { "on_time:a" } else { "ran:a" }
}

type Tenths = Int where 0 <= it <= 150

test "no pause makes a job that keeps to its usual length missed or abandoned" (
  pause_start: Tenths,
  pause_length: Tenths,
) {
  var bench = Bench("* * * * *", grace: 1s, usual: 1s)
  (began, ended) = (55s + 100ms * pause_start, 55s + 100ms * (pause_start + pause_length))
  var has_paused = false
  for (sent, kind) in [(60s, PingKind.start), (61s, PingKind.finish(none))] {
    if began <= sent and not has_paused {
      bench.listen_until(began)
      bench.set_clock(ended)
      has_paused = true
    }

    _ = bench.ping(sent, kind, "a")  // It's heard at the end of the pause, if that's later.
  }

  bench.listen_until(2m)
  stages = bench.stages()

  // A start that's held up by a pause that covers the end of the grace period finds it `unsure`.
  if began <= 60s and 61s < ended <= 64s and ended - began > 2s {
    expect stages.starts_with("ran:a ")
  } else {
    expect stages.words().first() is some("on_time:a" | "late:a" | "unobserved" | "unobserved:a")
  }
}
