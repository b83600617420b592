// One time that a job was due, and how it gets its verdict. Other modules can't write its fields.
//
//   opens    due       grace ends             closes          gives up
//     |-------|-----------|---------------------|----------------|
//     |  start is on time |    start is late    |                |
//     |         a finish whose start was lost still counts       |
//
// That's for its first try. If it's allowed more, it takes them until it closes or has a verdict.
import server/store
import ./names { RunId }
import ./schedule { Retries, Timing, no_retries }

part occurrence_v1

// Claims, here and in other modules, spell out these two as `10s` and `2s`, the numbers that
// README.md and NOTES.md promise. So a slip in a constant fails the proof, where it would otherwise
// change the claims along with the code.

// A job's clock may be a little ahead of ours, so its start may come this much before it's due.
pub const early_allowance = 10s

// The collector is paused if it does nothing for longer than this. It also gets this long after a
// pause to read the pings that were held up.
pub const max_delay = 2s

pub type Verdict =
  | on_time      // It started in its grace period, and succeeded.
  | late         // It started after its grace period, and succeeded.
  | ran          // It succeeded, but we can't know whether it started on time or late.
  | overlapping  // It succeeded, and another run of the job was heard while it was going.
  | abandoned    // It started, and no try finished in its longest run or the wait for a retry.
  | missed       // No run was heard, though we were listening when it should have started.
  | unobserved   // We were down when the ping that would have decided it could have come.
  | failed       // A try reported a failure, and none succeeded.
  | recovered    // It had several tries, and one succeeded.
  | skipped      // It was called off before it had a try.

pub type Stage =
  | waiting   // Nothing has been heard, and the grace period isn't over.
  | overdue   // Nothing was heard in the grace period.
  | unsure    // The same, but we were down for some of it.
  | running   // A try has started, and is still within its longest run.
  | retrying  // Each try so far has failed or run out of time, and another may come.
  | judged(Verdict)

pub table Stage.label(self) -> Str {
  :waiting         => "waiting"
  :overdue         => "overdue"
  :unsure          => "unsure"
  :running         => "running"
  :retrying        => "retrying"
  :judged(verdict) => verdict.name
}

pub type ExitCode = Int where 0 <= it <= 255

// The times are when we heard its pings. The code is the one that its finish sent, if any.
pub data Run {
  id: RunId,
  started: Moment? = none,
  finished: Moment? = none,
  code: ExitCode? = none,
}

pub fn is_failure(code: ExitCode?) -> Bool {
  claim result == not (code is none | some(0))

  code is some(number) and number > 0
}

fn Run.has_succeeded(self) -> Bool { @finished is not none and not is_failure(@code) }

fn Run.has_failed(self) -> Bool { @finished is not none and is_failure(@code) }

// When the collector's latest downtime and its latest pause ended. A ping may be lost in downtime,
// but a pause only holds it up, which matters if that takes it past a deadline.
pub data Outages {
  down_until: Moment,
  paused_until: Moment,
  downtime_count: Int,  // This shows that there has been another, even if the clock was set back.
}

// It keeps its own terms, so that changing the job doesn't change what was expected in the past.
pub type Occurrence {
  pub readonly due: Moment,
  pub readonly closes: Moment,  // From then on, a start belongs to the next occurrence.
  pub readonly timing: Timing,
  pub readonly stage: Stage = :waiting,
  pub readonly retries: Retries = no_retries,
  pub readonly tries: List<Run> = [],  // oldest first
  pub readonly winner: Size? = none,  // the position of the try whose success gave the verdict
  pub readonly earlier_downtimes: Int = 0,  // the count when it opened, or its first try started
  pub readonly was_unsure: Bool = false,  // when its first try's start was heard
}
  // **It never has more tries than it was allowed.**
  claim @tries.size <= 1 + @retries.count

  // **Evidence.** A job that was heard isn't missed, and one that wasn't gets no credit.
  claim every run in @tries { run.started is not none or run.finished is not none }
  claim match @stage {
    :waiting | :overdue | :unsure | :judged(:missed | :skipped) => @tries.is_empty()
    :running => @tries.any(run => run.finished is none)
    :retrying => 1 <= @tries.size <= @retries.count
    :judged(:on_time) => @tries.size == 1 and @tries[0].started is not none
    :judged(:late | :ran) => @tries.size == 1
    :judged(:overlapping) => @tries.size >= 1
    :judged(:recovered) => @tries.size > 1
    :judged(:failed) => @tries.any(run => run.has_failed())
    :judged(:abandoned) => @tries.size >= 1 and @tries.all(run => run.started is not none)
    :judged(:unobserved) => @tries.all(run => run.started is not none)
  }

  // **A good verdict takes a success of its own,** and a success gives the verdict at once.
  claim (@winner is not none)
    == (@stage is :judged(:on_time | :late | :ran | :overlapping | :recovered))
  claim if @winner is some(position) { position < @tries.size and @tries[position].has_succeeded() }
  claim if @tries.any(run => run.has_succeeded()) { @stage is :judged(_) }

  // **A start that downtime may have held up is neither on time nor late.**
  claim if @was_unsure {
    @stage is not :waiting | :overdue | :unsure | :judged(:missed | :on_time | :late)
  }

  // **One verdict.** It keeps that, and each of its tries.
  claim every method {
    if old @stage is :judged(verdict) { @stage == :judged(verdict) }
  }
  claim every method { @has_tries_of(old self) }

// Returns the first moment at which a start can belong to the occurrence that's due then.
pub fn opening_time(due: Moment) -> Moment { due - early_allowance }

pub fn Occurrence.new(
  due: Moment,
  next_due: Moment,
  timing: Timing,
  downtime_count: Int,
  retries: Retries = no_retries,
) -> Occurrence {
  Occurrence {
    due,
    closes: opening_time(next_due),
    timing,
    retries,
    earlier_downtimes: downtime_count,
  }
}

pub fn Occurrence.verdict(self) -> Verdict? {
  if @stage is :judged(verdict) { verdict } else { none }
}

// Whether this is `earlier`, or a later stage of it: it has the same due time and terms, and any
// verdict or tries. It may have been closed early.
pub spec fn Occurrence.keeps_history(self, earlier: Occurrence) -> Bool {
  @due == earlier.due
    and @closes <= earlier.closes
    and @timing == earlier.timing
    and @retries == earlier.retries
    and (if earlier.stage is :judged(_) { @stage == earlier.stage and @winner == earlier.winner })
    and @has_tries_of(earlier)
    and (if earlier.is_safe_from_late_start() { @is_safe_from_late_start() })
    and (if earlier.has_counted_failure() { @has_counted_failure() })
}

// Whether it keeps the history of `earlier`, and hasn't been closed early since.
pub spec fn Occurrence.continues(self, earlier: Occurrence) -> Bool {
  @keeps_history(earlier) and @closes == earlier.closes
}

// Returns whether each run that was a try of `earlier` is the same try here.
pub fn Occurrence.has_tries_of(self, earlier: Occurrence) -> Bool {
  earlier.tries.size <= @tries.size
    and every i in 0..earlier.tries.size { @tries[i].id == earlier.tries[i].id }
}

// Whether no start can make it late. That's so for good, once it has been `:unsure`.
spec fn Occurrence.is_safe_from_late_start(self) -> Bool {
  @stage is :unsure or @was_unsure or (not @is_vacant() and @tries.first()?.started is none)
}

// **A failure that comes before the verdict is never forgotten.** This holds for good from then on,
// so the occurrence ends as `:failed`, unless another try succeeds.
pub spec fn Occurrence.has_counted_failure(self) -> Bool {
  @tries.any(run => run.has_failed())
    and @stage is :running | :retrying | :judged(:failed | :recovered | :overlapping)
}

pub spec fn Occurrence.is_skipped(self) -> Bool { @stage is :judged(:skipped) }

// Returns whether it still needs its first try.
pub fn Occurrence.is_vacant(self) -> Bool { @stage is :waiting | :overdue | :unsure }

fn Occurrence.has_try_left(self) -> Bool { @tries.size <= @retries.count }

fn Occurrence.can_take_start(self, now: Moment) -> Bool {
  @verdict() is none and @has_try_left() and opening_time(@due) <= now < @closes
}

// Returns the try whose success gave the verdict, or else the newest.
pub fn Occurrence.main_try(self) -> Run? {
  if @winner is some(position) { @tries[position] } else { @tries.last() }
}

// Returns whether its job's team should be told about it.
pub fn Occurrence.is_trouble(self) -> Bool {
  // **A failure that no try made good is always told,** however late it came.
  claim if @stage is :judged(_)
      and @tries.any(run => run.has_failed())
      and not @tries.any(run => run.has_succeeded()) {
    result
  }

  @stage is :overdue | :judged(:missed | :abandoned | :failed)
    or (@stage is :judged(:unobserved) and @tries.any(run => run.has_failed()))
}

pub fn Occurrence.close_by(edit self, moment: Moment) { @closes = min(@closes, moment) }

// Calls it off. Like any other verdict, that stops it from taking a run.
pub fn Occurrence.skip(edit self) {
  require @is_vacant()

  claim self == Occurrence { ..old self, stage: :judged(:skipped) }

  @stage = :judged(:skipped)
}

pub fn Occurrence.expected_finish(self) -> Moment { @due + @timing.usual }

fn Occurrence.grace_end(self) -> Moment { min(@due + @timing.grace, @closes) }

// It's only asked while no try has finished, so each of them was first heard by its start.
fn Occurrence.first_start(self) -> Moment {
  @tries.first()?.started else panic("there's a first try, and its start was heard")
}

// Returns when a try finished, or else when it runs out of time.
fn Occurrence.end_of(self, run: Run) -> Moment {
  if run.finished is some(finished) { return finished }
  (run.started else panic("a try that hasn't finished has started")) + @timing.longest_run()
}

fn Occurrence.running_until(self) -> Moment {
  unfinished = @tries.filter(run => run.finished is none)
  unfinished.map(run => @end_of(run)).max() else panic("a running job has an unfinished try")
}

fn Occurrence.retrying_until(self) -> Moment {
  last_end = @tries.map(run => @end_of(run)).max() else panic("a retry follows a try")
  last_open = @closes - 1us
  min(last_end + @retries.wait, last_open)
}

// ## Deadlines

// Returns the last moment of this stage if no ping comes, or none if there's a verdict.
pub fn Occurrence.deadline(self) -> Moment? {
  match @stage {
    :waiting => @grace_end()
    :overdue => @closes + @timing.longest_run()
    :unsure => @grace_end() + @timing.longest_run()
    :running => @running_until()
    :retrying => @retrying_until()
    :judged(_) => none
  }
}

// Acts on each deadline that's before `now`. Outages before the latest ones don't matter, provided
// that no deadline was left behind when those began.
pub fn Occurrence.pass_time(edit self, now: Moment, outages: Outages) {
  spec stayed_up = outages.downtime_count == old @earlier_downtimes
  spec was_watched = stayed_up
    and outages.down_until < old @due - 10s
    and outages.paused_until + 2s < min(old @due + old @timing.grace, old @closes)
  spec longest = old @timing.usual * 2 + old @timing.grace

  // Nothing happens before the deadline, and no deadline is left behind.
  claim if not (old @deadline() is some(deadline) and deadline < now) { self == old self }
  claim if @deadline() is some(deadline) { now <= deadline }

  // A job gets its whole grace period, and isn't missed while its finish could still come.
  claim if old @stage is :waiting {
    (@stage is :waiting) == (now <= @due + @timing.grace and now <= @closes)
  }

  claim if old @is_vacant() and @stage is :judged(:missed) { now > @closes + longest }

  // **No occurrence waits forever.**
  claim if old @is_vacant() and now > @closes + longest { @stage is :judged(_) }

  // **Downtime is never blamed on the job,** and is never an excuse when there was none.
  claim if old @stage is :unsure or (old @stage is :waiting and not was_watched) {
    @stage is :waiting | :unsure | :judged(:unobserved)
  }

  claim if old @stage is :overdue or (old @stage is :waiting and was_watched) {
    @stage is :waiting | :overdue | :judged(:missed)
  }

  // Each try gets its whole longest run, and each retry its whole wait, but no more. The last test
  // only leaves out the earliest Moment, 18,000 years ago, from which nothing can be subtracted.
  claim (@stage is :running) == (old @stage is :running and @has_try_going(now))
  claim if old @stage is :running | :retrying and @stage is not :running and now - 1us < now {
    (@stage is :retrying) == @awaits_retry(now)
  }

  // **No outage excuses a failure.** A pause only excuses silence at the last deadline.
  claim if old @stage is :running | :retrying and @stage is :judged(verdict) {
    if @tries.any(run => run.has_failed()) {
      verdict is :failed
    } else if stayed_up
        and @tries[0].started is some(started)
        and outages.down_until < started
        and ((old @stage is :running and @has_try_going(after_pause(outages)))
          or @awaits_retry(after_pause(outages))) {
      verdict is :abandoned
    } else {
      verdict is :unobserved
    }
  }

  if @stage is :waiting and @is_past_deadline(now) {
    @stage = if @is_excused(outages, opening_time(@due), @grace_end()) { :unsure } else { :overdue }
  }

  if @stage is :running and @has_try_left() and @running_until() < min(now, @closes) {
    @stage = :retrying
  }

  deadline = @deadline() else return
  if now <= deadline { return }
  match @stage {
    :overdue => @stage = :judged(:missed)
    :unsure => @stage = :judged(:unobserved)
    :running | :retrying if @tries.any(run => run.has_failed()) => @stage = :judged(:failed)
    :running | :retrying => {
      is_excused = @is_excused(outages, @first_start(), deadline)
      @stage = :judged(if is_excused { :unobserved } else { :abandoned })
    }
    :waiting | :judged(_) => {}
  }
}

// Whether silence could fairly have brought it here from `earlier`, which is none if it has just
// opened. Its tries are as they were, and if it's newly blamed, no outage could have hidden the
// ping.
pub spec fn Occurrence.is_fair(self, earlier: Occurrence?, outages: Outages) -> Bool {
  stayed_up = outages.downtime_count == (earlier?.earlier_downtimes else outages.downtime_count)
  is_blame_fair = match @stage {
    :overdue | :judged(:missed) => earlier?.stage is some(:overdue | :judged(:missed))
      or (stayed_up
        and outages.down_until < @due - 10s
        and outages.paused_until + 2s < min(@due + @timing.grace, @closes))
    :judged(:abandoned) => earlier?.stage is some(:judged(:abandoned))
      or (stayed_up
        and @tries.first()?.started is some(started)
        and outages.down_until < started
        and (@has_try_going(after_pause(outages)) or @awaits_retry(after_pause(outages))))
    else => true
  }

  is_blame_fair
    and (if earlier is some(was) { @tries == was.tries } else { @tries.is_empty() })
    and @earlier_downtimes == (earlier?.earlier_downtimes else outages.downtime_count)
}

// The first moment at which a deadline isn't excused by the latest pause.
spec fn after_pause(outages: Outages) -> Moment { outages.paused_until + 2s + 1us }

// Whether an unfinished try is within its longest run at that moment.
spec fn Occurrence.has_try_going(self, moment: Moment) -> Bool {
  any run in @tries {
    run.finished is none
      and run.started is some(started)
      and moment <= started + @timing.usual * 2 + @timing.grace
  }
}

// Whether it has a try left, and that moment is before it closes, and at most one wait after
// each try has finished or run out of time.
spec fn Occurrence.awaits_retry(self, moment: Moment) -> Bool {
  @tries.size <= @retries.count
    and moment < @closes
    and (@has_try_going(moment - @retries.wait) or any run in @tries {
      run.finished is some(finished) and moment <= finished + @retries.wait
    })
}

// Returns whether a ping that was sent in this period may not have been heard by its end.
fn Occurrence.is_excused(self, outages: Outages, since: Moment, deadline: Moment) -> Bool {
  outages.downtime_count != @earlier_downtimes
    or outages.down_until >= since
    or outages.paused_until + max_delay >= deadline
}

pub fn Occurrence.is_past_deadline(self, now: Moment) -> Bool {
  @deadline() is some(deadline) and deadline < now
}

// ## Pings
// Call `pass_time` before any of these. `rival` is when another run of the job was last heard, if
// that was after anything that has been heard from this run.

// Returns false if this occurrence can't take the run as its next try.
pub fn Occurrence.start(edit self, id: RunId, now: Moment, downtime_count: Int) -> Bool {
  spec is_first = old @tries.is_empty()

  claim result == (old self).is_open_to_try(now)
  claim if result {
    @stage is :running and @tries == old @tries + [Run { id, started: now }]
  }

  claim if result and is_first {
    @earlier_downtimes == downtime_count and @was_unsure == (old @stage is :unsure)
  } else {
    @earlier_downtimes == old @earlier_downtimes and @was_unsure == old @was_unsure
  }

  claim if not result { self == old self }

  if not @can_take_start(now) { return false }
  if @tries.is_empty() {
    @was_unsure = @stage is :unsure
    @earlier_downtimes = downtime_count
  }

  @tries.push(Run { id, started: now })
  @stage = :running
  true
}

// Whether it's open, with no verdict and a try left.
pub spec fn Occurrence.is_open_to_try(self, now: Moment) -> Bool {
  @due - 10s <= now < @closes and @stage is not :judged(_) and @tries.size < 1 + @retries.count
}

// Records the finish of a try that started here. If that comes too late, the verdict stands.
pub fn Occurrence.finish(edit self, position: Size, code: ExitCode?, now: Moment, rival: Moment?) {
  require @tries.get(position) is some(run) and run.started is not none and run.finished is none

  claim @tries
    == (old @tries).with_item_at(position, Run { ..old @tries[position], finished: now, code })
  claim if old @stage is not :judged(_) { @has_counted_finish(position, now) }
  claim if old @stage is not :judged(_)
      and not is_failure(code)
      and @tries[position].started is some(started) {
    if rival is not none {
      @stage is :judged(:overlapping)
    } else if @tries.size > 1 {
      @stage is :judged(:recovered)
    } else if old @was_unsure {
      @stage is :judged(:ran)
    } else if started <= @due + @timing.grace {
      @stage is :judged(:on_time)
    } else {
      @stage is :judged(:late)
    }
  }

  // The type's claims have to hold whenever a method is called, and a finished try breaks them
  // until the stage is changed to match. So the stage is worked out first, and the tries are stored
  // last.
  var tries = @tries
  tries[position] = Run { ..tries[position], finished: now, code }
  if @verdict() is none and is_failure(code) {
    @stage = @stage_after_failure(tries, now)
  } else if @verdict() is none {
    @stage = :judged(@verdict_on_success(rival))
    @winner = position
  }

  @tries = tries
}

fn Occurrence.verdict_on_success(self, rival: Moment?) -> Verdict {
  if rival is not none { return :overlapping }
  if @tries.size > 1 { return :recovered }
  if @was_unsure { return :ran }
  if @first_start() > @due + @timing.grace { :late } else { :on_time }
}

// `tries` includes the one that has just failed.
fn Occurrence.stage_after_failure(self, tries: [Run], now: Moment) -> Stage {
  if tries.any(run => run.finished is none and now <= @end_of(run)) { return :running }
  if tries.size <= @retries.count and now < @closes { :retrying } else { :judged(:failed) }
}

// Whether it stands as it should, now that this try has finished before the verdict. A success
// gives the verdict, and so does a failure, unless another try is going or may come.
pub spec fn Occurrence.has_counted_finish(self, position: Int, now: Moment) -> Bool {
  if not is_failure(@tries.get(position)?.code) {
    @winner is some(winner) and winner == position
  } else if @has_try_going(now) {
    @stage is :running
  } else if @tries.size < 1 + @retries.count and now < @closes {
    @stage is :retrying
  } else {
    @stage is :judged(:failed)
  }
}

// Returns whether a run that finished now, and whose start wasn't heard, could be this one's.
pub fn Occurrence.can_take_lone_finish(self, now: Moment) -> Bool {
  claim result
    == (@is_open_to_try(now)
      or (@tries.is_empty() and @stage is not :judged(_) and @due - 10s <= now))

  @can_take_start(now) or (@is_vacant() and opening_time(@due) <= now)
}

// We don't know when this run began, so it's only called late or overlapping if that's so for every
// start that could belong here.
pub fn Occurrence.finish_alone(edit self, id: RunId, code: ExitCode?, now: Moment, rival: Moment?) {
  require @can_take_lone_finish(now)

  // **A finish without a start proves that the job ran.**
  claim @tries == old @tries + [Run { id, finished: now, code }]
  claim @has_counted_finish(old @tries.size, now)
  claim if not is_failure(code) {
    if rival is some(heard) and heard >= @closes {
      @stage is :judged(:overlapping)
    } else if @tries.size > 1 {
      @stage is :judged(:recovered)
    } else if now - (@timing.usual * 2 + @timing.grace) > @due + @timing.grace {
      @stage is :judged(:late)
    } else {
      @stage is :judged(:ran)
    }
  }

  // As in `finish`, the tries are stored last, so that the type's claims hold for the calls below.
  tries = @tries + [Run { id, finished: now, code }]
  if is_failure(code) {
    @stage = @stage_after_failure(tries, now)
  } else {
    @stage = :judged(@verdict_on_lone_success(now, rival))
    @winner = @tries.size
  }

  @tries = tries
}

fn Occurrence.verdict_on_lone_success(self, now: Moment, rival: Moment?) -> Verdict {
  if rival is some(heard) and heard >= @closes { return :overlapping }
  if not @tries.is_empty() { return :recovered }
  earliest_start = now - @timing.longest_run()
  if earliest_start > @due + @timing.grace { :late } else { :ran }
}
