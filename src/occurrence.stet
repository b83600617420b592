// One time that a job was due, and how it gets its verdict. Other modules can't write its fields.
//
//   opens    due       grace ends             closes          gives up
//     |-------|-----------|---------------------|----------------|
//     |  start is on time |    start is late    |                |
//     |         a finish whose start was lost still counts       |
import server/store
import ./names { RunId }
import ./schedule { Timing }

part occurrence_v1

// A job's clock may be a little ahead of ours, so its start may come this much before it's due.
pub const early_allowance = 10s

// The collector is paused if it does nothing for longer than this. It also gets this long after a
// pause to read the pings that were held up.
pub const max_delay = 2s

pub type Verdict =
  | on_time      // It started in its grace period, and succeeded.
  | late         // It started after its grace period, and succeeded.
  | ran          // It succeeded, but we can't know whether it started on time or late.
  | overlapping  // It succeeded, and another run of the job was heard while it was going.
  | abandoned    // It started, and hadn't finished by the end of its longest run.
  | missed       // No run was heard, though we were listening when it should have started.
  | unobserved   // We were down when the ping that would have decided it could have come.
  | failed       // A try reported a failure, and none succeeded.

pub type Stage =
  | waiting  // Nothing has been heard, and the grace period isn't over.
  | overdue  // Nothing was heard in the grace period.
  | unsure   // The same, but we were down for some of it.
  | running  // It has started.
  | judged(Verdict)

pub table Stage.label(self) -> Str {
  :waiting         => "waiting"
  :overdue         => "overdue"
  :unsure          => "unsure"
  :running         => "running"
  :judged(verdict) => verdict.name
}

pub type ExitCode = Int where 0 <= it <= 255

// The times are when we heard its pings. The code is the one that its finish sent, if any.
pub data Run {
  id: RunId,
  started: Moment? = none,
  finished: Moment? = none,
  code: ExitCode? = none,
}

pub fn is_failure(code: ExitCode?) -> Bool {
  claim result == not (code is none | some(0))

  code is some(number) and number > 0
}

fn Run.has_succeeded(self) -> Bool { @finished is not none and not is_failure(@code) }

fn Run.has_failed(self) -> Bool { @finished is not none and is_failure(@code) }

// When the collector's latest downtime and its latest pause ended. A ping may be lost in downtime,
// but a pause only holds it up, which matters if that takes it past a deadline.
pub data Outages {
  down_until: Moment,
  paused_until: Moment,
  downtime_count: Int,  // This shows that there has been another, even if the clock was set back.
}

// It keeps its own timing, so that changing the job doesn't change what was expected in the past.
pub type Occurrence {
  pub readonly due: Moment,
  pub readonly closes: Moment,  // From then on, a start belongs to the next occurrence.
  pub readonly timing: Timing,
  pub readonly stage: Stage = :waiting,
  pub readonly tries: List<Run> = [],       // oldest first
  pub readonly earlier_downtimes: Int = 0,  // the count when it opened, or when its run started
  pub readonly was_unsure: Bool = false,    // when its run's start was heard
}
  // **Evidence.** A job that was heard isn't missed, and only a success earns credit.
  claim match @stage {
    :waiting | :overdue | :unsure | :judged(:missed) => @tries.is_empty()
    :running => @tries.size == 1 and @tries[0].started is not none and @tries[0].finished is none
    :judged(:abandoned) => @tries.size == 1 and @tries[0].started is not none
    :judged(:on_time) =>
      @tries.size == 1 and @tries[0].started is not none and @tries[0].has_succeeded()
    :judged(:late | :ran | :overlapping) => @tries.size == 1 and @tries[0].has_succeeded()
    :judged(:failed) => @tries.any(run => run.has_failed())
    :judged(:unobserved) => @tries.all(run => run.started is not none)
  }

  // **A start that downtime may have held up is neither on time nor late.**
  claim if @was_unsure {
    @stage is :running | :judged(:ran | :overlapping | :abandoned | :unobserved | :failed)
  }

  // **One verdict.** It keeps that, and each of its tries.
  claim every method {
    if old @stage is :judged(verdict) { @stage == :judged(verdict) }
  }
  claim every method { @has_tries_of(old self) }

// Returns the first moment at which a start can belong to the occurrence that's due then.
pub fn opening_time(due: Moment) -> Moment { due - early_allowance }

pub fn Occurrence.new(
  due: Moment,
  next_due: Moment,
  timing: Timing,
  downtime_count: Int,
) -> Occurrence {
  Occurrence { due, closes: opening_time(next_due), timing, earlier_downtimes: downtime_count }
}

pub fn Occurrence.verdict(self) -> Verdict? {
  if @stage is :judged(verdict) { verdict } else { none }
}

// Whether this is `earlier`, or a later stage of it: it has the same due time and timing, and any
// verdict or tries. It may have been closed early.
pub spec fn Occurrence.keeps_history(self, earlier: Occurrence) -> Bool {
  @due == earlier.due
    and @closes <= earlier.closes
    and @timing == earlier.timing
    and (if earlier.stage is :judged(_) { @stage == earlier.stage })
    and @has_tries_of(earlier)
    and (if earlier.is_safe_from_late_start() { @is_safe_from_late_start() })
}

// Returns whether each run that was a try of `earlier` is the same try here.
pub fn Occurrence.has_tries_of(self, earlier: Occurrence) -> Bool {
  earlier.tries.size <= @tries.size
    and every i in 0..earlier.tries.size { @tries[i].id == earlier.tries[i].id }
}

// Whether no start can make it late. That's so for good, once it has been `:unsure`.
spec fn Occurrence.is_safe_from_late_start(self) -> Bool {
  @stage is :unsure or @was_unsure or (@stage is :judged(_) and @tries.first()?.started is none)
}

// The same, and it wasn't closed early.
pub spec fn Occurrence.continues(self, earlier: Occurrence) -> Bool {
  @keeps_history(earlier) and @closes == earlier.closes
}

// Returns whether it still needs a run.
pub fn Occurrence.is_vacant(self) -> Bool { @stage is :waiting | :overdue | :unsure }

// Returns whether its job's team should be told about it.
pub fn Occurrence.is_trouble(self) -> Bool {
  @stage is :overdue | :judged(:missed | :abandoned | :failed)
}

pub fn Occurrence.close_by(edit self, moment: Moment) { @closes = min(@closes, moment) }

pub fn Occurrence.expected_finish(self) -> Moment { @due + @timing.usual }

fn Occurrence.grace_end(self) -> Moment { min(@due + @timing.grace, @closes) }

fn Occurrence.start_time(self) -> Moment {
  @tries.first()?.started else panic("a running job has started")
}

// ## Deadlines

// Returns the last moment of this stage if no ping comes, or none if there's a verdict.
pub fn Occurrence.deadline(self) -> Moment? {
  match @stage {
    :waiting => @grace_end()
    :overdue => @closes + @timing.longest_run()
    :unsure => @grace_end() + @timing.longest_run()
    :running => @start_time() + @timing.longest_run()
    :judged(_) => none
  }
}

// Acts on each deadline that's before `now`. Outages before the latest ones don't matter, provided
// that no deadline was left behind when those began.
pub fn Occurrence.pass_time(edit self, now: Moment, outages: Outages) {
  spec stayed_up = outages.downtime_count == old @earlier_downtimes
  spec was_watched = stayed_up
    and outages.down_until < old @due - 10s
    and outages.paused_until + 2s < min(old @due + old @timing.grace, old @closes)
  spec longest = old @timing.usual * 2 + old @timing.grace

  // Nothing happens before the deadline, and no deadline is left behind.
  claim if not (old @deadline() is some(deadline) and deadline < now) { self == old self }
  claim if @deadline() is some(deadline) { now <= deadline }

  // A job gets its whole grace period, and isn't missed while its finish could still come.
  claim if old @stage is :waiting {
    (@stage is :waiting) == (now <= @due + @timing.grace and now <= @closes)
  }

  claim if old @is_vacant() and @stage is :judged(:missed) { now > @closes + longest }

  // **No occurrence waits forever.**
  claim if old @is_vacant() and now > @closes + longest { @stage is :judged(_) }

  // **Downtime is never blamed on the job,** and is never an excuse when there was none.
  claim if old @stage is :unsure or (old @stage is :waiting and not was_watched) {
    @stage is :waiting | :unsure | :judged(:unobserved)
  }

  claim if old @stage is :overdue or (old @stage is :waiting and was_watched) {
    @stage is :waiting | :overdue | :judged(:missed)
  }

  claim if old @stage is :running and old @tries.first()?.started is some(started) {
    if now <= started + longest {
      @stage is :running
    } else if stayed_up
        and outages.down_until < started
        and outages.paused_until + 2s < started + longest {
      @stage is :judged(:abandoned)
    } else {
      @stage is :judged(:unobserved)
    }
  }

  if @stage is :waiting and @is_past_deadline(now) {
    @stage = if @is_excused(outages, opening_time(@due), @grace_end()) { :unsure } else { :overdue }
  }

  if not @is_past_deadline(now) { return }
  match @stage {
    :overdue => @stage = :judged(:missed)
    :unsure => @stage = :judged(:unobserved)
    :running => {
      started = @start_time()
      is_excused = @is_excused(outages, started, started + @timing.longest_run())
      @stage = :judged(if is_excused { :unobserved } else { :abandoned })
    }
    :waiting | :judged(_) => {}
  }
}

// Whether silence could fairly have brought it here from `earlier`, which is none if it has just
// opened. Its tries are as they were, and if it's newly blamed, no outage could have hidden the
// ping.
pub spec fn Occurrence.is_fair(self, earlier: Occurrence?, outages: Outages) -> Bool {
  stayed_up = outages.downtime_count == (earlier?.earlier_downtimes else outages.downtime_count)
  is_blame_fair = match @stage {
    :overdue | :judged(:missed) => earlier?.stage is some(:overdue | :judged(:missed))
      or (stayed_up
        and outages.down_until < @due - 10s
        and outages.paused_until + 2s < min(@due + @timing.grace, @closes))
    :judged(:abandoned) => earlier?.stage is some(:judged(:abandoned))
      or (stayed_up
        and @tries.first()?.started is some(started)
        and outages.down_until < started
        and outages.paused_until + 2s < started + @timing.usual * 2 + @timing.grace)
    else => true
  }

  is_blame_fair
    and (if earlier is some(was) { @tries == was.tries } else { @tries.is_empty() })
    and @earlier_downtimes == (earlier?.earlier_downtimes else outages.downtime_count)
}

// Returns whether a ping that was sent in this period may not have been heard by its end.
fn Occurrence.is_excused(self, outages: Outages, since: Moment, deadline: Moment) -> Bool {
  outages.downtime_count != @earlier_downtimes
    or outages.down_until >= since
    or outages.paused_until + max_delay >= deadline
}

pub fn Occurrence.is_past_deadline(self, now: Moment) -> Bool {
  @deadline() is some(deadline) and deadline < now
}

// ## Pings
// Call `pass_time` before any of these. `rival` is when another run of the job was last heard, if
// that was after anything that has been heard from this run.

// Returns false if this occurrence can't take the run.
pub fn Occurrence.start(edit self, id: RunId, now: Moment, downtime_count: Int) -> Bool {
  claim result == (old @stage is :waiting | :overdue | :unsure and @due - 10s <= now < @closes)
  claim if result {
    @stage is :running and @tries == old @tries + [Run { id, started: now }]
  }

  claim if result { @earlier_downtimes == downtime_count }
  claim if result { @was_unsure == (old @stage is :unsure) }
  claim if not result { self == old self }

  if not @is_vacant() or not (opening_time(@due) <= now < @closes) { return false }
  @was_unsure = @stage is :unsure
  @tries.push(Run { id, started: now })
  @stage = :running
  @earlier_downtimes = downtime_count
  true
}

// Records the finish of a try that started here. If that comes too late, the verdict stands.
pub fn Occurrence.finish(edit self, position: Size, code: ExitCode?, now: Moment, rival: Moment?) {
  require @tries.get(position) is some(run) and run.started is not none and run.finished is none

  claim @tries
    == (old @tries).with_item_at(position, Run { ..old @tries[position], finished: now, code })
  claim if old @stage is :running and @tries[position].started is some(started) {
    if is_failure(code) {
      @stage is :judged(:failed)
    } else if rival is not none {
      @stage is :judged(:overlapping)
    } else if old @was_unsure {
      @stage is :judged(:ran)
    } else if started <= @due + @timing.grace {
      @stage is :judged(:on_time)
    } else {
      @stage is :judged(:late)
    }
  }

  was_late = @start_time() > @due + @timing.grace
  @tries[position].finished = now
  @tries[position].code = code
  if @stage is not :running { return }
  verdict: Verdict = if is_failure(code) {
    :failed
  } else if rival is not none {
    :overlapping
  } else if @was_unsure {
    :ran
  } else if was_late {
    :late
  } else {
    :on_time
  }

  @stage = :judged(verdict)
}

// Returns whether a run that finished now, and whose start wasn't heard, could be this one's.
pub fn Occurrence.can_take_lone_finish(self, now: Moment) -> Bool {
  claim result == (@tries.is_empty() and @stage is not :judged(_) and @due - 10s <= now)

  @is_vacant() and opening_time(@due) <= now
}

// We don't know when this run began, so it's only called late or overlapping if that's so for every
// start that could belong here.
pub fn Occurrence.finish_alone(edit self, id: RunId, code: ExitCode?, now: Moment, rival: Moment?) {
  require @can_take_lone_finish(now)

  // **A finish without a start proves that the job ran.**
  claim if is_failure(code) {
    @stage is :judged(:failed)
  } else {
    @stage is :judged(:ran | :late | :overlapping)
  }

  claim @tries == old @tries + [Run { id, finished: now, code }]
  claim if not is_failure(code) {
    (@stage is :judged(:overlapping)) == (rival is some(heard) and heard >= @closes)
  }

  claim if not is_failure(code) and @stage is not :judged(:overlapping) {
    (@stage is :judged(:late)) == (now - (@timing.usual * 2 + @timing.grace) > @due + @timing.grace)
  }

  earliest_start = now - @timing.longest_run()
  verdict: Verdict = if is_failure(code) {
    :failed
  } else if rival is some(heard) and heard >= @closes {
    :overlapping
  } else if earliest_start > @due + @timing.grace {
    :late
  } else {
    :ran
  }

  @tries.push(Run { id, finished: now, code })
  @stage = :judged(verdict)
}
