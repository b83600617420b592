// Moves the saved state through time, one event after another. That opens occurrences as they fall
// due, acts on their deadlines, and notices when the collector wasn't listening.
import ./names { JobName }
import ./occurrence { Occurrence, early_allowance, max_delay, opening_time }
import ./state { OccurrenceKey, State }

// Events come at least once a second. A gap of over `max_delay`, in either direction, means that
// the process was paused or that its clock was set. One that's longer than this is downtime too.
const max_gap = 10s

// Evidence that the collector was listening. Events are numbered in order, so a number that's
// skipped shows that one was lost, or that the collector was restarted.
pub data Event { number: Int, at: Moment }

// Brings the state up to the event's time, and takes one from `budget` for each row that it works
// on. Returns false if the budget ran out first, and then it has to be called again.
pub fn advance(edit state: State, event: Event, edit budget: Size) -> Bool {
  spec silence = (event.at - old state.recorded_until).abs()

  claim if old state.is_valid() { state.is_valid() and state.keeps_history(old state) }

  // **Each due time opens exactly one occurrence,** and does so once it's 10 seconds away.
  claim if old state.is_valid() { follows_schedules(state, old state, event.at) }
  claim if result { has_none_to_open(state, event.at) }

  // **It's skipped exactly if it's due in its job's period to skip,** whatever the outages.
  claim if old state.is_valid() { state.follows_skips(old state) }

  // **Every outage is noticed,** and none is made up. Downtime lasts until this event.
  claim if event.number != old state.next_event or silence > 10s {
    state.down_until == event.at and state.downtime_count > old state.downtime_count
  } else {
    state.down_until == old state.down_until and state.downtime_count == old state.downtime_count
  }

  claim state.paused_until == if silence > 2s { event.at } else { old state.paused_until }

  // **Time alone gives no job a run, and never blames one for an outage.**
  claim if old state.is_valid() { is_fair(state, old state) }

  // **No deadline is left behind.** `pass_deadlines` proves that, if the index misses no row, but a
  // proof can't see into an index on disk.
  tested claim if result {
    every (_, occurrence) in state.occurrences.entries() {
      not occurrence.is_past_deadline(event.at)
    }
  }

  // The event only counts as recorded once all of its work is done.
  claim if result {
    state.recorded_until == event.at and state.next_event == event.number + 1
  } else {
    state.recorded_until == old state.recorded_until and state.next_event == old state.next_event
  }

  gap = (event.at - state.recorded_until).abs()
  if gap > max_delay { state.paused_until = event.at }
  if event.number != state.next_event or gap > max_gap {
    state.down_until = event.at
    state.downtime_count += 1
  }

  if not open_all_due(edit state, event.at, edit budget) { return false }

  expired = state.occurrences.all_by(it => it.deadline).before(event.at).limit(budget + 1).to_list()
  if not pass_deadlines(edit state, expired, event.at, edit budget) { return false }

  state.recorded_until = event.at
  state.next_event = event.number + 1
  true
}

// Returns false if the budget ran out first.
fn open_all_due(edit state: State, now: Moment, edit budget: Size) -> Bool {
  claim if old state.is_valid() { state.is_valid() and state.keeps_history(old state) }
  claim if old state.is_valid() { follows_schedules(state, old state, now) }
  claim if result { has_none_to_open(state, now) }
  claim if old state.is_valid() { is_fair(state, old state) }
  claim if old state.is_valid() { state.follows_skips(old state) }

  horizon = now + early_allowance
  while state.jobs.all_by(it => it.next_due).through(horizon).limit(1).keys() is [name] {
    invariant if old state.is_valid() { state.is_valid() and state.keeps_history(old state) }
    invariant if old state.is_valid() { follows_schedules(state, old state, now) }
    invariant if old state.is_valid() { is_fair(state, old state) }
    invariant if old state.is_valid() { has_same_stages(state, old state) }
    invariant if old state.is_valid() { state.follows_skips(old state) }

    if budget == 0 { return false }
    budget -= 1
    spec unclosed = state
    close_latest(edit state, name)
    prove if old state.is_valid() {
      follows_schedules(state, old state, now) and is_fair(state, old state)
    } by {
      closing_follows(old state, unclosed, state, name, now)
    }

    spec before = state
    prove state.jobs.row(name)?.next_due is some(due) and due <= horizon
    open_next(edit state, name, now)
    prove if old state.is_valid() { follows_schedules(state, old state, now) } by {
      one_more_follows(old state, before, state, name, now)
    }
  }

  true
}

// Closes the job's latest occurrence as its next one opens, which is only sooner than was planned
// if its schedule has been changed. Time that's already recorded isn't taken back.
fn close_latest(edit state: State, name: JobName) {
  claim if old state.is_valid() {
    state.is_valid() and has_closed_latest(state, old state, name)
  }

  claim state.has_same_plans(old state)
  claim if old state.is_valid() { state.follows_skips(old state) }

  due = state.jobs.get(name)?.next_due else panic("only a job that's due is in that index")
  closing = max(opening_time(due), state.recorded_until)
  var latest = state.latest_occurrence(name) else return
  if latest.verdict() is not none or latest.closes <= closing { return }
  latest.close_by(closing)
  state.save_occurrence(name, latest)
}

fn open_next(edit state: State, name: JobName, now: Moment) {
  claim has_opened_next(state, old state, name)
  claim if old state.jobs.row(name)?.next_due is some(due) {
    state.occurrences.row((name, due)) is some(opened) and opened.is_fair(none, state.outages())
  }

  claim if old state.is_valid() { state.is_valid() and state.continues(old state) }
  claim if old state.is_valid() { state.follows_skips(old state) }

  var job = state.jobs.get(name) else panic("the job was found by its index")
  due = job.next_due else panic("only a job that's due is in that index")
  job.next_due = job.schedule.next_after(due)
  job.recent_extra_runs = 0

  // A schedule only runs out in the year 9999. Its last occurrence then closes after its grace.
  next_due = job.next_due else (due + job.timing.grace + early_allowance)
  var opened = Occurrence(due, next_due, job.timing, state.downtime_count, job.retries)
  if job.skip is some(period) and period.covers(due) { opened.skip() }
  state.jobs.put(name, job)
  save_as_of(edit state, name, opened, now)
}

// Acts on the deadlines of the rows in `expired`. Returns false if the budget ran out first.
fn pass_deadlines(
  edit state: State,
  expired: [(OccurrenceKey, Occurrence)],
  now: Moment,
  edit budget: Size,
) -> Bool {
  proved require every (key, found) in expired { state.occurrences.row(key) == found }

  claim if old state.is_valid() { state.is_valid() and state.continues(old state) }

  claim state.has_same_plans(old state)
  claim if old state.is_valid() {
    every key: OccurrenceKey {
      if old state.occurrences.row(key) is none { state.occurrences.row(key) is none }
    }
  }

  claim if old state.is_valid() { is_fair(state, old state) }
  claim if old state.is_valid() { state.follows_skips(old state) }

  // If the rows were all that are past a deadline, then none is now.
  claim result == (expired.size <= old budget)
  claim if result and old state.is_valid() {
    every key: OccurrenceKey {
      if state.occurrences.row(key) is some(left) and left.is_past_deadline(now) {
        old state.occurrences.row(key) == left and not expired.any(row => row.0 == key)
      }
    }
  }

  for done, (key, found) in expired {
    invariant if old state.is_valid() {
      every other: OccurrenceKey {
        if state.occurrences.row(other) is some(left) and left.is_past_deadline(now) {
          old state.occurrences.row(other) == left and every i in 0..done { expired[i].0 != other }
        }
      }
    }

    invariant if old state.is_valid() { state.is_valid() and state.continues(old state) }

    if budget == 0 { return false }
    budget -= 1
    save_as_of(edit state, key.0, found, now)
  }

  true
}

fn save_as_of(edit state: State, name: JobName, take occurrence: Occurrence, now: Moment) {
  spec key = (name, old occurrence.due)
  claim state.occurrences.row(key) is some(saved)
    and saved.continues(old occurrence)
    and saved.is_fair(old occurrence, state.outages())
    and saved.is_skipped() == (old occurrence).is_skipped()
    and not saved.is_past_deadline(now)
  claim state.occurrences.differs_only_at(old state.occurrences, key)
  claim state.has_same_plans(old state)
  claim every other: JobName {
    other == name or state.jobs.row(other) == old state.jobs.row(other)
  }

  occurrence.pass_time(now, state.outages())
  state.save_occurrence(name, occurrence)
}

// ## Terms for the claims

spec fn has_none_to_open(state: State, now: Moment) -> Bool {
  every name: JobName {
    if state.jobs.row(name)?.next_due is some(due) { due > now + 10s }
  }
}

spec fn is_fair(state: State, earlier: State) -> Bool {
  every key: OccurrenceKey {
    if state.occurrences.row(key) is some(occurrence) {
      occurrence.is_fair(earlier.occurrences.row(key), state.outages())
    }
  }
}

// Whether each job's new occurrences are an unbroken series of its due times, from the one that was
// next in `earlier` up to the one that's next in `state`.
spec fn follows_schedules(state: State, earlier: State, now: Moment) -> Bool {
  each_series_begins(state, earlier) and each_series_goes_on(state, earlier, now)
}

spec fn each_series_begins(state: State, earlier: State) -> Bool {
  every name: JobName {
    match earlier.jobs.row(name) {
      none => state.jobs.row(name) is none
      some(was) => state.jobs.row(name) is some(job)
        and job.schedule == was.schedule
        and job.timing == was.timing
        and job.retries == was.retries
        and (if job.next_due is some(next) { was.next_due is some(first) and first <= next })
        and is_opened_or_next(state, name, was.next_due)
    }
  }
}

spec fn each_series_goes_on(state: State, earlier: State, now: Moment) -> Bool {
  every key: OccurrenceKey {
    if earlier.occurrences.row(key) is none and state.occurrences.row(key) is some(opened) {
      earlier.jobs.row(key.0) is some(job)
        and job.next_due is some(first)
        and first <= key.1 <= now + 10s
        and opened.timing == job.timing
        and opened.retries == job.retries
        and is_followed_by(state, key, job.schedule.next_after(key.1))
    }
  }
}

// Whether the job goes on to `next`, with no occurrence in between, and this one closes as that
// opens.
spec fn is_followed_by(state: State, key: OccurrenceKey, next: Moment?) -> Bool {
  is_opened_or_next(state, key.0, next)
    and (if next is some(time) { state.occurrences.row(key)?.closes == time - 10s })
    and (if state.jobs.row(key.0)?.next_due is some(coming) {
      next is some(time) and time <= coming
    })
    and every other: Moment {
      if other > key.1 and state.occurrences.row((key.0, other)) is not none {
        next is some(time) and time <= other
      }
    }
}

spec fn is_opened_or_next(state: State, name: JobName, due: Moment?) -> Bool {
  state.jobs.row(name)?.next_due == due
    or (due is some(time) and state.occurrences.row((name, time)) is not none)
}

spec fn has_same_stages(state: State, earlier: State) -> Bool {
  every key: OccurrenceKey {
    if earlier.occurrences.row(key) is some(was) { state.occurrences.row(key)?.stage == was.stage }
  }
}

// Whether no occurrence has changed but this job's latest, and that only to close sooner, though
// not before the next one opens.
spec fn has_closed_latest(state: State, earlier: State, name: JobName) -> Bool {
  every key: OccurrenceKey {
    state.occurrences.row(key) == earlier.occurrences.row(key)
      or (key.0 == name
        and earlier.occurrences.row(key) is some(was)
        and state.occurrences.row(key) is some(closed)
        and closed.keeps_history(was)
        and closed.stage == was.stage
        and closed.tries == was.tries
        and closed.earlier_downtimes == was.earlier_downtimes
        and earlier.jobs.row(name)?.next_due is some(due)
        and due - 10s <= closed.closes < was.closes
        and every later: Moment {
          if later > key.1 { earlier.occurrences.row((name, later)) is none }
        })
  }
}

// Whether the only change since `earlier` is that this job's next occurrence has opened.
spec fn has_opened_next(state: State, earlier: State, name: JobName) -> Bool {
  earlier.jobs.row(name) is some(was)
    and was.next_due is some(due)
    and state.jobs.row(name) is some(job)
    and job.schedule == was.schedule
    and job.timing == was.timing
    and job.retries == was.retries
    and job.next_due == was.schedule.next_after(due)
    and state.occurrences.row((name, due)) is some(opened)
    and opened.timing == was.timing
    and opened.retries == was.retries
    and (if job.next_due is some(next) { next > due and opened.closes == next - 10s })
    and state.occurrences.differs_only_at(earlier.occurrences, (name, due))
    and every other: JobName {
      other == name or state.jobs.row(other) == earlier.jobs.row(other)
    }
}

proof fn one_more_follows(first: State, before: State, after: State, name: JobName, now: Moment) {
  require before.is_valid(), follows_schedules(before, first, now)
  require has_opened_next(after, before, name)
  require before.jobs.row(name)?.next_due is some(due) and due <= now + 10s

  claim each_series_begins(after, first)
  claim each_series_goes_on(after, first, now)
}

proof fn closing_follows(first: State, before: State, after: State, name: JobName, now: Moment) {
  require before.is_valid(), follows_schedules(before, first, now)
  require is_fair(before, first), has_same_stages(before, first)
  require has_closed_latest(after, before, name), after.has_same_plans(before)
  require after.outages() == before.outages()

  claim each_series_begins(after, first)
  claim each_series_goes_on(after, first, now)
  claim is_fair(after, first)

  // An occurrence that the present schedule opened already closes as the next one opens.
  prove every key: OccurrenceKey {
    if first.occurrences.row(key) is none {
      after.occurrences.row(key) == before.occurrences.row(key)
    }
  }
}
