// Moves the saved state through time, one event after another. That opens occurrences as they fall
// due, acts on their deadlines, and notices when the collector wasn't listening.
import ./names { JobName }
import ./occurrence { Occurrence, early_allowance, max_delay }
import ./state { OccurrenceKey, State }

// Events come at least once a second. A gap of over `max_delay`, in either direction, means that
// the process was paused or that its clock was set. One that's longer than this is downtime too.
const max_gap = 10s

// Evidence that the collector was listening. Events are numbered in order, so a number that's
// skipped shows that one was lost, or that the collector was restarted.
pub data Event { number: Int, at: Moment }

// Brings the state up to the event's time, and takes one from `budget` for each row that it works
// on. Returns false if the budget ran out first, and then it has to be called again.
pub fn advance(edit state: State, event: Event, edit budget: Size) -> Bool {
  spec silence = (event.at - old state.recorded_until).abs()

  claim if old state.is_valid() { state.is_valid() and state.continues(old state) }

  // **Every outage is noticed,** and none is made up. Downtime lasts until this event.
  claim if event.number != old state.next_event or silence > 10s {
    state.down_until == event.at and state.downtime_count > old state.downtime_count
  } else {
    state.down_until == old state.down_until and state.downtime_count == old state.downtime_count
  }

  claim state.paused_until == if silence > 2s { event.at } else { old state.paused_until }

  // The event only counts as recorded once all of its work is done.
  claim if result {
    state.recorded_until == event.at and state.next_event == event.number + 1
  } else {
    state.recorded_until == old state.recorded_until and state.next_event == old state.next_event
  }

  gap = (event.at - state.recorded_until).abs()
  if gap > max_delay { state.paused_until = event.at }
  if event.number != state.next_event or gap > max_gap {
    state.down_until = event.at
    state.downtime_count += 1
  }

  horizon = event.at + early_allowance
  while state.jobs.all_by(it => it.next_due).through(horizon).limit(1).keys() is [name] {
    invariant if old state.is_valid() { state.is_valid() and state.continues(old state) }

    if budget == 0 { return false }
    budget -= 1
    open_next(edit state, name, event.at)
  }

  expired = state.occurrences.all_by(it => it.deadline).before(event.at).limit(budget + 1).to_list()
  if not pass_deadlines(edit state, expired, event.at, edit budget) { return false }

  state.recorded_until = event.at
  state.next_event = event.number + 1
  true
}

fn open_next(edit state: State, name: JobName, now: Moment) {
  claim if old state.is_valid() { state.is_valid() and state.continues(old state) }

  var job = state.jobs.get(name) else panic("the job was found by its index")
  due = job.next_due else panic("only a job that's due is in that index")
  job.next_due = job.schedule.next_after(due)
  job.recent_extra_runs = 0

  // A schedule only runs out in the year 9999. Its last occurrence then closes after its grace.
  next_due = job.next_due else (due + job.timing.grace + early_allowance)
  opened = Occurrence(due, next_due, job.timing, state.downtime_count)
  state.jobs.put(name, job)
  save_as_of(edit state, name, opened, now)
}

// Acts on the deadlines of the rows in `expired`. Returns false if the budget ran out first.
fn pass_deadlines(
  edit state: State,
  expired: [(OccurrenceKey, Occurrence)],
  now: Moment,
  edit budget: Size,
) -> Bool {
  proved require every (key, found) in expired { state.occurrences.row(key) == found }

  claim if old state.is_valid() { state.is_valid() and state.continues(old state) }

  for (key, found) in expired {
    invariant if old state.is_valid() { state.is_valid() and state.continues(old state) }
    invariant state.has_same_plans(old state)

    if budget == 0 { return false }
    budget -= 1
    save_as_of(edit state, key.0, found, now)
  }

  true
}

fn save_as_of(edit state: State, name: JobName, take occurrence: Occurrence, now: Moment) {
  spec key = (name, old occurrence.due)
  claim state.occurrences.row(key) is some(saved) and saved.continues(old occurrence)
  claim state.occurrences.differs_only_at(old state.occurrences, key)
  claim state.has_same_plans(old state)

  occurrence.pass_time(now, state.outages())
  state.save_occurrence(name, occurrence)
}
