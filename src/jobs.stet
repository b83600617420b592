// Changes to the list of jobs.
import ./names { JobName }
import ./rejection { Rejection }
import ./schedule { Period, Retries, Schedule, Timing }
import ./state { Job, OccurrenceKey, State }

const max_jobs = 100_000

// Adds a job or replaces its terms, and returns when it's next due.
pub fn register(
  edit state: State,
  name: JobName,
  schedule: Schedule,
  timing: Timing,
  now: Moment,
) -> Moment fails Rejection {
  claim if old state.is_valid() { state.is_valid() and state.continues(old state) }
  claim state.follows_skips(old state)

  // **No due time is skipped.** The old schedule has none left that's past, and the new one goes on
  // from now, or from an occurrence that has opened ahead of time.
  claim if succeeds and old state.jobs.row(name)?.next_due is some(due) { due > now }
  claim if succeeds {
    state.jobs.row(name) is some(job)
      and job.schedule == schedule
      and job.timing == timing
      and job.next_due is not none
  }

  claim if succeeds and old state.is_valid() {
    schedule.next_after(now) == state.jobs.row(name)?.next_due or any due: Moment {
      due > now
        and state.occurrences.row((name, due)) is not none
        and schedule.next_after(due) == state.jobs.row(name)?.next_due
    }
  }

  // A job keeps its retries and its period to skip, and a new one has neither.
  claim if succeeds and state.jobs.row(name) is some(job) {
    if old state.jobs.row(name) is some(was) {
      job.retries == was.retries and job.skip == was.skip
    } else {
      job.retries.count == 0 and job.skip is none
    }
  }

  // **The answer is the first time to come at which a run is expected.**
  claim if succeeds and old state.is_valid() { state.is_next_time(name, now, result) }

  if state.jobs.size() >= max_jobs and not state.jobs.has(name) { fail :full }
  check_caught_up(state, name, now)

  // An occurrence opens a little before it's due, and mustn't be opened again.
  latest_due = state.latest_occurrence(name)?.due else now
  next_due = schedule.next_after(max(now, latest_due)) else fail :schedule
  job = match state.jobs.get(name) {
    some(existing) => Job { ..existing, schedule, timing, next_due }
    none => Job { schedule, timing, next_due }
  }

  state.jobs.put(name, job)
  state.opened_ahead(name, now) else next_due
}

// Stops a job from falling due. Its history stays, and what has opened still gets a verdict.
pub fn retire(edit state: State, name: JobName, now: Moment) fails Rejection {
  claim succeeds
    == (old state.jobs.row(name) is some(job) and (if job.next_due is some(due) { due > now }))
  claim if succeeds { state.jobs.row(name) is some(job) and job.next_due is none }
  claim state.follows_skips(old state)

  if not state.jobs.has(name) { fail :job }
  check_caught_up(state, name, now)
  state.update_job(name, job => { job.next_due = none })
}

// Sets the retries of the occurrences that open from now on.
pub fn set_retries(edit state: State, name: JobName, retries: Retries, now: Moment)
    fails Rejection {
  claim succeeds
    == (old state.jobs.row(name) is some(job) and (if job.next_due is some(due) { due > now }))
  claim if succeeds and old state.jobs.row(name) is some(job) {
    state.jobs.row(name) == Job { ..job, retries }
  }

  claim state.follows_skips(old state)
  claim if fails { identical(state, old state) }

  if not state.jobs.has(name) { fail :job }
  check_caught_up(state, name, now)
  state.update_job(name, job => { job.retries = retries })
}

// Calls off the occurrences that are due in this period, which replaces the job's last one. If more
// than `limit` of them have opened, returns the time from which `skip_from` has to go on.
pub fn skip(edit state: State, name: JobName, period: Period, now: Moment, limit: Size) -> Moment?
    fails Rejection {
  claim succeeds
    == (old state.jobs.row(name) is some(job) and (if job.next_due is some(due) { due > now }))
  claim if succeeds and old state.is_valid() {
    state.is_valid() and has_skipped_part(state, old state, name, period, period.from, result)
  }

  claim if fails { identical(state, old state) }

  if not state.jobs.has(name) { fail :job }
  check_caught_up(state, name, now)
  state.update_job(name, job => { job.skip = period })
  skip_from(edit state, name, period, period.from, limit)
}

// Does the next part of the job's latest SKIP.
pub fn skip_from(
  edit state: State,
  name: JobName,
  period: Period,
  from: Moment,
  limit: Size,
) -> Moment? {
  require period.from <= from

  // **Only a SKIP's first part changes a period,** so one that was replaced can't come back.
  claim state.has_same_plans(old state)
  claim if old state.is_valid() {
    state.is_valid() and has_skipped_part(state, old state, name, period, from, result)
  }

  claim if limit > 0 and result is some(rest) { from < rest }

  if state.jobs.get(name)?.skip != period { panic("a job's SKIPs run one at a time") }
  opened = state.occurrences.all().under(name).from((name, from)).before((name, period.until))
  keys = opened.limit(limit + 1).keys()
  prove every key in keys { key.0 == name and from <= key.1 < period.until }
  prove every i in 0..keys.size {
    every j in 0..i { keys[j].1 < keys[i].1 }
  }

  rest = keys.get(limit)?.1
  prove every key: OccurrenceKey {
    keys.first_items(limit).has(key)
      == (state.occurrences.row(key) is not none
        and key.0 == name
        and from <= key.1 < (rest else period.until))
  }

  skip_vacancies(edit state, keys.first_items(limit))
  rest
}

fn skip_vacancies(edit state: State, keys: [OccurrenceKey]) {
  claim state.has_same_plans(old state)
  claim if old state.is_valid() {
    state.is_valid()
      and every key: OccurrenceKey { has_skipped_if(state, old state, key, keys.has(key)) }
  }

  for done, key in keys {
    invariant if old state.is_valid() {
      state.is_valid() and every other: OccurrenceKey {
        has_skipped_if(state, old state, other, keys[..done].has(other))
      }
    }

    var occurrence = state.occurrences.get(key) else panic("an occurrence is never removed")

    // A verdict is final, so one that's already missed or unobserved stays so.
    if not occurrence.is_vacant() { continue }
    occurrence.skip()
    state.save_occurrence(key.0, occurrence)
  }
}

// After downtime, a job's past occurrences have to be opened before its terms can change.
fn check_caught_up(state: State, name: JobName, now: Moment) {
  if state.jobs.get(name) is some(job) and job.next_due is some(due) and due <= now {
    fail Rejection.busy
  }
}

// ## Terms for the claims

// Whether the job has this period, and each of its occurrences that had no try or verdict is
// skipped, if it's due from `from` until `rest` or the period's end. No other has changed.
spec fn has_skipped_part(
  state: State,
  earlier: State,
  name: JobName,
  period: Period,
  from: Moment,
  rest: Moment?,
) -> Bool {
  state.jobs.row(name)?.skip == period
    and (every other: JobName {
      other == name or state.jobs.row(other)?.skip == earlier.jobs.row(other)?.skip
    })
    and (every job: JobName {
      state.jobs.row(job)?.next_due == earlier.jobs.row(job)?.next_due
    })
    and (if rest is some(end) { end < period.until })
    and every key: OccurrenceKey {
      has_skipped_if(
        state,
        earlier,
        key,
        key.0 == name and from <= key.1 < (rest else period.until),
      )
    }
}

spec fn has_skipped_if(state: State, earlier: State, key: OccurrenceKey, is_covered: Bool) -> Bool {
  if is_covered
      and earlier.occurrences.row(key) is some(was)
      and was.tries.is_empty()
      and was.stage is not :judged(_) {
    state.occurrences.row(key) is some(now) and now.is_skipped() and now.continues(was)
  } else {
    state.occurrences.row(key) == earlier.occurrences.row(key)
  }
}
