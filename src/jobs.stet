// Adds jobs, changes their terms and retires them. SKIP is in skipping.stet.
import ./names { JobName }
import ./rejection { Rejection }
import ./schedule { Retries, Schedule, Timing }
import ./state { Job, State }

const max_jobs = 100_000

// Adds a job or replaces its terms, and returns when it's next due.
pub fn register(
  edit state: State,
  name: JobName,
  schedule: Schedule,
  timing: Timing,
  now: Moment,
) -> Moment fails Rejection {
  claim if old state.is_valid() { state.is_valid() and state.continues(old state) }
  claim state.follows_skips(old state)

  // **No due time is lost.** The old schedule has none left that's past, and the new one goes on
  // from now, or from an occurrence that has opened ahead of time.
  claim if succeeds and old state.jobs.row(name)?.next_due is some(due) { due > now }
  claim if succeeds {
    state.jobs.row(name) is some(job)
      and job.schedule == schedule
      and job.timing == timing
      and job.next_due is not none
  }

  claim if succeeds and old state.is_valid() {
    schedule.next_after(now) == state.jobs.row(name)?.next_due or any due: Moment {
      due > now
        and state.occurrences.row((name, due)) is not none
        and schedule.next_after(due) == state.jobs.row(name)?.next_due
    }
  }

  // A job keeps its retries and its period to skip, and a new one has neither.
  claim if succeeds and state.jobs.row(name) is some(job) {
    if old state.jobs.row(name) is some(was) {
      job.retries == was.retries and job.skip == was.skip
    } else {
      job.retries.count == 0 and job.skip is none
    }
  }

  // **The answer is the first time to come at which a run is expected.**
  claim if succeeds and old state.is_valid() { state.is_next_time(name, now, result) }

  if state.jobs.size() >= max_jobs and not state.jobs.has(name) { fail :full }
  if state.jobs.get(name) is some(existing) { check_caught_up(existing, now) }

  // An occurrence opens a little before it's due, and mustn't be opened again.
  latest_due = state.latest_occurrence(name)?.due else now
  next_due = schedule.next_after(max(now, latest_due)) else fail :schedule
  job = match state.jobs.get(name) {
    some(existing) => Job { ..existing, schedule, timing, next_due }
    none => Job { schedule, timing, next_due }
  }

  state.jobs.put(name, job)
  state.opened_ahead(name, now) else next_due
}

// Stops a job from falling due. Its history stays, and what has opened still gets a verdict.
pub fn retire(edit state: State, name: JobName, now: Moment) fails Rejection {
  claim succeeds == can_change(old state, name, now)
  claim if succeeds { state.jobs.row(name) is some(job) and job.next_due is none }
  claim state.follows_skips(old state)

  check_can_change(state, name, now)
  state.update_job(name, job => { job.next_due = none })
}

// Sets the retries of the occurrences that open from now on.
pub fn set_retries(edit state: State, name: JobName, retries: Retries, now: Moment)
    fails Rejection {
  claim succeeds == can_change(old state, name, now)
  claim if succeeds and old state.jobs.row(name) is some(job) {
    state.jobs.row(name) == Job { ..job, retries }
  }

  claim state.follows_skips(old state)
  claim if fails { identical(state, old state) }

  check_can_change(state, name, now)
  state.update_job(name, job => { job.retries = retries })
}

// Refuses a job that's unknown, or that's still catching up.
pub fn check_can_change(state: State, name: JobName, now: Moment) fails Rejection {
  check_caught_up(state.job(name), now)
}

// After downtime, a job's past occurrences have to be opened before its terms can change.
fn check_caught_up(job: Job, now: Moment) {
  if job.next_due is some(due) and due <= now { fail Rejection.busy }
}

// ## Terms for the claims

// Whether the job is known, and has no past occurrence that's still to be opened.
pub spec fn can_change(state: State, name: JobName, now: Moment) -> Bool {
  state.jobs.row(name) is some(job) and (if job.next_due is some(due) { due > now })
}
