// Changes to the list of jobs.
import ./names { JobName }
import ./rejection { Rejection }
import ./schedule { Schedule, Timing }
import ./state { Job, State }

const max_jobs = 100_000

// Adds a job or replaces its terms, and returns when it's next due.
pub fn register(
  edit state: State,
  name: JobName,
  schedule: Schedule,
  timing: Timing,
  now: Moment,
) -> Moment fails Rejection {
  if state.jobs.size() >= max_jobs and not state.jobs.has(name) { fail :full }
  next_due = schedule.next_after(now) else fail :schedule
  state.jobs.put(name, Job { schedule, timing, next_due })
  next_due
}
