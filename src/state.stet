// The stored data, and the rules that every change to it has to follow.
import server/saved_state
import server/store
import ./names { JobName }
import ./occurrence { Occurrence }
import ./schedule { Schedule, Timing }

pub data Job {
  schedule: Schedule,
  timing: Timing,
  next_due: Moment?,  // when its first occurrence that hasn't opened yet is due
}

pub data JobIndexes { next_due: store.Index<Moment> }

pub JobIndexes is store.Indexes<JobName, Job> {
  fn add_keys(edit self, _name: JobName, job: Job) {
    if job.next_due is some(due) { @next_due.add(due) }
  }
}

pub type OccurrenceKey = (JobName, Moment)  // The time is when it was due.

pub data OccurrenceIndexes { deadline: store.Index<Moment> }

pub OccurrenceIndexes is store.Indexes<OccurrenceKey, Occurrence> {
  fn add_keys(edit self, _key: OccurrenceKey, occurrence: Occurrence) {
    if occurrence.deadline() is some(deadline) { @deadline.add(deadline) }
  }
}

pub type State {
  pub jobs: store.Table<JobName, Job, store.InMemory, JobIndexes> = store.Table(),
  pub occurrences: store.Table<OccurrenceKey, Occurrence, store.OnDisk, OccurrenceIndexes> =
    store.Table(),
  pub recorded_until: Moment = Moment.epoch(),  // the time of the latest event that was recorded
  pub next_event: Int = 0,                      // the number of the event that follows that one
  pub down_until: Moment = Moment.epoch(),      // when the collector's latest downtime ended
}

pub State is store.Tables

pub const database = saved_state.Database<State>.new()

pub State is saved_state.Stored {
  // This runs after every change, and nothing is saved if a rule is broken.
  fn rules(before: State, after: State, edit tx: saved_state.Tx) {
    verdicts_are_final = after.occurrences.all_changes(
      before.occurrences,
      (_, earlier, later) => match earlier {
        none => true
        some(was) =>
          later is some(now) and (was.verdict() is none or now.verdict() == was.verdict())
      },
    )
    tx.guard_rule("no occurrence is removed, and no verdict changes", verdicts_are_final)
  }
}

pub fn State.latest_occurrence(self, name: JobName) -> Occurrence? {
  @occurrences.all().under(name).reversed().limit(1).values().pop()
}
