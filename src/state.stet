// The stored data, and the rules that every change to it has to follow.
import server/saved_state
import server/store
import ./names { JobName, RunId }
import ./occurrence { Occurrence, Outages, Run, Verdict, early_allowance }
import ./rejection { Rejection }
import ./schedule { Period, Retries, Schedule, Timing, no_retries }

pub data LastPing { run: RunId, at: Moment }

pub data LastVerdict { due: Moment, verdict: Verdict }

pub data Job {
  schedule: Schedule,
  timing: Timing,
  next_due: Moment?,                  // of its next occurrence to open, or none if retired
  last_ping: LastPing? = none,        // not counting repeats
  last_verdict: LastVerdict? = none,  // of the latest occurrence that has one
  recent_extra_runs: Size = 0,        // since its latest occurrence opened
  retries: Retries = no_retries,
  skip: Period? = none,  // the due times that its latest SKIP called off
}

pub data JobIndexes { next_due: store.Index<Moment>, active: store.Index<JobName> }

pub JobIndexes is store.Indexes<JobName, Job> {
  fn add_keys(edit self, name: JobName, job: Job) {
    due = job.next_due else return
    @next_due.add(due)
    @active.add(name)
  }
}

pub type OccurrenceKey = (JobName, Moment)  // The time is when it was due.

pub type RunKey = (JobName, RunId)

pub data OccurrenceIndexes {
  deadline: store.Index<Moment>,
  run: store.Index<RunKey>,
  vacant: store.Index<(JobName, Moment)>,   // by when it's expected to finish
  skipped: store.Index<(JobName, Moment)>,  // the same
  trouble: store.Index<OccurrenceKey>,
}

pub OccurrenceIndexes is store.Indexes<OccurrenceKey, Occurrence> {
  fn add_keys(edit self, key: OccurrenceKey, occurrence: Occurrence) {
    if occurrence.deadline() is some(deadline) { @deadline.add(deadline) }
    if occurrence.is_vacant() { @vacant.add((key.0, occurrence.expected_finish())) }
    if occurrence.stage is :judged(:skipped) { @skipped.add((key.0, occurrence.expected_finish())) }
    if occurrence.is_trouble() { @trouble.add(key) }

    // The store refuses any change that would make one run a try of two occurrences.
    for run in occurrence.tries { @run.add_unique((key.0, run.id)) }
  }
}

pub data ExtraRunIndexes { first_heard: store.Index<(JobName, Moment)> }

pub ExtraRunIndexes is store.Indexes<RunKey, Run> {
  fn add_keys(edit self, key: RunKey, run: Run) {
    if (run.started else run.finished) is some(heard) { @first_heard.add((key.0, heard)) }
  }
}

pub type State {
  pub jobs: store.Table<JobName, Job, store.InMemory, JobIndexes> = store.Table(),
  pub occurrences: store.Table<OccurrenceKey, Occurrence, store.OnDisk, OccurrenceIndexes> =
    store.Table(),
  // those with no occurrence
  pub extra_runs: store.Table<RunKey, Run, store.OnDisk, ExtraRunIndexes> = store.Table(),
  pub recorded_until: Moment = Moment.epoch(),  // the time of the latest event that was recorded
  pub next_event: Int = 0,                      // the number of the event that follows that one
  pub down_until: Moment = Moment.epoch(),      // when the collector's latest downtime ended
  pub paused_until: Moment = Moment.epoch(),    // when its latest pause ended
  pub downtime_count: Int = 0,
}

pub State is store.Tables

pub const database = saved_state.Database<State>.new()

// The most rows that one change works on, so that nobody has to wait long for it.
pub const rows_per_change = 200

pub State is saved_state.Stored {
  // This runs after every change, and nothing is saved if a rule is broken.
  fn rules(before: State, after: State, edit tx: saved_state.Tx) {
    verdicts_are_final = after.occurrences.all_changes(
      before.occurrences,
      (_, earlier, later) => match earlier {
        none => true
        some(was) =>
          later is some(now) and (was.verdict() is none or now.verdict() == was.verdict())
      },
    )
    tx.guard_rule("no occurrence is removed, and no verdict changes", verdicts_are_final)

    runs_stay = after.occurrences.all_changes(
      before.occurrences,
      (_, earlier, later) => match earlier {
        none => true
        some(was) => later is some(now) and now.has_tries_of(was)
      },
    )
    tx.guard_rule("a run never leaves its occurrence", runs_stay)

    if not tx.skips_proof {
      proved require if before.is_valid() { after.is_valid() and after.keeps_history(before) }
      proved require if before.is_valid() { verdicts_are_final and runs_stay }
      proved require if before.is_valid() { after.skips_only_as_asked(before) }
    }
  }
}

// Each occurrence is filed under its due time, and its job won't be due at that time again.
pub spec fn State.is_valid(self) -> Bool {
  every key: OccurrenceKey {
    if @occurrences.row(key) is some(occurrence) {
      occurrence.due == key.1
        and @jobs.row(key.0) is some(job)
        and (if job.next_due is some(next) { key.1 < next })
    }
  }
}

pub proof fn new_state_is_valid() { claim State {}.is_valid() }

// **History is never rewritten.** Every occurrence is still there, with all that was settled.
pub spec fn State.keeps_history(self, earlier: State) -> Bool {
  every key: OccurrenceKey {
    if earlier.occurrences.row(key) is some(was) {
      @occurrences.row(key) is some(now)
        and now.keeps_history(was)
        and (now.closes == was.closes or @has_opened_successor(earlier, key, now.closes))
    }
  }
}

// Whether it keeps the history of `earlier`, and no occurrence has been closed early since.
pub spec fn State.continues(self, earlier: State) -> Bool {
  every key: OccurrenceKey {
    if earlier.occurrences.row(key) is some(was) {
      @occurrences.row(key) is some(now) and now.continues(was)
    }
  }
}

// **An occurrence closes early only because its job's next one opens, and never before that.** So
// it was its job's latest in `earlier`, and its next has since opened, by `closes`.
spec fn State.has_opened_successor(
  self,
  earlier: State,
  key: OccurrenceKey,
  closes: Moment,
) -> Bool {
  (every later: Moment {
    if later > key.1 { earlier.occurrences.row((key.0, later)) is none }
  })
    and any next: Moment {
      next > key.1 and @occurrences.row((key.0, next)) is not none and next - 10s <= closes
    }
}

// **An occurrence only becomes `skipped` if its own job's period to skip covers its due time.**
pub spec fn State.skips_only_as_asked(self, earlier: State) -> Bool {
  every key: OccurrenceKey {
    if @has_skipped(key) and not earlier.has_skipped(key) { @calls_off(key) }
  }
}

// **What holds between one SKIP and the next.** No period to skip has changed, and a new occurrence
// is skipped exactly if it's due in its job's. So the first one after that is watched again.
pub spec fn State.follows_skips(self, earlier: State) -> Bool {
  (every name: JobName { @jobs.row(name)?.skip == earlier.jobs.row(name)?.skip })
    and every key: OccurrenceKey {
      if earlier.occurrences.row(key) is not none {
        @has_skipped(key) == earlier.has_skipped(key)
      } else if @occurrences.row(key) is not none {
        @has_skipped(key) == earlier.calls_off(key)
      }
    }
}

spec fn State.has_skipped(self, key: OccurrenceKey) -> Bool {
  @occurrences.row(key) is some(occurrence) and occurrence.is_skipped()
}

pub spec fn State.calls_off(self, key: OccurrenceKey) -> Bool {
  @jobs.row(key.0)?.skip is some(period) and period.from <= key.1 < period.until
}

// Whether it has the same jobs, with the same terms, and each is next due at the same time.
pub spec fn State.has_same_plans(self, earlier: State) -> Bool {
  every name: JobName {
    match earlier.jobs.row(name) {
      none => @jobs.row(name) is none
      some(was) => @jobs.row(name) is some(now)
        and now.next_due == was.next_due
        and now.schedule == was.schedule
        and now.timing == was.timing
        and now.retries == was.retries
        and now.skip == was.skip
    }
  }
}

// Whether `time` is the job's first due time after `now`, whether or not its occurrence has opened.
pub spec fn State.is_next_time(self, name: JobName, now: Moment, time: Moment) -> Bool {
  (@jobs.row(name)?.next_due == time or (time > now and @occurrences.row((name, time)) is not none))
    and every due: Moment {
      if due > now and @occurrences.row((name, due)) is not none { time <= due }
    }
}

pub fn State.outages(self) -> Outages {
  Outages { down_until: @down_until, paused_until: @paused_until, downtime_count: @downtime_count }
}

pub fn State.job(self, name: JobName) -> Job { @jobs.get(name) else fail Rejection.job }

pub fn State.update_job(edit self, name: JobName, make_edit: fn(edit Job)) {
  if not @jobs.update(name, make_edit) { panic("a job is never removed") }
}

// Returns the job's latest occurrence, whatever the clock says. Its schedule goes on from this one,
// so that no time is opened twice.
pub fn State.latest_occurrence(self, name: JobName) -> Occurrence? {
  claim if @is_valid() and result is some(latest) { @occurrences.row((name, latest.due)) == latest }
  claim if @is_valid() {
    every due: Moment {
      if @occurrences.row((name, due)) is not none { result is some(latest) and due <= latest.due }
    }
  }

  [(key, latest)] =
    @occurrences.all().under(name).reversed().limit(1).to_list()[..] else return none
  prove key.0 == name
  prove every due: Moment {
    if @occurrences.row((name, due)) is not none { due <= key.1 }
  }

  latest
}

// Returns the latest whose opening time has come, which is the one that a ping may find open.
// That's `latest_occurrence` too, unless the clock has been set back to before that one opened.
pub fn State.latest_opened_by(self, name: JobName, now: Moment) -> Occurrence? {
  claim if @is_valid() and result is some(latest) {
    @occurrences.row((name, latest.due)) == latest and latest.due <= now + 10s
  }

  claim if @is_valid() {
    every due: Moment {
      if due <= now + 10s and @occurrences.row((name, due)) is not none {
        result is some(latest) and due <= latest.due
      }
    }
  }

  opened = @occurrences.all().under(name).through((name, now + early_allowance))
  (key, latest) = try opened.reversed().limit(1).to_list().pop()
  prove key.0 == name and key.1 <= now + 10s
  prove every due: Moment {
    if due <= now + 10s and @occurrences.row((name, due)) is not none { due <= key.1 }
  }

  latest
}

pub fn State.latest_trouble(self, name: JobName) -> Occurrence? {
  @occurrences.all_by(it => it.trouble).under(name).reversed().limit(1).values().pop()
}

// An occurrence opens a little before it's due, and until then it's still the job's next. Returns
// the first due time after `now` that has opened.
pub fn State.opened_ahead(self, name: JobName, now: Moment) -> Moment? {
  claim if result is some(first) { first > now and @occurrences.row((name, first)) is not none }
  claim every due: Moment {
    if due > now and @occurrences.row((name, due)) is not none {
      result is some(first) and first <= due
    }
  }

  [(key, _)] =
    @occurrences.all().under(name).after((name, now)).limit(1).to_list()[..] else return none
  prove key.0 == name
  key.1
}

pub fn State.save_occurrence(edit self, name: JobName, take occurrence: Occurrence) {
  claim @occurrences.row((name, occurrence.due)) == occurrence
  claim @occurrences.differs_only_at(old @occurrences, (name, occurrence.due))
  claim @has_same_plans(old self)

  if occurrence.verdict() is some(verdict) {
    @update_job(name, job => {
      if job.last_verdict is some(last) and last.due > occurrence.due { return }
      job.last_verdict = LastVerdict { due: occurrence.due, verdict }
    })
  }

  @occurrences.put((name, occurrence.due), occurrence)
}
