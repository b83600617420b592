// Works out which occurrence a ping belongs to.
import ./lone_finish
import ./names { JobName, RunId }
import ./occurrence { ExitCode, Occurrence, Run, is_failure }
import ./rejection { Rejection }
import ./state { LastPing, OccurrenceKey, RunKey, State }

// How many runs that match no occurrence a job may have before it's next due.
const max_extra_runs = 1_000

pub type PingKind = start | finish(ExitCode?)
pub data Ping { kind: PingKind, job: JobName, run: RunId }

pub type Receipt =
  | recorded
  | repeated  // It told us nothing new.

// The state has to have been advanced to `now`. A ping that's rejected changes nothing.
pub fn record(edit state: State, ping: Ping, now: Moment) -> Receipt fails Rejection {
  proved require state.recorded_until == now

  spec is_recorded = succeeds and result is :recorded
  spec run_key = (ping.job, ping.run)

  claim if old state.is_valid() { state.is_valid() and state.continues(old state) }
  claim if not is_recorded { identical(state, old state) }
  claim state.has_same_plans(old state)
  claim if old state.is_valid() { state.follows_skips(old state) }

  // **A ping changes one occurrence at most,** which is its own job's, and adds nothing to it but
  // itself. So no other job or run gets the credit.
  claim if old state.is_valid() {
    every key: OccurrenceKey {
      if state.occurrences.row(key) != old state.occurrences.row(key) {
        key.0 == ping.job
          and state.occurrences.differs_only_at(old state.occurrences, key)
          and old state.occurrences.row(key) is some(was)
          and state.occurrences.row(key) is some(taken)
          and has_taken(taken, was, ping, now)
      }
    }
  }

  // **An extra run never satisfies an occurrence.**
  claim if old state.is_valid() {
    every key: OccurrenceKey {
      if state.occurrences.row(key)?.tries.size != old state.occurrences.row(key)?.tries.size {
        old state.extra_runs.row(run_key) is none and state.extra_runs.row(run_key) is none
      }
    }
  }

  claim every key: RunKey {
    if old state.extra_runs.row(key) is not none { state.extra_runs.row(key) is not none }
  }

  // **No ping is lost.** If it's called recorded, it's in an occurrence or an extra run.
  claim if old state.is_valid() and is_recorded {
    shows(state.extra_runs.row(run_key), ping, now) or any due: Moment {
      state.occurrences.row((ping.job, due)) is some(owner)
        and owner.tries.any(run => run.id == ping.run and shows(run, ping, now))
    }
  }

  // It's only called a repeat if the run was known, and a finish only if that had finished too.
  claim if old state.is_valid() and succeeds and result is :repeated {
    is_known(old state, ping) and (ping.kind is :start or has_finished(old state, ping))
  }

  // It's only refused for these two reasons.
  claim if fails {
    if old state.jobs.row(ping.job) is some(job) { job.recent_extra_runs >= 1_000 }
  }

  // **A new run's start is taken** by the job's newest occurrence, if that's open to another try.
  claim if old state.is_valid() and ping.kind is :start and not is_known(old state, ping) {
    every due: Moment {
      if awaits_start(old state, (ping.job, due), now) {
        state.occurrences.row((ping.job, due)) is some(owner)
          and owner.tries.last() == Run { id: ping.run, started: now }
      }
    }
  }

  job = state.job(ping.job)
  rival = if job.last_ping is some(last) and last.run != ping.run { some(last.at) } else { none }

  // Only its first finish is news of a known run. A start that arrives after that was held up, so
  // its time means nothing.
  if state.occurrences.find(it => it.run, (ping.job, ping.run)) is some((key, found)) {
    position =
      found.tries.find_where(run => run.id == ping.run) else panic("it was found by its run")
    if key.0 != ping.job { panic("it was found by its job") }
    :finish(code) = ping.kind else return :repeated
    if found.tries[position].finished is not none { return :repeated }
    var occurrence = found
    occurrence.finish(position, code, now, rival)
    state.save_occurrence(ping.job, occurrence)
  } else if state.extra_runs.get((ping.job, ping.run)) is some(run) {
    :finish(code) = ping.kind else return :repeated
    if run.finished is not none { return :repeated }
    state.extra_runs.put((ping.job, ping.run), Run { ..run, finished: now, code })
  } else if match_new_run(state, ping, now, rival) is some(occurrence) {
    state.save_occurrence(ping.job, occurrence)
  } else {
    if job.recent_extra_runs >= max_extra_runs { fail :full }
    add_extra_run(edit state, ping, now)
  }

  state.update_job(ping.job, it => { it.last_ping = LastPing { run: ping.run, at: now } })
  :recorded
}

// Returns the occurrence that takes this run, with the run in it.
fn match_new_run(state: State, ping: Ping, now: Moment, rival: Moment?) -> Occurrence? {
  claim if state.is_valid() and result is some(taken) {
    state.occurrences.row((ping.job, taken.due)) is some(was)
      and taken.continues(was)
      and taken.tries.size == was.tries.size + 1
      and has_taken(taken, was, ping, now)
  }

  claim if state.is_valid() and ping.kind is :start {
    every due: Moment {
      if awaits_start(state, (ping.job, due), now) { result?.due == due }
    }
  }

  match ping.kind {
    :start => {
      var latest = try state.latest_opened_by(ping.job, now)
      if latest.start(ping.run, now, state.downtime_count) { latest } else { none }
    }
    :finish(code) => {
      var chosen = try lone_finish.owner(state, ping.job, now)
      chosen.finish_alone(ping.run, code, now, rival)
      chosen
    }
  }
}

// An extra run is remembered, so that its other ping can't satisfy a later occurrence.
fn add_extra_run(edit state: State, ping: Ping, now: Moment) {
  state.update_job(ping.job, job => { job.recent_extra_runs += 1 })
  run = match ping.kind {
    :start => Run { id: ping.run, started: now }
    :finish(code) => Run { id: ping.run, finished: now, code }
  }

  state.extra_runs.insert((ping.job, ping.run), run)
}

// ## Terms for the claims

// Whether `taken` is `was` with this ping in it. A start alone is never a verdict, and a finish
// that comes before the verdict always counts.
spec fn has_taken(taken: Occurrence, was: Occurrence, ping: Ping, now: Moment) -> Bool {
  match ping.kind {
    :start => was.is_open_to_try(now)
      and taken.tries == was.tries + [Run { id: ping.run, started: now }]
      and taken.stage is :running
      and taken.was_unsure == (was.was_unsure or was.stage is :unsure)
    :finish(code) if taken.tries.size > was.tries.size => was.due - 10s <= now
      and (was.is_vacant() or was.is_open_to_try(now))
      and taken.tries == was.tries + [Run { id: ping.run, finished: now, code }]
      and taken.has_counted_finish(was.tries.size, now)
    :finish(code) => any i in 0..was.tries.size {
      was.tries[i].id == ping.run
        and was.tries[i].finished is none
        and taken.tries == was.tries.with_item_at(i, Run { ..was.tries[i], finished: now, code })
        and (was.stage is :judged(_) or taken.has_counted_finish(i, now))
    }
  }
}

spec fn shows(run: Run?, ping: Ping, now: Moment) -> Bool {
  match ping.kind {
    :start => run?.started == now
    :finish(code) => run?.finished == now and run?.code == code
  }
}

spec fn is_known(state: State, ping: Ping) -> Bool {
  state.extra_runs.row((ping.job, ping.run)) is not none or any due: Moment {
    state.occurrences.row((ping.job, due)) is some(owner)
      and owner.tries.any(run => run.id == ping.run)
  }
}

spec fn has_finished(state: State, ping: Ping) -> Bool {
  state.extra_runs.row((ping.job, ping.run))?.finished is not none or any due: Moment {
    state.occurrences.row((ping.job, due)) is some(owner)
      and owner.tries.any(run => run.id == ping.run and run.finished is not none)
  }
}

spec fn awaits_start(state: State, key: OccurrenceKey, now: Moment) -> Bool {
  state.occurrences.row(key) is some(open) and open.is_open_to_try(now) and every later: Moment {
    if key.1 < later <= now + 10s { state.occurrences.row((key.0, later)) is none }
  }
}
