// SKIP, which calls off a job's occurrences for a period. The period may cover more of the history
// than the store should save in one change, so a SKIP works through it in batches, oldest first.
// An occurrence that hasn't opened yet is skipped as it opens, in timeline.stet.
import ./jobs
import ./names { JobName }
import ./rejection { Rejection }
import ./schedule { Period }
import ./state { OccurrenceKey, State }

// Replaces the job's period to skip, and does the first batch, of up to `limit` occurrences.
// Returns the due time at which the next batch begins, or none if that was the last.
pub fn begin(edit state: State, name: JobName, period: Period, now: Moment, limit: Size) -> Moment?
    fails Rejection {
  claim succeeds == jobs.can_change(old state, name, now)
  claim if succeeds and old state.is_valid() {
    state.is_valid() and has_skipped_batch(state, old state, name, period, period.from, result)
  }

  claim if fails { identical(state, old state) }

  jobs.check_can_change(state, name, now)
  state.update_job(name, job => { job.skip = period })
  skip_batch(edit state, name, period, period.from, limit)
}

// Does the batch of the job's latest SKIP that begins at `from`. Returns where the next one begins,
// or none if that was the last.
pub fn skip_batch(
  edit state: State,
  name: JobName,
  period: Period,
  from: Moment,
  limit: Size,
) -> Moment? {
  require period.from <= from

  // **No batch changes a period,** as only `begin` does. So a SKIP that was replaced can't come
  // back.
  claim state.has_same_plans(old state)
  claim if old state.is_valid() {
    state.is_valid() and has_skipped_batch(state, old state, name, period, from, result)
  }

  claim if limit > 0 and result is some(rest) { from < rest }

  if state.jobs.get(name)?.skip != period { panic("a job's SKIPs run one at a time") }
  opened = state.occurrences.all().under(name).from((name, from)).before((name, period.until))
  keys = opened.limit(limit + 1).keys()
  prove every key in keys { key.0 == name and from <= key.1 < period.until }
  prove every i in 0..keys.size {
    every j in 0..i { keys[j].1 < keys[i].1 }
  }

  rest = keys.get(limit)?.1
  prove every key: OccurrenceKey {
    keys.first_items(limit).has(key)
      == (state.occurrences.row(key) is not none
        and key.0 == name
        and from <= key.1 < (rest else period.until))
  }

  skip_vacancies(edit state, keys.first_items(limit))
  rest
}

fn skip_vacancies(edit state: State, keys: [OccurrenceKey]) {
  claim state.has_same_plans(old state)
  claim if old state.is_valid() {
    state.is_valid()
      and every key: OccurrenceKey { has_skipped_if(state, old state, key, keys.has(key)) }
  }

  for done, key in keys {
    invariant if old state.is_valid() {
      state.is_valid() and every other: OccurrenceKey {
        has_skipped_if(state, old state, other, keys[..done].has(other))
      }
    }

    var occurrence = state.occurrences.get(key) else panic("an occurrence is never removed")

    // A verdict is final, so one that's already missed or unobserved stays so.
    if not occurrence.is_vacant() { continue }
    occurrence.skip()
    state.save_occurrence(key.0, occurrence)
  }
}

// ## Terms for the claims

// Whether the job has this period, and each of its occurrences that had no try or verdict is
// skipped, if it's due from `from` until `rest` or the period's end. No other has changed.
spec fn has_skipped_batch(
  state: State,
  earlier: State,
  name: JobName,
  period: Period,
  from: Moment,
  rest: Moment?,
) -> Bool {
  state.jobs.row(name)?.skip == period
    and (every other: JobName {
      other == name or state.jobs.row(other)?.skip == earlier.jobs.row(other)?.skip
    })
    and (every job: JobName {
      state.jobs.row(job)?.next_due == earlier.jobs.row(job)?.next_due
    })
    and (if rest is some(end) { end < period.until })
    and every key: OccurrenceKey {
      has_skipped_if(
        state,
        earlier,
        key,
        key.0 == name and from <= key.1 < (rest else period.until),
      )
    }
}

spec fn has_skipped_if(state: State, earlier: State, key: OccurrenceKey, is_covered: Bool) -> Bool {
  if is_covered
      and earlier.occurrences.row(key) is some(was)
      and was.tries.is_empty()
      and was.stage is not :judged(_) {
    state.occurrences.row(key) is some(now) and now.is_skipped() and now.continues(was)
  } else {
    state.occurrences.row(key) == earlier.occurrences.row(key)
  }
}
