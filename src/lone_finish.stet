// Chooses the occurrence for a lone finish, which is one whose start wasn't heard. The rule is:
//
// 1. An occurrence can take it if its opening time has come and it's vacant, with no try or
//    verdict, or if it's open to a retry.
// 2. Of those, the one that was expected to finish nearest to now gets it.
// 3. But if none can take it, or a skipped occurrence was expected to finish nearer, it's extra.
//
// In a tie, the earlier expected finish is nearer, and then the earlier due time. The one exception
// is that of two vacancies with the same expected finish, the later is nearer from that moment on.
import ./names { JobName }
import ./occurrence { Occurrence }
import ./state { State }

// Returns the occurrence that gets a lone finish, or none if the run is extra.
pub fn owner(state: State, name: JobName, now: Moment) -> Occurrence? {
  claim if result is some(chosen) { chosen.can_take_lone_finish(now) }
  claim if state.is_valid() and result is some(chosen) {
    state.occurrences.row((name, chosen.due)) == chosen
  }

  nearest = try nearest_taker(shortlist(state, name, now), now)
  if has_nearer_skipped(state, name, nearest, now) { none } else { nearest }
}

// Returns the three occurrences at most that are worth comparing, so that the history isn't read:
// the nearest vacancy on each side of now, and the latest, which alone may be open to a retry.
fn shortlist(state: State, name: JobName, now: Moment) -> List<Occurrence> {
  claim if state.is_valid() {
    every found in result { state.occurrences.row((name, found.due)) == found }
  }

  var candidates = nearest_vacancies(state, name, now)

  // One that's open to a retry can't be in the index of vacancies. It stops being so when it
  // closes, with no change to its row, and would then hide the vacancies behind it.
  if state.latest_opened_by(name, now) is some(latest) { candidates.push(latest) }
  candidates
}

// Returns the vacant occurrences that were expected to finish just before and just after `now`.
// The index orders equal times by due time, which is where the exception for ties comes from.
fn nearest_vacancies(state: State, name: JobName, now: Moment) -> List<Occurrence> {
  claim if state.is_valid() {
    every found in result { state.occurrences.row((name, found.due)) == found }
  }

  earlier = state.occurrences.all_by(it => it.vacant).under(name).through((name, now))
  later = state.occurrences.all_by(it => it.vacant).under(name).after((name, now))
  rows = earlier.reversed().limit(1).to_list() + later.limit(1).to_list()
  if rows.any(((key, _)) => key.0 != name) { panic("they were found by their job") }
  rows.map(((_, found)) => found)
}

// Returns the nearest of the candidates that can take the finish.
fn nearest_taker(candidates: [Occurrence], now: Moment) -> Occurrence? {
  // The finish isn't wasted if any of them could use it, and it's only a retry of one that's open.
  claim (result is not none) == candidates.any(it => it.can_take_lone_finish(now))
  claim if result is some(chosen) {
    candidates.has(chosen)
      and (chosen.tries.is_empty() or chosen.is_open_to_try(now))
      and chosen.due - 10s <= now
  }

  // No other was expected to finish nearer to this time.
  claim if result is some(chosen) {
    every other in candidates {
      if other.can_take_lone_finish(now) {
        (chosen.due + chosen.timing.usual - now).abs()
          <= (other.due + other.timing.usual - now).abs()
      }
    }
  }

  candidates.filter(it => it.can_take_lone_finish(now)).min_by(it => rank(it, now))
}

// Returns whether a run that finished now more likely belongs to a skipped occurrence than to
// `taker`. Only a tie can take this past the first row.
fn has_nearer_skipped(state: State, name: JobName, taker: Occurrence, now: Moment) -> Bool {
  gap = (taker.expected_finish() - now).abs()
  state.occurrences
    .all_by(it => it.skipped)
    .from((name, now - gap))
    .through((name, now + gap))
    .any(row => rank(row.value(), now) < rank(taker, now))
}

// Orders occurrences by how near to `now` they were expected to finish. A tie goes to the earlier.
fn rank(occurrence: Occurrence, now: Moment) -> (Duration, Moment, Moment) {
  expected = occurrence.expected_finish()
  ((expected - now).abs(), expected, occurrence.due)
}
