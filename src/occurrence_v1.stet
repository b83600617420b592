// Reads the occurrences that were saved when each could only have one run.
part of occurrence

type OccurrenceV1 {
  due: Moment,
  closes: Moment,
  timing: Timing,
  stage: Stage = :waiting,
  run: Run? = none,
  earlier_downtimes: Int = 0,
  was_unsure: Bool = false,
}
  claim match @stage {
    :waiting | :overdue | :unsure | :judged(:missed) => @run is none
    :running => @run is some(run) and run.started is not none and run.finished is none
    :judged(:abandoned) => @run?.started is not none
    :judged(:on_time) => @run?.started is not none and @run?.finished is not none
    :judged(:late | :ran | :overlapping) => @run?.finished is not none
    :judged(:unobserved) => @run is none or @run?.started is not none
    :retrying | :judged(:failed | :recovered | :skipped) => false
  }

  claim @run?.code is none

  claim if @was_unsure {
    @stage is :running | :judged(:ran | :overlapping | :abandoned | :unobserved)
  }

pub OccurrenceV1 is store.Row

pub Occurrence is store.Row {
  version = 2

  fn upgrade(take old: OccurrenceV1) -> Occurrence {
    Occurrence {
      due: old.due,
      closes: old.closes,
      timing: old.timing,
      stage: old.stage,
      tries: if old.run is some(run) { [run] } else { [] },
      winner: if old.stage is :judged(:on_time | :late | :ran | :overlapping) { 0 } else { none },
      earlier_downtimes: old.earlier_downtimes,
      was_unsure: old.was_unsure,
    }
  }
}
