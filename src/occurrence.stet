// One time that a job was due, and how it gets its verdict. Other modules can't write its fields.
//
//   opens    due       grace ends             closes          gives up
//     |-------|-----------|---------------------|----------------|
//     |  start is on time |    start is late    |                |
//     |         a finish whose start was lost still counts       |
import server/store
import ./schedule { Timing }

// A job's clock may be a little ahead of ours, so its start may come this much before it's due.
pub const early_allowance = 10s

pub type Verdict =
  | missed      // No run was heard, though we were listening when it should have started.
  | unobserved  // We were down when the ping that would have decided it could have come.

pub type Stage =
  | waiting  // Nothing has been heard, and the grace period isn't over.
  | overdue  // Nothing was heard in the grace period.
  | unsure   // The same, but we were down for some of it.
  | judged(Verdict)

pub table Stage.label(self) -> Str {
  :waiting         => "waiting"
  :overdue         => "overdue"
  :unsure          => "unsure"
  :judged(verdict) => verdict.name
}

// It keeps its own timing, so that changing the job doesn't change what was expected in the past.
pub type Occurrence {
  pub readonly due: Moment,
  pub readonly closes: Moment,  // From then on, a start belongs to the next occurrence.
  pub readonly timing: Timing,
  pub readonly stage: Stage = :waiting,
}
  // **One verdict.** Once it's given, it never changes.
  claim every method {
    if old @stage is :judged(verdict) { @stage == :judged(verdict) }
  }

pub Occurrence is store.Row

// Returns the first moment at which a start can belong to the occurrence that's due then.
pub fn opening_time(due: Moment) -> Moment { due - early_allowance }

pub fn Occurrence.new(due: Moment, next_due: Moment, timing: Timing) -> Occurrence {
  Occurrence { due, closes: opening_time(next_due), timing }
}

pub fn Occurrence.verdict(self) -> Verdict? {
  if @stage is :judged(verdict) { verdict } else { none }
}

fn Occurrence.grace_end(self) -> Moment { min(@due + @timing.grace, @closes) }

// Returns the last moment of this stage if no ping comes, or none if there's a verdict.
pub fn Occurrence.deadline(self) -> Moment? {
  match @stage {
    :waiting => @grace_end()
    :overdue => @closes + @timing.longest_run()
    :unsure => @grace_end() + @timing.longest_run()
    :judged(_) => none
  }
}

// Acts on each deadline that's before `now`. `down_until` is the end of the collector's latest
// downtime. Earlier ones don't matter, provided that this was also called when that one began.
pub fn Occurrence.pass_time(edit self, now: Moment, down_until: Moment) {
  spec was_watched = down_until < old @due - 10s

  // Nothing happens before the deadline, and no deadline is left behind.
  claim if not (old @deadline() is some(deadline) and deadline < now) { self == old self }
  claim if @deadline() is some(deadline) { now <= deadline }

  // **No occurrence waits forever.**
  claim if old @stage is not :judged(_) and now > @closes + @timing.usual * 2 + @timing.grace {
    @stage is :judged(_)
  }

  // **Downtime is never blamed on the job,** and is never an excuse when there was none.
  claim if old @stage is :unsure or (old @stage is :waiting and not was_watched) {
    @stage is :waiting | :unsure | :judged(:unobserved)
  }

  claim if old @stage is :overdue or (old @stage is :waiting and was_watched) {
    @stage is :waiting | :overdue | :judged(:missed)
  }

  if @stage is :waiting and @is_past_deadline(now) {
    @stage = if down_until >= opening_time(@due) { :unsure } else { :overdue }
  }

  if not @is_past_deadline(now) { return }
  match @stage {
    :overdue => @stage = :judged(:missed)
    :unsure => @stage = :judged(:unobserved)
    :waiting | :judged(_) => {}
  }
}

fn Occurrence.is_past_deadline(self, now: Moment) -> Bool {
  @deadline() is some(deadline) and deadline < now
}
