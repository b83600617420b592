# Notes

## Open questions
- **When is a run too late to count?** SPEC.md doesn't say, and a verdict can't be taken back. A run
  counts as `late` until the job is next due, so `missed` is only final after that. In between, the
  occurrence reads `overdue`, from the moment its grace period ends.
- **When is a run abandoned?** We chose twice its usual length, plus the grace period.
- **Should downtime after the grace period be an excuse?** We chose no (rule 4). So a punctual run
  is `missed` if the network loses its start and its finish falls in a restart.
- **May a spare run's lone finish go to the previous occurrence?** It does, if that has no verdict
  yet, since it looks just like a very late run. So if Monday's run never happened, and Tuesday's is
  tried again with its start lost, Monday reads `overlapping`. A lone finish also takes an occurrence
  that has only just opened, and the real run is then extra. The alternative is to take a lone finish
  only near the time that it's expected.
- **What if a job's clock is over 10 seconds ahead?** Each run then counts as a `late` run of the
  occurrence before. The alternative is an allowance for each job.
- **Is a run overlapping if it falls wholly inside another?** We chose no, since the other may have
  died. So a run that hangs past its longest run is `abandoned`, the one inside it is `on_time`, and
  neither reads `overlapping`.
- **What if the machine's clock jumps ahead and is put back?** Verdicts are final, so no job is
  watched until the clock catches up. The alternative is to wait for an operator after a large jump.
- **What if the whole machine freezes?** If only the collector is paused, its pings keep their true
  times. But a frozen virtual machine may be handed old pings as it wakes, and they then count as
  new. So an old run can satisfy the occurrence that's open, and a freeze of 2 seconds or less can
  push a ping past its deadline. The alternative is to throw away what arrives just after a gap.
- **Who may register, read and ping?** SPEC.md names no sign-in, so there's none. Commands and pings
  have separate addresses, so that the first can be kept private.

## What must always hold
1. Every time that my job is due gets exactly one verdict, and that verdict never changes.
2. One run never satisfies two occurrences, however its pings are lost, repeated or reordered.
3. If my job's finish was matched to an occurrence, that occurrence isn't called missed.
4. My job is never called missed if the collector was down at any time from its occurrence's opening
   to the end of its grace period, or abandoned if it was down at any time from when the run's start
   was heard to the end of its longest run. No other downtime is an excuse. So a job that's silent
   through a watched grace period is missed, even if it then runs late wholly inside an outage.
   Otherwise any restart in the day would hide a nightly miss.
5. A job that didn't run is never made to look as if it had. The open questions have the cases in
   which another run of that job can still be taken for the one that was due.
6. A registration or a ping that was acknowledged survives a crash.
7. JOBS says `trouble=-` only if nothing in that job's history reads `overdue`, `missed` or
   `abandoned`. Otherwise it names the newest one that does. It doesn't read through the history to
   find out.
8. My job is never called `late` for a start that was heard after downtime in its grace period.
9. An occurrence closes early only because its job's next one opens, and never before that opening.

## Other rules
- Downtime is any time in which a ping could have been lost here: a restart, however short; a failed
  save; a datagram that the system or our queue had no room for; and a gap of over 10 seconds with no
  heartbeat or datagram, as in a pause or a clock step. After a crash it counts from the last
  heartbeat that was saved, which is once a second.
- A gap of 2 to 10 seconds can only have held pings up. So it counts as downtime just for a grace
  period or a longest run that ends during it, or in the 2 seconds after.
- A ping's time is when it reached the collector's machine, however long it then waited to be read.
  It's never later than the clock at which it's read.
- A grace period ends early if its occurrence closes first.
- A finish without a start is `overlapping` if another run was heard after its occurrence closed.
  Otherwise it's `late` if even the longest run would have begun after the grace period, and `ran`
  if not.
- A finish proves that the job ran, even if it was due during downtime. So an `unsure` occurrence
  takes a lone finish, or a start if it's still open, for one longest run after its grace period.
  After that it's `unobserved`, and takes neither.
- A finish that comes after its run has a verdict is shown in the history, and the verdict stands.
- A start that arrives after its own finish is ignored.
- A job's run ids are remembered forever, so a run that reuses one isn't counted.
- A second try at an occurrence that already has a run is an extra run.
- A job may have 1,000 extra runs before it's next due. More get `ERR full`.
- An occurrence keeps the terms that it opened with, even if the job is changed or retired. It then
  closes when the old schedule's next one would have opened, or when the new schedule's first one
  does, if that's sooner.
- An occurrence that has opened is still the job's `next`, until it's due.
- If a finish without a start is as near to two expected finishes, the earlier one gets it.
- While a job's occurrences from a downtime are still being filled in, changing it gets `ERR busy`.
- A time that the clocks skip is due at the jump, and one that they repeat is due once, unless the
  schedule's minute or hour begins with `*`. Time zone rules are built into the program.
- If the machine's clock runs ahead and is then put back, the verdicts for that time stand, and the
  real runs in it are extra. After a very large jump, restore a backup or use new job names.
- There may be 100,000 jobs, counting retired ones, which JOBS leaves out. History is never removed.
- A datagram that isn't a ping gets no answer. A line that isn't a command, a line of over 1,024
  bytes, or a minute of silence closes the connection.
