# Notes

## What must always hold
1. Every time that my job is due gets exactly one verdict, and that verdict never changes, even if
   the SKIP that gave it is replaced or canceled.
2. No run is a try of two occurrences, however its pings are lost, repeated or reordered.
3. If my job's finish was matched to an occurrence, that occurrence isn't called missed.
4. My job is never called missed if the collector was down at any time from its occurrence's opening
   to the end of its grace period, or abandoned if it was down at any time from when the first try's
   start was heard to the verdict. No other downtime is an excuse. So a job that's silent through a
   watched grace period is missed, even if it then runs late wholly inside an outage, or its start
   was lost and its finish falls in one. Otherwise any restart in the day would hide a nightly miss.
5. A job that didn't run is never made to look as if it had. The limits in README.md are the cases
   in which another run of that job can still be taken for the one that was due.
6. A registration or a ping that was acknowledged survives a crash.
7. An occurrence is trouble if it reads `overdue`, `missed`, `abandoned` or `failed`, or is
   `unobserved` with a try that reported a failure. So a failure that no try made good, however late
   it came, is trouble once there's a verdict. JOBS names the job's newest trouble, and only says
   `trouble=-` if there's none. It doesn't read through the history to find out.
8. My job is never called `late` for a start that was heard after downtime in its grace period.
9. An occurrence closes early only because its job's next one opens, and never before that opening.
10. If a try reports a failure before the verdict, and none succeeds before it, the occurrence ends
    as `failed`.
11. An occurrence is only `on_time`, `late`, `ran`, `overlapping` or `recovered` if one of its own
    tries succeeded.
12. An occurrence never has more tries than it was allowed when it opened.
13. An occurrence is only `skipped` if it has no try, and a SKIP for its own job covered its due
    time.
14. Once a SKIP's period is over, the job is watched again without my doing anything.
15. JOBS never tells me `trouble=-` from what the collector knew over a minute ago. A fraction of a
    second counts, though `as_of` doesn't show it, and a new collector is stale until its first
    heartbeat is saved. If the clock is set back, JOBS still gets `ERR stale` once 60 real seconds
    have passed since the newest heartbeat or ping that's saved, or since the collector started if
    none is.
16. Once a SKIP gets `OK`, no SKIP that began before it changes the job's period. A SKIP begins when
    its line is read, which is after the commands before it on its connection. It waits for the
    job's earlier SKIP, whose period skips any occurrence that opens meanwhile. It doesn't wait for
    pings that aren't saved yet, so a start that's still unanswered is extra. It works through the
    occurrences that have opened in batches of 200, oldest first, and answers after the last. So
    after `ERR storage` or no answer, it may be partly done, and is safe to repeat.

## Other rules
### Time and downtime
- Downtime is any time in which a ping could have been lost here: a restart, however short; a failed
  save; a datagram that the system or our queue had no room for; and a gap of over 10 seconds with
  no heartbeat or datagram, as in a pause or a clock step. After a crash it counts from the last
  heartbeat that was saved, which is once a second.
- A gap of 2 to 10 seconds can only have held pings up. So it counts as downtime just for a deadline
  that falls during it, or in the 2 seconds after: the end of a grace period, or the deadline that
  brings the verdict on an occurrence's tries.
- A ping's time is when it reached the collector's machine, however long it then waited to be read.
  It's never later than the clock at which it's read.
- A time that the clocks skip is due at the jump, and one that they repeat is due once, unless the
  schedule's minute or hour begins with `*`. Time zone rules are built into the program.

### Occurrences
- An occurrence is opened by the next heartbeat or ping that's saved. So a change to its job still
  applies to it until then, which is usually up to a second after its opening time. It's still the
  job's `next` until it's due.
- An occurrence keeps the terms and retries that it opened with, even if the job is changed or
  retired. It then closes when the old schedule's next one would have opened, or when the new
  schedule's first one does, if that's sooner.
- A grace period ends early if its occurrence closes first.
- An `unsure` occurrence takes a lone finish, or a start if it's still open, for one longest run
  after its grace period. After that it's `unobserved`, and takes neither.

### Runs
- A job's run ids are remembered forever, so a run that reuses one isn't counted, and a start that
  arrives after its own finish is ignored.
- A success without a start is `overlapping` if another run was heard after its occurrence closed.
  Otherwise, as the only try, it's `late` if even the longest run would have begun after the grace
  period, and `ran` if not.
- A run that falls wholly inside another isn't `overlapping`, since the other may have died. So a
  run that hangs past its longest run is `abandoned`, and the one inside it is `on_time`.
- Only occurrences that have opened count for a lone finish, even in a period to skip. If a change
  to the usual length gives two the very same expected finish, the one that was due first is taken
  to be nearer. But if both have no run or verdict, the second is nearer from that moment on.
- Tries are in the order in which they were first heard, so the newest needn't finish last.
- A try that runs out of time, and then reports a failure before the verdict, begins a new wait.
- A job may have 1,000 extra runs before it's next due. More get `ERR full`.

### Commands and pings
- There may be 100,000 jobs, counting retired ones. History is never removed.
- While a job's occurrences from a downtime are still being filled in, changing it gets `ERR busy`.
- A retired job keeps its retries and its period to skip, and RETRIES and SKIP can change them.
- A fraction of a second counts in a SKIP's times, though JOBS doesn't show it. The period is over
  once a listing's `as_of` has reached its `until`. A bad time gets `ERR time` even if the job's
  name is bad or unknown.
- An exit code may have leading zeros. A bad one gets `ERR code` even if the job is unknown or the
  finish is a repeat.
- A datagram that isn't a ping gets no answer. That includes a start with a fourth word, and a
  finish with a fifth.
- A line that isn't a command, a line of over 1,024 bytes, or a minute of silence closes the
  connection.
