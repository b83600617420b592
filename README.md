# Scheduled Job Witness

Nightly jobs tend to fail by quietly never running, and this server notices when one does. You
register each job's schedule over TCP, and the job sends a UDP *ping* when it starts and when it
finishes. The server, or *collector*, gives one verdict to each time that the job was due, which is
called an *occurrence*. Your alerts then ask it whether any job is in trouble.

## Running it
Build the server and start it. It keeps its history in the folder `data`.

    stet build
    tmp/main --listen 127.0.0.1:7000 --pings 127.0.0.1:7001 --data data

Then paste this into bash in another terminal. It takes up to two and a half minutes, in which a job
runs once and then fails to run.

    # This sends a command, and prints the reply.
    ask() (
      exec 3<> /dev/tcp/127.0.0.1/7000
      echo "$1" >&3
      read -r reply <&3 && echo "$reply"
      if [[ $reply =~ ^OK\ ([0-9]+) ]]; then head -n "${BASH_REMATCH[1]}" <&3; fi
    )

    # The job is due each minute, may start 5 seconds late, and usually takes 10.
    ask 'REGISTER demo 5s 10s UTC * * * * *'
    sleep $((60 - $(date +%s) % 60))

    # It pings around its work, with an id that it has never used before, and sends its exit code.
    run=$(date +%s)-$$
    echo "START demo $run" > /dev/udp/127.0.0.1/7001
    sleep 1 && code=0 || code=$?  # This is the work, which may fail even under set -e.
    echo "FINISH demo $run $code" > /dev/udp/127.0.0.1/7001

    # The next minute, it doesn't run.
    sleep 70
    ask 'HISTORY demo'
    ask 'JOBS'

It prints this, with your own times and run id:

    OK next=2027-01-07T09:50:00Z
    OK 2 as_of=2027-01-07T09:51:11Z
    2027-01-07T09:51:00Z overdue
    2027-01-07T09:50:00Z on_time run=1799315400-22509 start=2027-01-07T09:50:00Z finish=2027-01-07T09:50:01Z exit=0
    OK 1 as_of=2027-01-07T09:51:11Z
    demo next=2027-01-07T09:52:00Z latest=overdue verdict=on_time trouble=overdue@2027-01-07T09:51:00Z grace=5s usual=10s zone=UTC schedule=* * * * *

A real job is registered in the same way. `REGISTER backup 10m 30m Europe/Berlin 30 2 * * *` is for
one that's due at 02:30 in Berlin, may start 10 minutes late, and usually takes 30.

There's no sign-in, so keep both addresses on a network that you trust. They're separate so that the
one for commands can be kept private.

## Verdicts
An occurrence *opens* 10 seconds before it's due, in case the job's clock is ahead, and *closes*
when the next one opens. A job's *longest run* is twice its usual length plus its grace period.

| Verdict | Meaning |
|-|-|
| `on_time` | It started by the end of its grace period, and succeeded. |
| `late` | It started after that, but before the occurrence closed, and succeeded. The collector was up throughout the grace period. |
| `overlapping` | It succeeded, and another run of the job started or finished while it was going. This outranks `on_time`, `late`, `ran` and `recovered`. |
| `ran` | It succeeded, but we can't know if it started in time. Its start wasn't heard, or only after a grace period in which the collector was down. |
| `recovered` | It had several tries, and one succeeded. |
| `failed` | A try reported a failure, and none succeeded, whatever the overlap, lateness or downtime. |
| `abandoned` | It started, and no try finished within its longest run, which counts from when its start was heard, or in the wait for a retry. |
| `missed` | No run was heard by one longest run after the occurrence closed. |
| `unobserved` | It would be missed, but the collector was down between its opening and the end of its grace period. Or it would be abandoned, but the collector was down after its first try's start was heard. |
| `skipped` | SKIP called it off before it had a try or another verdict. |

Other downtime is no excuse. NOTES.md says what counts as down, including short pauses.

A verdict is final, so it waits for a finish or for the last deadline. Until then the occurrence is
`waiting`, `running`, `retrying`, `overdue` (its grace period passed in silence) or `unsure` (the
same, but the collector was down for some of it). So a silent job is `overdue` at once, and only
`missed` after it's next due.

**Alert on the field `trouble` in JOBS.** It names the job's newest occurrence, by due time, that
reads `overdue`, `missed`, `abandoned` or `failed`, as in `trouble=missed@2027-03-04T01:30:00Z`, or
is `-` if there's none. An `unobserved` one counts too, as `trouble=unobserved@TIME`, once any of
its tries has reported a failure. Neither good runs nor registering the job again clear the field,
so alert when it names a time that you haven't dealt with. If an `overdue` occurrence gets a run or
is skipped, the field goes back to the trouble before it. JOBS leaves out a retired job, and so its
trouble too.

**Alert too when JOBS is refused, or doesn't answer,** since nobody may be watching your jobs. It
gets `ERR stale` whenever its `as_of` would be more than 60 seconds behind the collector's clock, as
when the collector can't save, or is catching up after downtime. The connection stays open, and JOBS
answers again once the collector has caught up. HISTORY, TRIES and EXTRAS answer throughout.

A start goes to the occurrence that's open, if that has no verdict and a try left. A finish goes to
the run with its id. If there's none, it's a *lone* finish. That goes to an occurrence that could
take a start, or that has no run or verdict yet, choosing the one whose due time plus usual length
is nearest, or the earlier in a tie. The job's `skipped` occurrences count in that choice too, and
if one of them is nearest, the finish goes to none. Any other run is *extra*, and satisfies nothing.

### Retries
Each run that an occurrence takes is a *try*. It gets one, unless RETRIES allows more, and it takes
a retry even while an earlier try is going, since that may have died.

It's `running` while any unfinished try is within its own longest run. Otherwise, if it's open and
has a try left, it's `retrying`. That ends when it closes, or one wait after a try last finished or
ran out of time, whichever is sooner.

The first success gives the verdict at once. With none, the verdict comes once the occurrence is
neither `running` nor `retrying`. Any try's finish counts until then, and is only shown after.

### Planned work
To stop a job on purpose without being alerted, call off its occurrences for a period:

    SKIP backup 2027-03-06T00:00:00Z 2027-03-08T00:00:00Z

Each that's due at or after the first time, and before the second, is `skipped`: at once if it has
opened, and otherwise as it opens, even if the collector was down. It isn't trouble, and takes no
run, so a start that comes while it's open is extra, as is a finish without a start that's nearest
to it. After the period, the job is watched again.

The period may begin in the past. But an occurrence that has a try goes on as usual, and **one
that's already `missed` or `unobserved` stays so,** since a verdict is final.

A job's SKIPs take effect one after another, in the order in which they began, even if a client
hangs up. So one that comes while another is going waits for it, and is answered after it.

## The protocol
A ping is one datagram, `START job run` or `FINISH job run [code]`. The exit code is from 0 to 255,
in digits. No code, or 0, is a success, and any other is a failure. Once the ping is on disk, the
answer is `OK`, `OK again` if it was nothing new, `ERR job`, `ERR code` or `ERR full`. It's safe to
send a ping again if no answer comes, and a run's first finish stands. Job names and run ids have 1
to 64 letters, digits and `-_.:`.

A command is one line over TCP:

| Command | Reply |
|-|-|
| `REGISTER job grace usual zone schedule` | `OK next=TIME`. It adds the job or replaces its terms. The lengths are from `1s` to `366d`, the zone is an IANA name, and the schedule is cron's five fields or a word such as `@daily`. |
| `RETIRE job` | `OK`. The job stops falling due, and keeps its history. |
| `RETRIES job count wait` | `OK`. Each occurrence that opens afterwards may have `count` more tries after its first, from 0 (the default) to 10. The wait is a length. Registering the job again keeps both. |
| `SKIP job from until` | `OK`, or `ERR time` if a time is malformed or `until` is before `from`. It replaces the job's one period to skip, so two equal times cancel that. Registering the job again keeps it. |
| `JOBS [after]` | Up to 1,000 jobs by name, each with when it's `next` due, its `latest` occurrence's stage, its last `verdict`, its newest `trouble` and its terms. Those include a field such as `retries=2/15m0s` while the count is above 0, and `skip=from/until` unless that period is empty or over. A skipped time is still `next`. |
| `HISTORY job [count [before]]` | Its occurrences, newest first: 20, or up to 1,000. For more, pass the oldest time that you got. |
| `EXTRAS job [count]` | Its latest extra runs. |
| `TRIES job due` | That occurrence's tries, oldest first, or `ERR time` if the job has none that's due then. |

A listing begins with its number of lines, and the time that it's true of. Times are in UTC. A run
has `exit=` if it sent a code. A HISTORY line shows the try whose success gave the verdict, or else
the newest, and ends in `tries=` if there's more than one.

    OK 4 as_of=2027-03-05T09:00:00Z
    2027-03-05T01:30:00Z overdue
    2027-03-04T01:30:00Z failed run=d start=2027-03-04T01:40:00Z finish=2027-03-04T01:41:00Z exit=1 tries=2
    2027-03-03T01:30:00Z ran run=b start=- finish=2027-03-03T02:01:12Z
    2027-03-02T01:30:00Z on_time run=a start=2027-03-02T01:30:01Z finish=2027-03-02T01:58:40Z exit=0

A refusal is `ERR` and a word from src/rejection.stet. After `ERR storage`, a write may or may not
have happened, and it's safe to repeat.

## Limits
- **A job's clock that's over 10 seconds ahead.** Each run starts before its occurrence opens, so it
  counts as a `late` run of the one before.
- **The collector's clock jumping ahead and back.** The verdicts for the time that it skipped are
  final, so no job is watched until the clock catches up, and the real runs in that time are extra.
  After a very large jump, restore a backup or use new job names.
- **The collector's clock being set back while it's down.** If it then can't save, JOBS may give
  what it knew before, for up to a minute after it starts.
- **A freeze of the whole machine.** If only the collector is paused, its pings keep their true
  times. But a frozen virtual machine may be handed old pings as it wakes, and they count as new. So
  an old run can satisfy the occurrence that's open, and a freeze of 2 seconds or less can push a
  ping past its deadline.
- **A spare run's lone finish.** A second run whose start was lost looks just like a very late run,
  so it goes to the previous occurrence if that has no run or verdict yet. If Monday's run never
  happened, and Tuesday's is tried again with its start lost, Monday reads `overlapping`, and is no
  longer trouble. If Tuesday is skipped, the run is extra, unless Monday's expected finish is as
  near or nearer. A lone finish also takes an occurrence that has only just opened, and the real run
  is then extra.
- **A quick run whose start was lost.** Its finish goes to the previous occurrence if that has no
  run or verdict yet, and was expected to finish as near or nearer. That happens when the run ends
  sooner than its own expected finish by half the time between runs, or more. So it takes a usual
  length of at least half that time, or up to 10 seconds less if the job's clock is ahead. Say that
  a job is due each minute, usually takes `40s`, and didn't run at 08:15. A lone finish at 08:16:05
  makes 08:15 `ran`, and leaves 08:16 to go `overdue`. If 08:15 was skipped, such a run is extra,
  and 08:16 still goes `overdue`.
- **Any new run can be a retry.** While an occurrence can take one, a run by hand counts as its
  next try. So can the next occurrence's run if it starts early, or the last one's if its start was
  lost. If that run succeeds, the occurrence is `recovered`, even if its own run fails.
- **An extra run's failure isn't trouble.** Only EXTRAS shows it. That includes a run that's first
  heard after its occurrence became `unobserved`.
- **A burst of pings can hide a miss.** If the system drops a datagram, that's downtime for every
  job, since it could have been anyone's ping. So a job that's silent just then is `unsure` and then
  `unobserved`, and raises no alert. That was seen with 3,000 starts in 15 ms, and not with 1,000 in
  4 ms. If so many jobs share a due time, it can happen every night.
- **A newer trouble hides an older one that comes later.** An occurrence that goes bad after a newer
  one never shows in `trouble` while the newer one does. Say that the run for 08:15 hangs, and the
  one for 08:16 fails at once. When 08:15 then becomes `abandoned`, only HISTORY shows it.

## What's proved, and what's tested
`stet prove --thorough` checks the proofs, and `stet test --thorough --scripts` runs the tests.

### Proved
These hold for every input, in the calls that don't panic. The proofs start from an empty store, and
take its tables, the clock and the system's time stamps at their word. Those in
src/occurrence.stet are about one occurrence, given the time and the recorded outages.

**Each due time has one occurrence, whose verdict is final** (src/state.stet, src/timeline.stet,
src/jobs.stet).
- No occurrence is removed, no verdict changes, and no try leaves its occurrence.
- Each time that a job's schedule gives opens exactly one occurrence, and no other time opens one.
  Changing or retiring the job loses none that has passed.
- An occurrence only closes early because its job's next one opens.

**A good verdict takes a success** (src/occurrence.stet, src/matching.stet).
- An occurrence is only `on_time`, `late`, `ran`, `overlapping` or `recovered` if one of its own
  tries succeeded. It never has more tries than it was allowed.
- After a failure that comes before the verdict, it can only end as `failed`, unless another try
  succeeds. A failure that no try made good counts as trouble once there's a verdict.
- A ping changes one occurrence at most, which is its own job's. A run that has been filed as extra
  never satisfies one.

**Silence is only blamed after a deadline, and not for an outage** (src/occurrence.stet,
src/timeline.stet).
- An occurrence that has a try is never `missed`.
- It isn't `overdue` before its grace period ends, or `missed` until one longest run after it
  closes. Each try gets its whole longest run, and each retry its whole wait, unless the occurrence
  closes during that wait.
- It doesn't become `overdue`, `missed` or `abandoned` if a recorded outage excuses it, as rule 4 in
  NOTES.md says. Nothing else makes it `unobserved`.
- One that has been `unsure` is never called `late` for a start that's heard afterwards.

**Matching throws no ping away** (src/matching.stet). This is about a well-formed ping that the
collector has come to save.
- It's kept in an occurrence or as an extra run, unless it's a repeat, its job is unknown, or its
  job's count of extra runs is full.
- A new run's start goes to the job's newest occurrence, if that's open and can take a try.
- A success that reaches an occurrence with no verdict gives it a good one at once.

**SKIP calls off only what you asked** (src/state.stet, src/skipping.stet, src/timeline.stet).
- An occurrence only becomes `skipped` if it has no try, and is due in its own job's period.
- One that opens later is skipped exactly if it's due in that period, so the job is watched again
  afterwards. No ping, REGISTER, RETIRE, RETRIES or later batch of a SKIP changes the period.

**JOBS keeps up with the clock, or is refused** (src/talk.stet). It only gives a listing if what's
saved is at most 60 seconds behind the clock.

`stet prove --list-claims` lists the finer points too, such as which verdict a success gives.

### Checked as it runs
No run is a try of two occurrences, since a unique index on disk refuses any such save. The program
also panics if an index gives it another job's occurrence, if a schedule's next time isn't later
than its last, or if a SKIP's period is replaced between its batches.

### Only tested
Tests check these promises, but no proof does.
- **A finish reaches the right occurrence,** whether or not its start was heard, and runs that
  overlap are spotted.
- **Every occurrence gets its verdict, and `trouble` names the right one.** Both are found by an
  index on disk, which a proof can't see into.
- Each occurrence is judged by the right time and outages.
- A schedule gives the right times, including when the clocks change.
- A restart, a failed save, a full queue or a dropped datagram is recorded as downtime, and pausing
  the collector doesn't change a ping's time.
- A SKIP's batches cover its whole period, and a job's SKIPs take turns in order.
- JOBS answers when it's fresh, is sent at once, and isn't fooled by a clock that's set back.
- What's acknowledged survives a crash, a power loss or a bad disk, and data that older versions
  saved still opens.
- Commands and pings are read, and replies are written, as this page says.

src/model.tests compares each occurrence's stage with a slow model. The tests in src/scenes/ run the
whole server on a simulated network, disk and clock, and the scripts in test/ run the real one. The
two in slow/ are run by hand: one has 100,000 jobs ping at once, and one gives 1,000 jobs 11 tries.
