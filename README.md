# Scheduled Job Witness

A server that notices when a scheduled job didn't run. You register each job's schedule over TCP,
the job sends a UDP ping when it starts and when it finishes, and each time that it was due (an
*occurrence*) gets one verdict.

## Running it

    stet build
    tmp/main --listen 127.0.0.1:7000 --pings 127.0.0.1:7001 --data data

Then, in bash, register a job that's due at 02:30 in Berlin, may start 10 minutes late, and usually
takes 30:

    exec 3<> /dev/tcp/127.0.0.1/7000
    echo 'REGISTER backup 10m 30m Europe/Berlin 30 2 * * *' >&3; head -1 <&3

Have the job ping around its work, with an id that it has never used before, and send its exit code:

    run=$(date +%s)-$$
    echo "START backup $run" > /dev/udp/127.0.0.1/7001
    sleep 1 && code=0 || code=$?  # the job's work, which may fail even under set -e
    echo "FINISH backup $run $code" > /dev/udp/127.0.0.1/7001

And ask how things stand. Unless it's about 02:30, that run is an extra one:

    echo 'JOBS' >&3; head -2 <&3
    echo 'EXTRAS backup' >&3; head -2 <&3

There's no sign-in, so keep both addresses on a network that you trust. They're separate so that the
one for commands can be kept private.

## Verdicts
An occurrence *opens* 10 seconds before it's due, in case the job's clock is ahead, and *closes*
when the next one opens. A job's *longest run* is twice its usual length plus its grace period.

| Verdict | Meaning |
|-|-|
| `on_time` | It started by the end of its grace period, and succeeded. |
| `late` | It started after that, but before the occurrence closed, and succeeded. The collector was up throughout the grace period. |
| `overlapping` | It succeeded, and another run of the job started or finished while it was going. This outranks `on_time`, `late`, `ran` and `recovered`. |
| `ran` | It succeeded, but we can't know if it started in time. Its start wasn't heard, or only after a grace period in which the collector was down. |
| `recovered` | It had several tries, and one succeeded. |
| `failed` | A try reported a failure, and none succeeded, whatever the overlap, lateness or downtime. |
| `abandoned` | It started, and no try finished within its longest run, which counts from when its start was heard, or in the wait for a retry. |
| `missed` | No run was heard by one longest run after the occurrence closed. |
| `unobserved` | It would be missed, but the collector was down between its opening and the end of its grace period. Or it would be abandoned, but the collector was down after its first try's start was heard. |
| `skipped` | SKIP called it off before it had a try or another verdict. |

Other downtime is no excuse. NOTES.md says what counts as down, including short pauses.

A verdict is final, so it waits for a finish or for the last deadline. Until then the occurrence is
`waiting`, `running`, `retrying`, `overdue` (its grace period passed in silence) or `unsure` (the
same, but the collector was down for some of it). So a silent job is `overdue` at once, and only
`missed` after it's next due.

**Alert on the field `trouble` in JOBS.** It names the job's newest occurrence, by due time, that
reads `overdue`, `missed`, `abandoned` or `failed`, as in `trouble=missed@2027-03-04T01:30:00Z`, or
is `-` if there's none. An `unobserved` one counts too, as `trouble=unobserved@TIME`, once any of
its tries has reported a failure. Neither good runs nor registering the job again clear the field,
so alert when it names a time that you haven't dealt with. If an `overdue` occurrence gets a run or
is skipped, the field goes back to the trouble before it. JOBS leaves out a retired job, and so its
trouble too.

**Alert too when JOBS is refused, or doesn't answer,** since nobody may be watching your jobs. It
gets `ERR stale` whenever its `as_of` would be more than 60 seconds behind the collector's clock, as
when the collector can't save, or is catching up after downtime. The connection stays open, and JOBS
answers again once the collector has caught up. HISTORY, TRIES and EXTRAS answer throughout.

A start goes to the occurrence that's open, if that has no verdict and a try left. A finish goes to
the run with its id. If there's none, it goes to an occurrence that could take a start, or that has
no run or verdict yet, choosing the one whose due time plus usual length is nearest, or the earlier
in a tie. The job's `skipped` occurrences count in that choice too, and if one of them is nearest,
the finish goes to none. Any other run is *extra*, and satisfies nothing.

### Retries
Each run that an occurrence takes is a *try*. It gets one, unless RETRIES allows more, and it takes
a retry even while an earlier try is going, since that may have died.

It's `running` while any unfinished try is within its own longest run. Otherwise, if it's open and
has a try left, it's `retrying`. That ends when it closes, or one wait after a try last finished or
ran out of time, whichever is sooner.

The first success gives the verdict at once. With none, the verdict comes once the occurrence is
neither `running` nor `retrying`. Any try's finish counts until then, and is only shown after.

### Planned work
To stop a job on purpose without being alerted, call off its occurrences for a period:

    SKIP backup 2027-03-06T00:00:00Z 2027-03-08T00:00:00Z

Each that's due at or after the first time, and before the second, is `skipped`: at once if it has
opened, and otherwise as it opens, even if the collector was down. It isn't trouble, and takes no
run, so a start that comes while it's open is extra, as is a finish without a start that's nearest
to it. After the period, the job is watched again.

The period may begin in the past. But an occurrence that has a try goes on as usual, and **one
that's already `missed` or `unobserved` stays so,** since a verdict is final.

A job's SKIPs take effect one after another, in the order in which they began, even if a client
hangs up. So one that comes while another is going waits for it, and is answered after it.

## The protocol
A ping is one datagram, `START job run` or `FINISH job run [code]`. The exit code is from 0 to 255,
in digits. No code, or 0, is a success, and any other is a failure. Once the ping is on disk, the
answer is `OK`, `OK again` if it was nothing new, `ERR job`, `ERR code` or `ERR full`. It's safe to
send a ping again if no answer comes, and a run's first finish stands. Job names and run ids have 1
to 64 letters, digits and `-_.:`.

A command is one line over TCP:

| Command | Reply |
|-|-|
| `REGISTER job grace usual zone schedule` | `OK next=TIME`. It adds the job or replaces its terms. The lengths are from `1s` to `366d`, the zone is an IANA name, and the schedule is cron's five fields or a word such as `@daily`. |
| `RETIRE job` | `OK`. The job stops falling due, and keeps its history. |
| `RETRIES job count wait` | `OK`. Each occurrence that opens afterwards may have `count` more tries after its first, from 0 (the default) to 10. The wait is a length. Registering the job again keeps both. |
| `SKIP job from until` | `OK`, or `ERR time` if a time is malformed or `until` is before `from`. It replaces the job's one period to skip, so two equal times cancel that. Registering the job again keeps it. |
| `JOBS [after]` | Up to 1,000 jobs by name, each with when it's `next` due, its `latest` occurrence's stage, its last `verdict`, its newest `trouble` and its terms. Those include a field such as `retries=2/15m0s` while the count is above 0, and `skip=from/until` unless that period is empty or over. A skipped time is still `next`. |
| `HISTORY job [count [before]]` | Its occurrences, newest first: 20, or up to 1,000. For more, pass the oldest time that you got. |
| `EXTRAS job [count]` | Its latest extra runs. |
| `TRIES job due` | That occurrence's tries, oldest first, or `ERR time` if the job has none that's due then. |

A listing begins with its number of lines, and the time that it's true of. Times are in UTC. A run
has `exit=` if it sent a code. A HISTORY line shows the try whose success gave the verdict, or else
the newest, and ends in `tries=` if there's more than one.

    OK 4 as_of=2027-03-05T09:00:00Z
    2027-03-05T01:30:00Z overdue
    2027-03-04T01:30:00Z failed run=d start=2027-03-04T01:40:00Z finish=2027-03-04T01:41:00Z exit=1 tries=2
    2027-03-03T01:30:00Z ran run=b start=- finish=2027-03-03T02:01:12Z
    2027-03-02T01:30:00Z on_time run=a start=2027-03-02T01:30:01Z finish=2027-03-02T01:58:40Z exit=0

A refusal is `ERR` and a word from src/rejection.stet. After `ERR storage`, a write may or may not
have happened, and it's safe to repeat.

## Limits
- **A job's clock that's over 10 seconds ahead.** Each run starts before its occurrence opens, so it
  counts as a `late` run of the one before.
- **The collector's clock jumping ahead and back.** The verdicts for the time that it skipped are
  final, so no job is watched until the clock catches up, and the real runs in that time are extra.
  After a very large jump, restore a backup or use new job names.
- **The collector's clock being set back while it's down.** If it then can't save, JOBS may give
  what it knew before, for up to a minute after it starts.
- **A freeze of the whole machine.** If only the collector is paused, its pings keep their true
  times. But a frozen virtual machine may be handed old pings as it wakes, and they count as new. So
  an old run can satisfy the occurrence that's open, and a freeze of 2 seconds or less can push a
  ping past its deadline.
- **A spare run's lone finish.** A second run whose start was lost looks just like a very late run,
  so it goes to the previous occurrence if that has no run or verdict yet. If Monday's run never
  happened, and Tuesday's is tried again with its start lost, Monday reads `overlapping`, and is no
  longer trouble. If Tuesday is skipped, the run is extra, unless Monday's expected finish is as
  near or nearer. A lone finish also takes an occurrence that has only just opened, and the real run
  is then extra.
- **A quick run whose start was lost.** Its finish goes to the previous occurrence if that has no
  run or verdict yet, and was expected to finish as near or nearer. That happens when the run ends
  sooner than its own expected finish by half the time between runs, or more. So it takes a usual
  length of at least half that time, or up to 10 seconds less if the job's clock is ahead. Say that
  a job is due each minute, usually takes `40s`, and didn't run at 08:15. A lone finish at 08:16:05
  makes 08:15 `ran`, and leaves 08:16 to go `overdue`. If 08:15 was skipped, such a run is extra,
  and 08:16 still goes `overdue`.
- **Any new run can be a retry.** While an occurrence can take one, a run by hand counts as its
  next try. So can the next occurrence's run if it starts early, or the last one's if its start was
  lost. If that run succeeds, the occurrence is `recovered`, even if its own run fails.
- **An extra run's failure isn't trouble.** Only EXTRAS shows it. That includes a run that's first
  heard after its occurrence became `unobserved`.
- **A burst of pings can hide a miss.** If the system drops a datagram, that's downtime for every
  job, since it could have been anyone's ping. So a job that's silent just then is `unsure` and then
  `unobserved`, and raises no alert. That was seen with 3,000 starts in 15 ms, and not with 1,000 in
  4 ms. If so many jobs share a due time, it can happen every night.
- **A newer trouble hides an older one that comes later.** An occurrence that goes bad after a newer
  one never shows in `trouble` while the newer one does. Say that the run for 08:15 hangs, and the
  one for 08:16 fails at once. When 08:15 then becomes `abandoned`, only HISTORY shows it.

## What's proved, and what's tested
The proofs take the store's tables, the clock and the system's stamps at their word, and cover the
calls that don't panic.

**Proved of every change that's saved** (src/state.stet), starting from an empty store:
- No occurrence is removed. Each keeps its due time, grace period, usual length and retries, and its
  verdict and its tries once it has them.
- One with a failure before its verdict can only become `failed`, or `recovered` or `overlapping` by
  another try's success.
- One that has been `unsure` is never `on_time`, or `late` with a start.
- One closes earlier than planned only when its job's next one opens, and never before that.
- One only becomes `skipped` if its own job's period to skip covers its due time.
- A job is never due again at a time that it already has an occurrence for.

**Proved as time passes** (`advance` in src/timeline.stet). The collector numbers each ping, and a
*heartbeat* of its own in each second of silence.
- Each time that a job's schedule gives opens exactly one occurrence, by the first heartbeat or ping
  that's recorded from 10 seconds before it's due. No other time opens one. Changing or retiring a
  job loses none that has passed. That the schedule gives the right times is only tested.
- An occurrence opens with the retries that its job has then. It's `skipped` as it opens exactly if
  it's due in its job's period to skip, whatever the outages, and time alone never skips it later.
- A missing number, or a gap of over 10 seconds, is recorded as downtime. A gap of over 2 seconds is
  recorded as a pause. Nothing else is either. That a restart, or a ping that's lost here, leaves a
  number missing is only tested.
- Time alone gives no occurrence a run. It makes none `overdue`, `missed` or `abandoned` if the
  recorded outages excuse it, as rule 4 in NOTES.md says.
- Each occurrence that's found to be past a deadline is moved on. Finding them all is only tested,
  and so is that one does close early when a new schedule's first one opens.

**Proved of a registration that's accepted** (src/jobs.stet): it answers with the job's next due
time, skipped or not, and keeps the job's retries. Which ones are accepted is only tested.

**Proved of a well-formed SKIP** (src/skipping.stet). It works through its period in batches. Reading
its times, that the batches cover the whole period, and that a job's SKIPs take turns in the order
in which they began, is only tested.
- It's only refused if the job is unknown, or is still catching up after downtime, and then it
  changes nothing.
- Its first batch sets the job's period, and no later one changes any. In its part of the period,
  each skips exactly those of the job's occurrences that have no try or verdict.
- No ping, heartbeat, REGISTER, RETIRE or RETRIES changes a period.

**Proved of JOBS** (src/talk.stet): a listing is only given if what's saved is at most
60 seconds behind the clock, which is read after the listing is made. That JOBS answers otherwise,
that the listing is sent at once, and that setting the clock back hides nothing, is only tested.

**Proved of a ping's time** (`listen` in src/collector.stet): it's never later than the clock at
which the ping is read, whatever the system stamped on it.

**Proved of a well-formed ping** (`record` in src/matching.stet). Reading its code, and refusing a
bad one, is only tested.
- It changes one occurrence at most, of its own job, and adds only itself. If it's refused or called
  a repeat, it changes nothing. Otherwise it's kept, in an occurrence or as an extra run.
- It's only refused for an unknown job or too many extra runs. Counting those is only tested.
- It's only called a repeat if its run is known, and a finish only if that run has already finished.
- A new run's start goes to the job's newest occurrence, if that's open, with no verdict and a try
  left.
- A success that goes to an occurrence with no verdict makes it `on_time`, `late`, `ran`,
  `overlapping` or `recovered`. A failure leaves it `running` if another try is going, or else
  `retrying` if it's open with a try left, and otherwise makes it `failed`.
- Of the occurrences that are considered for a finish without a start, the nearest that can take it
  is chosen. **That a finish reaches the right occurrence, and isn't filed as extra, is only
  tested,** whether or not its start was heard. So is that it's extra if a skipped one is nearest.
- An extra run never satisfies an occurrence. But a second run whose start was lost isn't known to
  be extra, and may satisfy an earlier occurrence, as the limits above say.

**Proved of one occurrence** (src/occurrence.stet), given the time, the recorded outages and whether
runs overlapped. That it's given the right ones is only tested, beyond what's said above.
- It's never `missed` or `skipped` if it has a try, and only `on_time`, `late`, `ran`, `overlapping`
  or `recovered` if one of its own tries succeeded. It never has more tries than it was allowed.
- Each try gets its whole longest run, and each retry its whole wait unless the occurrence closes.
  If no success comes by then, it's `failed` exactly when a try has reported a failure.
- It isn't `overdue` before its grace period ends or it closes, or `missed` until one longest run
  after it closes. It has a verdict once its last deadline has passed.
- Silence makes it `unobserved` only if an outage excuses it.
- If a try has reported a failure, however late, and none has succeeded, it counts as trouble once
  it has a verdict. That JOBS then finds it is only tested.
- A success before the verdict, with no overlap, is `recovered` if there are several tries.
  Otherwise:
  - If its start was heard while the occurrence was `unsure`, it's `ran`.
  - With any other start, it's `on_time` if that was in time, and `late` if not.
  - With no start, it's `late` if even the longest run would have begun late, and `ran` if not.

**Checked as it runs, and not proved:**
- No run belongs to two occurrences. A unique index on disk refuses any such save.
- The occurrences that a ping finds by an index are its own job's.
- A schedule's next time is later than its last.
- A SKIP's period is still the job's when each later batch begins.

**Only tested:**
- Every due time and stage of two jobs that are paused, restarted, retried, skipped, changed and
  retired, against a slow model. That covers the lookups above, and spotting overlaps.
- That `trouble` names the right occurrence, against the same model, and in a history that an older
  version saved. It's found by an index on disk.
- Schedules when the clocks change, and the protocol, including which try HISTORY shows and when
  JOBS shows `skip=`.
- That jobs and runs which an older version saved are read as they were.
- That a restart, a failed save, a full queue or a dropped datagram counts as downtime.
- That pausing the collector doesn't change a ping's time. test/outages.py pauses the real server,
  and has the real system drop a ping.
- That what's acknowledged survives a crash, a power loss or a bad disk.
- slow/overload.py, which is run by hand, has 100,000 jobs ping at once, and checks that none is
  blamed for the pings that are lost. slow/retries.py gives 1,000 jobs 11 tries each.
