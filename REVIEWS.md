# Reviews

## 2027-01-07, at 13412af (after SKIP)
**No bug found.** The gaps below are all as README.md or NOTES.md describes them.

### What I tried
On the built server, unless it says otherwise:
- Odd times, lengths, zones and schedules; bad exit codes; empty, binary and oversized datagrams;
  and commands that are pipelined or cut short.
- SKIP at the edges of its period, in the past, canceled, replaced, with retries, and through a kill.
- Five senders racing a SKIP on each of 300 jobs, with a kill. Each acknowledged start was kept once,
  and no `skipped` occurrence had a try.
- 400 days of downtime, with over a million occurrences (a scratch build backdated the REGISTERs).
  Catching up took 73 s. A SKIP over 576,000 occurrences that had verdicts took 5 s.
- Those days' due times for 7 schedules in 9 zones, against Python's. Seven zones agreed. Havana and
  Casablanca differ from autumn 2026, probably since the program's zone rules (2026f) are newer than
  Python's (2025b). I couldn't confirm that.
- A journal that's cut short, empty or missing (exit code 4 each time), and data behind a link.
- In the simulator: a clock jump, a frozen machine, a restart during a run, and a reused run id.

### For the owner to decide
Worst first. Unless it says otherwise, the job is `REGISTER j 5s 10s UTC * * * * *`, and T is a time
at which it's due. 1 and 3 are the open questions in NOTES.md.

1. **A run during a SKIP can erase an earlier miss.** Nothing runs at T, and only T+60s is skipped.
   `FINISH j x 0` comes at T+62s, with its start lost or just behind it. T goes from `overdue` to
   `late`, and JOBS to `trouble=-`, though the job never ran then. Should that run be extra?
2. **A canceled SKIP can come back.** With 400 days of history and a grace period of `300d`, I sent
   `SKIP j 2026-01-01T00:00:00Z 2028-01-01T00:00:00Z`, hung up after a second, and then canceled it
   with two equal times. The cancel got `OK`, but the first SKIP went on and put its period back, so
   the job was unwatched until 2028. It takes a SKIP over more than 200 occurrences that's still
   going. Should the SKIP that was sent last stand, and not the one that ends last?
3. **A SKIP for the past can say `OK` and leave the alert.** Nothing runs at T. At T+100s, a SKIP
   from T gets `OK`, but JOBS still has `trouble=missed@T`. An `unobserved` one stays too. The ticket
   skips every occurrence that has no try. An hourly job leaves only a little over an hour to send
   it. Should SKIP overrule `missed`, or else say what it left?
4. **After a restart, a reported failure can raise no alert.** The collector restarts at T+3s, and
   `FINISH j a 1` comes at T+35s. Whether `a` started at T+1s or at T+35s, T stays `unobserved`, and
   JOBS has `trouble=-`. Without the restart, T would be `abandoned` or `failed`. Should a failure
   that's heard after `unobserved` be trouble?
5. **A newer trouble hides an older one that comes later.** With a usual length of `45s`, T's run
   hangs, and T+60s fails at once. T is `abandoned` 35 s after that, and `trouble` never names it.

I also saw README.md's limits, and NOTES.md's rule on a lost start. They're known, but each can hurt:
- A lone success at T-5s makes T `ran`, and the real run's failure raises no alert.
- With RETRIES, a run by hand turns a failure into `recovered`.
- A spare run's lone finish at T+62s turns a silent T into `overlapping`.
- A run at T+48s, meant for T+60s, makes a silent T `late`.
- After the clock jumps 10 minutes ahead and back, a failed run is extra, with `trouble=-`.
- After a 64 s freeze of the machine, T's run makes T+60s `on_time`.
- A punctual run is `missed` if its start is lost and its finish falls in a restart.

## 2027-01-07, at b49d900 (where the review above didn't look)
**No bug found.** Three more gaps are below.

### What I tried
On the built server, unless it says otherwise:
- A quarter of an hour with 10,000 jobs that ping each minute, and with 100,000 that stay silent.
  Every ping was answered, `as_of` was never more than about 4 s behind, and memory stayed near or
  under 130 MB. Separately, 500 clients repeating JOBS caused no downtime.
- 36 kills and stops at random, among 3,000 jobs with retries. Each of 1.09 million acknowledged
  pings was kept, no run was listed twice, and no history had a hole.
- Upgrades from builds of 9aa8db1, 909580f and 89ad943 in the middle of runs. The histories matched
  those of a plain restart. Going back afterwards is refused, with exit code 4.
- Writes that fail and then work, syncs that take 12 s, the data folder replaced while in use, and a
  table file that's altered, cut short or missing. The damage was reported each time.
- 3,000 random schedules against Python's answers, and odd cron forms through a restart. In a
  scratch test, the next due time from every half minute around ten clock changes, in five zones.
- Paging through 2,474 names that are prefixes of each other, IPv6, a port that's taken, too few
  file descriptors, a stream of oversized datagrams, the ends of the calendar, and README.md's
  example.

### For the owner to decide
Worst first. T is a time at which the job is due.

1. **A collector that can't save goes on saying `trouble=-`.** With
   `REGISTER j 5s 10s UTC * * * * *`, I made its writes fail from T-13s. A run failed at T, and
   nothing ran at T+60s or T+120s. At T+130s, JOBS still gave `OK` and `trouble=-`. Only its old
   `as_of` and `next`, and the log, showed that nobody was watching. Once it could save, the three
   were `unobserved` or `unsure`. README.md says to alert on `trouble`, but never says to watch
   `as_of`. Should it, or should JOBS say that it's stale?
2. **Other jobs' pings can hide a miss.** A job with `10s 5s UTC * * * * *` stays silent, while
   3,000 others send their starts at T, within 6 ms. The system dropped 439, which is downtime for
   every job, so the silent one was `unsure`, and not `overdue`. A burst of 1,000 lost none. If that
   many jobs share a due time, this could recur each night, with no alert. Should README.md's limits
   say so, or should JOBS show a job that keeps being `unobserved`?
3. **A quick run with no start is credited to the miss before it.** With
   `REGISTER j 10s 40s UTC * * * * *`, nothing runs at T. The only run for T+60s loses its start,
   and finishes at T+65s. T becomes `ran` (or `failed`, with code 1), and T+60s `missed`. If no
   starts come, each later run is also put one back, so the newest is always `overdue`. It takes a
   usual length of over half the time between runs. That's README.md's rule of the nearest finish,
   but rule 5 in NOTES.md says that the limits list every such case, and they only have a spare run.
   Should a lone finish prefer the occurrence that's open, or is this one more limit?
