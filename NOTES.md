# Notes

## Open questions
- **When is a run too late to count?** SPEC.md doesn't say, and a verdict can't be taken back. A run
  counts as `late` until the job is next due, so `missed` is only final after that. In between, the
  occurrence reads `overdue`, from the moment its grace period ends.
- **When is a run abandoned?** We chose twice its usual length, plus the grace period.
- **What if a job was due during downtime, but its finish is heard afterwards?** Two of SPEC.md's
  rules meet here. The finish wins, since it proves that the job ran.
- **Who may register, read and ping?** SPEC.md names no sign-in, so there's none. Commands and pings
  have separate addresses, so that the first can be kept private.

## What must always hold
1. Every time that my job is due gets exactly one verdict, and that verdict never changes.
2. One run never satisfies two occurrences, however its pings are lost, repeated or reordered.
3. If my job's finish was matched to an occurrence, that occurrence isn't called missed.
4. My job is never called missed or abandoned because the collector was down.
5. A job that didn't run is never made to look as if it had.
6. A registration or a ping that was acknowledged survives a crash.
