// Why a request was refused. The client gets "ERR" and the case's name.
pub type Rejection =
  | command   // There's no such command.
  | args      // It has the wrong number of arguments.
  | name      // The job's name isn't allowed.
  | duration  // The grace period, the usual length or the wait is malformed or out of range.
  | zone      // There's no such time zone.
  | schedule  // The schedule is malformed, or is never due.
  | count     // The number of lines or of retries is malformed or out of range.
  | time      // The time is malformed or out of order, or the job has no occurrence due then.
  | code      // The exit code is malformed or out of range.
  | job       // There's no such job.
  | full      // A quota is used up.
  | busy      // The collector is catching up, shutting down or out of connections, so try again.
  | stale     // What the collector has saved is over a minute old, so JOBS could hide trouble.
