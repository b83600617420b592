// Why a request was refused. The client gets "ERR" and the case's name.
pub type Rejection =
  | command   // There's no such command.
  | args      // It has the wrong number of arguments.
  | name      // The job's name isn't allowed.
  | duration  // The grace period or the usual length is malformed or out of range.
  | zone      // There's no such time zone.
  | schedule  // The schedule is malformed, or is never due.
  | count     // The number of lines is malformed or out of range.
  | time      // The time is malformed.
  | job       // There's no such job.
  | full      // A quota is used up.
  | busy      // The collector is catching up after downtime, so try again shortly.
