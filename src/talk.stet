// Handles one TCP connection. A write gets its reply only once it's on disk.
import error
import net
import server/listener
import server/rules
import server/saved_state
import server/slots
import server/store
import ./collector { LastSave }
import ./jobs
import ./names { JobName }
import ./protocol { Request }
import ./rejection { Rejection }
import ./reports { Query }
import ./schedule { Period, Retries, Schedule, Timing }
import ./skipping
import ./state { State, database, rows_per_change }

const max_line_size = 1_024
const max_jobs_age = 60s

pub const options: listener.Options = listener.Options {
  request_read_timeout: 30s,
  shutdown_timeout: 4s,
}

pub fn handle_connection(edit connection: listener.Connection) {
  loop {
    connection.mark_idle()
    line = connection.read_line(max_line_size)
    request = protocol.parse_request(line) catch reason {
      connection.send("ERR {reason.name}\n")

      // The client may be speaking another protocol, so its later lines mustn't run as commands.
      if reason is :command { return }
      continue
    }

    respond(edit connection, request)
  }
}

fn respond(edit connection: listener.Connection, request: Request) {
  match request {
    :register(name, schedule, timing) =>
      reply(edit connection, () => register(name, schedule, timing))
    :retire(name) => reply(edit connection, () => retire(name))
    :retries(name, retries) => reply(edit connection, () => set_retries(name, retries))
    :skip(name, period) => reply(edit connection, () => skip(name, period))
    :query(name, query) => reply(edit connection, () => look_up(name, query))
    :jobs(after) => {
      reply(edit connection, () => list_fresh_jobs(after))

      // Otherwise it would go stale behind the next commands, which may wait long for the disk.
      connection.flush()
    }
  }
}

// Runs a command, and sends its answer or why it failed.
fn reply(
  edit connection: listener.Connection,
  command: fn() -> Text fails Rejection | error.Error,
) {
  text = command() catch e {
    match e {
      Rejection(reason) => "ERR {reason.name}"
      error.Error(failure) => {
        Log.line("the store failed: {failure}")
        "ERR storage"
      }
    }
  }

  connection.send("{text}\n")
}

pub fn send_goodbye(socket: net.Conn, reason: listener.EndReason) {
  match reason {
    :full => _ = Net.write(socket, "ERR busy\n")
    :too_long => _ = Net.write(socket, "ERR command\n")
    :draining | :idle | :stopped(_) | :closed | :aborted => {}
  }
}

// ## Commands that write

fn register(name: JobName, schedule: Schedule, timing: Timing) -> Text {
  next_due = database.change(
    rules.no_caller(),
    (state, tx) => jobs.register(edit state, name, schedule, timing, tx.now),
  )
  "OK next={reports.show_time(next_due)}"
}

fn retire(name: JobName) -> Text {
  database.change(rules.no_caller(), (state, tx) => jobs.retire(edit state, name, tx.now))
  "OK"
}

fn set_retries(name: JobName, retries: Retries) -> Text {
  database.change(
    rules.no_caller(),
    (state, tx) => jobs.set_retries(edit state, name, retries, tx.now),
  )
  "OK"
}

// A job's SKIPs run one at a time, in the order in which they came. The wait has no time limit, so
// it only gives up, with `ERR busy`, if the server shuts down before this one's turn. Like any
// change to a job, the first batch also gets `ERR busy` while the job is catching up after
// downtime.
fn skip(name: JobName, period: Period) -> Text {
  slots.run_when_free(name, () => 1, forever, () => skip_in_batches(name, period))
    else fail Rejection.busy
  "OK"
}

// Each batch is saved before the next begins. Only the first can be refused.
fn skip_in_batches(name: JobName, period: Period) {
  var rest = database.change(
    rules.no_caller(),
    (state, tx) => skipping.begin(edit state, name, period, tx.now, rows_per_change),
  )
  while rest is some(from) {
    rest = database.change(
      rules.no_caller(),
      (state, _) => skipping.skip_batch(edit state, name, period, from, rows_per_change),
    )
  }
}

// ## Commands that read

// These listings are history, and say how old they are, so any age will do.
fn look_up(name: JobName, query: Query) -> Text {
  store.read_state(database.state(), state => reports.one_job(state, name, query))
}

// Alerts rest on JOBS, so it's refused if it would be stale.
fn list_fresh_jobs(after: JobName?) -> Text {
  // **JOBS never tells of what the collector knew over a minute ago.**
  claim if succeeds {
    last saved_state.Database<State>.state(_) returned saved
      and last Clock.now returned now
      and now - saved.recorded_until <= 60s
  }

  snapshot = database.state()
  (as_of, last_save) = (snapshot.recorded_until, LastSave.get())
  check_fresh(as_of, last_save)  // Being stale outranks a disk that can't be read.
  listing = store.read_state(snapshot, state => reports.all_jobs(state, after))
  check_fresh(as_of, last_save)  // The reading may have taken long.
  listing
}

fn check_fresh(as_of: Moment, last_save: MonotonicTime) {
  // `as_of` shows downtime, and `last_save` shows the time that a clock which was set back hides.
  age = max(Clock.now() - as_of, Clock.monotonic() - last_save)
  if age > max_jobs_age { fail Rejection.stale }
}
