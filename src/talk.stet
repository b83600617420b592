// Handles one TCP connection. A write gets its reply only once it's on disk.
import error
import net
import server/listener
import server/rules
import server/saved_state
import server/slots
import server/store
import ./collector { Progress }
import ./jobs
import ./names { JobName }
import ./protocol { Request }
import ./rejection { Rejection }
import ./reports { Query }
import ./schedule { Period }
import ./state { State, database, rows_per_change }

const max_line_size = 1_024
const max_jobs_age = 60s

pub const options: listener.Options = listener.Options {
  request_read_timeout: 30s,
  shutdown_timeout: 4s,
}

pub fn handle_connection(edit connection: listener.Connection) {
  loop {
    connection.mark_idle()
    line = connection.read_line(max_line_size)
    var is_perishable = false
    reply = {
      request = protocol.parse_request(line)
      is_perishable = request is :query(:jobs(_))
      respond(request)
    } catch e {
      match e {
        // The client may be speaking another protocol, so its later lines mustn't run as commands.
        Rejection(:command) => return connection.send("ERR command\n")
        Rejection(reason) => "ERR {reason.name}"
        error.Error(failure) => {
          Log.line("the store failed: {failure}")
          "ERR storage"
        }
      }
    }

    // `send` would hold it back for the commands behind it, which may wait long for the disk.
    connection.send("{reply}\n")
    if is_perishable { connection.flush() }
  }
}

fn respond(request: Request) -> Text {
  match request {
    :register(name, schedule, timing) => {
      next_due = database.change(
        rules.no_caller(),
        (state, tx) => jobs.register(edit state, name, schedule, timing, tx.now),
      )
      "OK next={reports.show_time(next_due)}"
    }
    :retire(name) => {
      database.change(rules.no_caller(), (state, tx) => jobs.retire(edit state, name, tx.now))
      "OK"
    }
    :retries(name, retries) => {
      database.change(
        rules.no_caller(),
        (state, tx) => jobs.set_retries(edit state, name, retries, tx.now),
      )
      "OK"
    }
    :skip(name, period) => {
      // A job's SKIPs run one at a time, in the order in which they came.
      slots.run_when_free(name, () => 1, forever, () => skip(name, period)) else fail Rejection.busy
      "OK"
    }
    :query(query) => answer(query)
  }
}

fn answer(query: Query) -> Text {
  // **JOBS never tells of what the collector knew over a minute ago.**
  claim if succeeds and query is :jobs(_) {
    last saved_state.Database<State>.state(_) returned saved
      and last Clock.now returned now
      and now - saved.recorded_until <= 60s
  }

  snapshot = database.state()
  (as_of, read_at) = (snapshot.recorded_until, Progress.get())

  // Reading the disk may fail, or take long enough to make the listing stale.
  check_fresh(query, as_of, read_at)
  reply = store.read_state(snapshot, state => reports.answer(state, query))
  check_fresh(query, as_of, read_at)
  reply
}

// Alerts rest on JOBS. The other listings are history, and say how old they are.
fn check_fresh(query: Query, as_of: Moment, read_at: MonotonicTime) {
  if query is not :jobs(_) { return }

  // `as_of` shows downtime, and `read_at` shows the time that a clock which was set back hides.
  age = max(Clock.now() - as_of, Clock.monotonic() - read_at)
  if age > max_jobs_age { fail Rejection.stale }
}

// A period may cover more of the history than fits in one change. Only the first can refuse it.
fn skip(name: JobName, period: Period) {
  var rest = database.change(
    rules.no_caller(),
    (state, tx) => jobs.skip(edit state, name, period, tx.now, rows_per_change),
  )
  while rest is some(from) {
    rest = database.change(
      rules.no_caller(),
      (state, _) => jobs.skip_from(edit state, name, period, from, rows_per_change),
    )
  }
}

pub fn send_goodbye(socket: net.Conn, reason: listener.EndReason) {
  match reason {
    :full => _ = Net.write(socket, "ERR busy\n")
    :too_long => _ = Net.write(socket, "ERR command\n")
    :draining | :idle | :stopped(_) | :closed | :aborted => {}
  }
}
