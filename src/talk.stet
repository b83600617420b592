// Handles one TCP connection. A write gets its reply only once it's on disk.
import error
import net
import server/listener
import server/rules
import server/store
import ./jobs
import ./names { JobName }
import ./protocol
import ./rejection { Rejection }
import ./reports
import ./schedule { Period }
import ./state { database, rows_per_change }

const max_line_size = 1_024

pub const options: listener.Options = listener.Options {
  request_read_timeout: 30s,
  shutdown_timeout: 4s,
}

pub fn handle_connection(edit connection: listener.Connection) {
  loop {
    connection.mark_idle()
    line = connection.read_line(max_line_size)
    reply = respond(line) catch e {
      match e {
        // The client may be speaking another protocol, so its later lines mustn't run as commands.
        Rejection(:command) => return connection.send("ERR command\n")
        Rejection(reason) => "ERR {reason.name}"
        error.Error(failure) => {
          Log.line("the store failed: {failure}")
          "ERR storage"
        }
      }
    }

    connection.send("{reply}\n")
  }
}

fn respond(line: [u8]) -> Text {
  match protocol.parse_request(line) {
    :register(name, schedule, timing) => {
      next_due = database.change(
        rules.no_caller(),
        (state, tx) => jobs.register(edit state, name, schedule, timing, tx.now),
      )
      "OK next={reports.show_time(next_due)}"
    }
    :retire(name) => {
      database.change(rules.no_caller(), (state, tx) => jobs.retire(edit state, name, tx.now))
      "OK"
    }
    :retries(name, retries) => {
      database.change(
        rules.no_caller(),
        (state, tx) => jobs.set_retries(edit state, name, retries, tx.now),
      )
      "OK"
    }
    :skip(name, period) => {
      skip(name, period)
      "OK"
    }
    :query(query) => store.read_state(database.state(), state => reports.answer(state, query))
  }
}

// A period may cover more of the history than fits in one change. Only the first can refuse it.
fn skip(name: JobName, period: Period) {
  var rest = database.change(
    rules.no_caller(),
    (state, tx) => jobs.skip(edit state, name, period, tx.now, rows_per_change),
  )
  while rest is some(from) {
    rest = database.change(
      rules.no_caller(),
      (state, _) => jobs.skip_from(edit state, name, period, from, rows_per_change),
    )
  }
}

pub fn send_goodbye(socket: net.Conn, reason: listener.EndReason) {
  match reason {
    :full => _ = Net.write(socket, "ERR busy\n")
    :too_long => _ = Net.write(socket, "ERR command\n")
    :draining | :idle | :stopped(_) | :closed | :aborted => {}
  }
}
