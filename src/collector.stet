// Records that the collector is listening, once a second, which also moves every job along.
import tasks
import server/rules
import ./state { database }
import ./timeline { Event }

const heartbeat = 1s

// The most rows that one change works on, so that nobody has to wait long for it.
const rows_per_change = 200

// Runs until it's canceled.
pub fn run() {
  // A number is skipped, so that the time since the last run counts as downtime.
  var number = database.state().next_event + 1
  loop {
    record(Event { number, at: Clock.now() }) catch e {
      Log.line("can't save, so this is downtime: {e}")
    }

    number += 1
    if tasks.sleep(heartbeat) is not :woke { return }
  }
}

fn record(event: Event) {
  loop {
    is_done = database.change(rules.no_caller(), (state, _) => {
      var budget: Size = rows_per_change
      timeline.advance(edit state, event, edit budget)
    })

    if is_done { return }
  }
}
