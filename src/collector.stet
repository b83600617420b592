// Receives pings over UDP, and saves them. One task stamps each ping with the time and queues it,
// and another saves the queue in order, so a slow disk doesn't make a ping look late.
import net
import queue
import sockets { Datagrams }
import tasks
import server/rules
import ./matching { Ping, Receipt }
import ./protocol
import ./rejection { Rejection }
import ./state { database, State }
import ./timeline { Event }

const heartbeat = 1s
const max_datagram_size = 512
pub const max_queued = 200_000

// The most rows that one change works on, so that nobody has to wait long for it.
const rows_per_change = 200

// An arrival without a ping is a heartbeat, which only shows that we were listening.
data Arrival { event: Event, ping: Ping? = none, sender: net.Peer? = none }

type Outcome = heartbeat | accepted(Receipt) | rejected(Rejection)

shared port Inbox = queue.Queue<Arrival> { handle }

fn inbox(take request: queue.Request<Arrival>) -> queue.Response<Arrival> { Inbox.handle(request) }

// Runs until it's canceled.
pub fn run(socket: net.Socket, queue_size: Size) {
  with Inbox = queue.Queue<Arrival>.new(queue_size) {
    tasks.cancel_when(() => receive_all(socket), () => save_all(socket))
  }
}

fn receive_all(socket: net.Socket) {
  // A number is skipped, so that the time since the last run counts as downtime.
  var number = database.state().next_event + 1
  var drops = count_drops(socket)
  _ = queue.try_put(inbox, Arrival { event: Event { number, at: Clock.now() } })
  loop {
    var bytes = List<u8>()
    received =
      tasks.limit_waits(heartbeat, () => Udp.receive(socket, edit bytes, max_datagram_size))
    if tasks.is_canceled() { return }

    // A datagram that the system had no room for may have been a ping, so that skips a number too.
    drops_now = count_drops(socket)
    number += if drops_now == drops { 1 } else { 2 }
    drops = drops_now

    event = Event { number, at: Clock.now() }
    arrival = match received {
      :ok(_, sender) => Arrival { event, ping: protocol.parse_ping(bytes), sender }
      :timed_out | :canceled | :refused => Arrival { event }
      :closed | :malformed => {
        Log.line("the socket for pings failed")
        tasks.quit(1)
      }
    }

    // If the queue is full, this event's number is never recorded, which makes it downtime.
    _ = queue.try_put(inbox, arrival)
  }
}

// Returns none on a system that doesn't count them.
fn count_drops(socket: net.Socket) -> Int? {
  if Datagrams.get_option(socket, :dropped) is :ok(:number(count)) { count } else { none }
}

fn save_all(socket: net.Socket) {
  var is_failing = false
  while queue.pop_many(inbox, rows_per_change) is :ok(batch) {
    save_batch(socket, batch) catch e {
      if tasks.is_canceled() { return }
      if not is_failing { Log.line("can't save, which counts as downtime: {e}") }
      is_failing = true
      continue
    }

    if is_failing { Log.line("saving again") }
    is_failing = false
  }
}

// A ping is only answered once it's on disk.
fn save_batch(socket: net.Socket, batch: [Arrival]) {
  var done = 0
  while done < batch.size {
    outcomes = database.change(rules.no_caller(), (state, _) => record(edit state, batch[done..]))
    for outcome in outcomes {
      if batch[done].sender is some(sender) and answer(outcome) is some(text) {
        _ = Udp.reply(socket, sender, text)
      }

      done += 1
    }
  }
}

// Records as many arrivals as fit in one change, which may be none after a long downtime.
fn record(edit state: State, arrivals: [Arrival]) -> List<Outcome> {
  claim if old state.is_valid() { state.is_valid() and state.continues(old state) }

  var outcomes = List<Outcome>(), budget: Size = rows_per_change
  for arrival in arrivals {
    if not timeline.advance(edit state, arrival.event, edit budget) { break }
    outcomes.push(record_ping(edit state, arrival))
  }

  outcomes
}

fn record_ping(edit state: State, arrival: Arrival) -> Outcome {
  proved require state.recorded_until == arrival.event.at

  ping = arrival.ping else return :heartbeat
  receipt = matching.record(edit state, ping, arrival.event.at) catch reason {
    return :rejected(reason)
  }

  :accepted(receipt)
}

// A sender's address can be forged. So no answer is longer than the shortest ping, and what isn't a
// ping gets none, which also stops two servers from answering each other forever.
fn answer(outcome: Outcome) -> Text? {
  match outcome {
    :heartbeat => none
    :accepted(:recorded) => "OK\n"
    :accepted(:repeated) => "OK again\n"
    :rejected(reason) => "ERR {reason.name}\n"
  }
}
