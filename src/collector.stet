// Receives pings over UDP, and saves them. The system stamps each with the time, one task queues
// them, and another saves the queue in order. So neither a pause nor a slow disk makes one late.
import net
import queue
import sockets { Datagrams, Received, SocketOption }
import tasks
import server/rules
import ./matching { Ping, Receipt }
import ./protocol
import ./rejection { Rejection }
import ./state { database, State, rows_per_change }
import ./timeline { Event }

const heartbeat = 1s
const second_look = 10ms
const max_datagram_size = 512
pub const max_queued = 200_000

type Message =
  | heartbeat  // It only shows that we were listening.
  | ping(Ping)
  | bad_ping(Rejection)

data Arrival {
  event: Event,
  queued_at: MonotonicTime,
  message: Message = :heartbeat,
  envelope: Received? = none,
}

type Outcome = heartbeat | accepted(Receipt) | rejected(Rejection)

// When a datagram reached this machine. It's a port since the simulated network's own stamps follow
// neither a pause nor a change of the clock.
pub port Stamps {
  arrival_time(envelope: Received) readonly -> Moment?
}

shared type SystemStamps {}

SystemStamps is Stamps {
  fn arrival_time(self, envelope: Received) -> Moment? { envelope.time }
}

default Stamps = SystemStamps {}

// Holds a time on the steady clock, which can't be set back as the calendar clock can.
pub type SteadyTime { time: MonotonicTime }

pub fn SteadyTime.now() -> SteadyTime { SteadyTime { time: Clock.monotonic() } }

pub fn SteadyTime.set(edit self, time: MonotonicTime) { @time = time }

pub fn SteadyTime.get(self) -> MonotonicTime { @time }

// When the newest event that's saved was queued, or else when the collector started.
pub shared port LastSave = SteadyTime { set, get }

shared port Inbox = queue.Queue<Arrival> { handle }

fn inbox(take request: queue.Request<Arrival>) -> queue.Response<Arrival> { Inbox.handle(request) }

// Has the system say when each datagram came, and which of our addresses should answer it.
pub fn open_socket(address: net.Address) -> net.Socket {
  socket = net.listen_udp(address.host, address.port)
  for option in [SocketOption.timestamps, :packet_info] {
    if Datagrams.set_option(socket, option, :on) is :failed(reason) { fail reason }
  }

  socket
}

// Runs until it's canceled.
pub fn run(socket: net.Socket, queue_size: Size) {
  with Inbox = queue.Queue<Arrival>.new(queue_size) {
    tasks.cancel_when(() => receive_all(socket), () => save_all(socket))
  }
}

fn receive_all(socket: net.Socket) {
  // A number is skipped, so that the time since the last run counts as downtime.
  var event = Event { number: database.state().next_event + 1, at: Clock.now() }
  var drops = Drops { count: count_drops(socket) }
  _ = queue.try_put(inbox, Arrival { event, queued_at: Clock.monotonic() })
  loop {
    var bytes = List<u8>()
    (at, envelope) = listen(socket, edit bytes)
    if tasks.is_canceled() { return }

    // A datagram that the system had no room for may have been a ping, so that skips a number too.
    may_follow_drop = drops.update(count_drops(socket), Clock.now(), last_event_at: event.at)
    event = Event { number: event.number + (if may_follow_drop { 2 } else { 1 }), at }

    // If the queue is full, this event's number is never recorded, which makes it downtime.
    message = read_message(bytes)
    _ = queue.try_put(inbox, Arrival { event, queued_at: Clock.monotonic(), message, envelope })
  }
}

// The system counts the datagrams that it drops, but doesn't say when. All that we know of a drop
// is that it came before we noticed it, and perhaps after datagrams that are still waiting to be
// read.
type Drops { count: Int?, noticed_at: Moment = Moment.epoch() }

// Takes the system's count as of now, and returns whether a drop may have come after the last
// event. That's so until the events have caught up with the time at which the latest drop was
// noticed.
fn Drops.update(edit self, count: Int?, now: Moment, last_event_at: Moment) -> Bool {
  if count != @count {
    self = Drops { count, noticed_at: now }
    return true
  }

  // If the clock was set back, that time is in the future, and all until then would be downtime.
  @noticed_at = min(@noticed_at, now)
  last_event_at <= @noticed_at
}

fn read_message(datagram: [u8]) -> Message {
  parsed = protocol.parse_ping(datagram) catch reason { return :bad_ping(reason) }
  if parsed is some(ping) { :ping(ping) } else { :heartbeat }
}

// Waits for a datagram, and returns when it reached this machine, which may be long ago if we were
// paused. After a second of silence, returns a time by which every datagram has been read.
fn listen(socket: net.Socket, edit bytes: List<u8>) -> (Moment, Received?) {
  // **A ping is never timed later than the clock at which it's read.**
  claim last Clock.now returned clock and result.0 <= clock

  var received = receive(socket, edit bytes, heartbeat)
  silent_until = Clock.now()

  // A pause also ends that wait, so silence takes another look, once the time has been read.
  if received is none { received = receive(socket, edit bytes, second_look) }
  envelope = received else return (silent_until, none)

  // The system's stamp is in the future if the clock has since been set back.
  now = Clock.now()
  (min(Stamps.arrival_time(envelope) else now, now), envelope)
}

fn receive(socket: net.Socket, edit bytes: List<u8>, patience: Duration) -> Received? {
  match tasks.limit_waits(
    patience,
    () => Datagrams.receive(socket, edit bytes, max_datagram_size),
  ) {
    :ok(envelope) => envelope
    :timed_out | :canceled => none
    :failed(_) | :malformed => {
      Log.line("the socket for pings failed")
      tasks.quit(1)
    }
  }
}

// Returns none on a system that doesn't count them.
fn count_drops(socket: net.Socket) -> Int? {
  if Datagrams.get_option(socket, :dropped) is :ok(:number(count)) { count } else { none }
}

fn save_all(socket: net.Socket) {
  var is_failing = false
  while queue.pop_many(inbox, rows_per_change) is :ok(batch) {
    save_batch(socket, batch) catch e {
      if tasks.is_canceled() { return }
      if not is_failing { Log.line("can't save, which counts as downtime: {e}") }
      is_failing = true
      continue
    }

    if is_failing { Log.line("saving again") }
    is_failing = false
  }
}

// A ping is only answered once it's on disk.
fn save_batch(socket: net.Socket, batch: [Arrival]) {
  var done = 0
  while done < batch.size {
    outcomes = database.change(rules.no_caller(), (state, _) => record(edit state, batch[done..]))
    for outcome in outcomes {
      LastSave.set(batch[done].queued_at)
      if batch[done].envelope is some(envelope) and answer(outcome) is some(text) {
        _ = Datagrams.reply_from(socket, envelope.sender, envelope.sent_to, text)
      }

      done += 1
    }
  }
}

// Records as many arrivals as fit in one change, which may be none after a long downtime.
fn record(edit state: State, arrivals: [Arrival]) -> List<Outcome> {
  claim if old state.is_valid() { state.is_valid() and state.keeps_history(old state) }
  claim if old state.is_valid() { state.follows_skips(old state) }

  var outcomes = List<Outcome>(), budget: Size = rows_per_change
  for arrival in arrivals {
    invariant if old state.is_valid() { state.is_valid() and state.keeps_history(old state) }
    invariant if old state.is_valid() { state.follows_skips(old state) }

    if not timeline.advance(edit state, arrival.event, edit budget) { break }
    outcomes.push(record_ping(edit state, arrival))
  }

  outcomes
}

fn record_ping(edit state: State, arrival: Arrival) -> Outcome {
  proved require state.recorded_until == arrival.event.at

  ping = match arrival.message {
    :heartbeat => return :heartbeat
    :bad_ping(reason) => return :rejected(reason)
    :ping(parsed) => parsed
  }

  receipt = matching.record(edit state, ping, arrival.event.at) catch reason {
    return :rejected(reason)
  }

  :accepted(receipt)
}

// A sender's address can be forged. So no answer is longer than the shortest ping, and what isn't a
// ping gets none, which also stops two servers from answering each other forever.
fn answer(outcome: Outcome) -> Text? {
  match outcome {
    :heartbeat => none
    :accepted(:recorded) => "OK\n"
    :accepted(:repeated) => "OK again\n"
    :rejected(reason) => "ERR {reason.name}\n"
  }
}
