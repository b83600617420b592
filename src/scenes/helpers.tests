// Helpers for scenes, which are tests that run the real main on a simulated network, disk and
// clock. A scene begins on 2027-03-01, just after 09:00 UTC, unless it gives `with_server` another
// time.
import sockets { Received }
import time
import server/scenarios {
  checkpoint, close, move_clock, send_sigterm, start, udp_connect_to, wait, write_bytes,
  write_bytes_until,
}
import ../collector { Stamps }
import ../main

// A datagram is taken to have come as it's read, as if the whole machine froze in a pause, unless
// it's sent by `send_stamped`. Each file of scenes provides this.
pub shared data NoStamps {}

pub NoStamps is Stamps {
  fn arrival_time(self, _envelope: Received) -> Moment? { none }
}

pub const settings: [Str] = ["--listen", "127.0.0.1:8090", "--pings", "127.0.0.1:8091"]

pub fn with_server(at: Str? = none, scene: fn()) {
  scenarios.run(main.main, settings: settings, () => {
    if at is some(beginning) {
      move_clock(moment(beginning) - now() - 2s)
      wait_until(beginning)  // A heartbeat brings the listings to the new date.
    }

    scene()
  })
}

// ## The clock

pub fn now() -> Moment { Moment.from_ms(checkpoint().at) }

fn today() -> Text { Text("{now()}".cut('T').0) }

// Reads a time, as the helpers below take it: either "2027-01-07T08:15:00Z", or "08:15:00" for
// that time on the day that the clock shows.
pub fn moment(text: Str) -> Moment {
  time.parse(text) else time.parse("{today()}T{text}Z") else panic("{text} isn't a time")
}

pub fn wait_until(end: Str, plus: Duration = 0s) { wait(moment(end) + plus - now()) }

// Sets the clock, with no time passing. To a collector that's up, a long jump is downtime.
pub fn jump_to(end: Str) { move_clock(moment(end) - now()) }

pub fn restart_at(end: Str) {
  wait_until(end)
  send_sigterm()
  start([])
}

// ## Commands

// Sends text, if there's any, and returns the reply as soon as it has come. That's empty if none
// comes in time. The client's connection stays open.
pub fn exchange(client: Str, text: Str, patience: Duration = 2s) -> Text {
  reply = write_bytes_until(client, text, patience, it => it.bytes().ends_with("\n"))
  reply.bytes().utf8_lossy().trim_end()
}

// Sends a command on a connection of its own, and returns the reply.
pub fn ask(request: Str, from: Str = "team", patience: Duration = 2s) -> Text {
  reply = exchange(from, "{request}\n", patience)
  close(from)
  reply
}

// Returns a listing's lines, less the one that counts them.
pub fn listing(request: Str) -> List<Text> {
  lines = ask(request).lines().map(line => Text(line))
  expect lines[0].starts_with("OK {lines.size - 1} as_of=")
  copy lines[1..]
}

// Returns the first job's line in JOBS.
pub fn job_line() -> Text { listing("JOBS")[0] }

pub const minutely = "5s 10s UTC * * * * *"        // Its longest run is 25 seconds.
pub const slow_minutely = "10s 40s UTC * * * * *"  // It's expected to finish late in each minute.
pub const nightly = "10m 30m UTC 30 2 * * *"

// Registers a job, which has to be next due at this time.
pub fn register(name: Str, terms: Str = minutely, due: Str) {
  expect ask("REGISTER {name} {terms}") == "OK next={today()}T{due}Z"
}

// ## Pings

// Sends a datagram, and returns the answer.
pub fn ping(text: Str, from: Str = "host") -> Text {
  udp_connect_to(from, 8091)
  exchange(from, text)
}

pub fn ping_at(sent: Str, text: Str) {
  wait_until(sent)
  expect ping(text) == "OK"
}

// Sends a datagram without waiting, which the system stamps even if the collector is paused.
pub fn send_stamped(text: Str) {
  Stamps.arrival_time.answer_next(now())
  udp_connect_to("host", 8091)
  _ = write_bytes("host", text, 0s)
}
