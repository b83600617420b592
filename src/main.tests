// These tests run the real main on a simulated network, disk and clock. Each begins on 2027-03-01,
// just after 09:00 UTC.
import time
import server/scenarios {
  checkpoint, close, kill, power_loss, send_sigterm, set_disk_fault, start, wait, write_bytes,
}

with scenarios

fn with_server(scene: fn()) {
  scenarios.run(main, settings: ["--listen", "127.0.0.1:8090"], scene)
}

// Sends a request on a new connection, and returns the reply, which is empty if there's none.
fn send(client: Str, request: Str) -> Text {
  reply = write_bytes(client, "{request}\n", 2s)
  close(client)
  reply.bytes().utf8_lossy().trim_end()
}

fn wait_until(time_of_day: Str) {
  end = time.parse("2027-03-01T{time_of_day}Z") else panic("the test's time is malformed")
  wait(end - Moment.from_ms(checkpoint().at))
}

// Returns a listing's lines, with times cut down to the time of day.
fn list(request: Str) -> List<Text> {
  lines = send("reader", request)
    .replace("2027-03-01T", "")
    .replace("Z", "")
    .lines()
    .map(line => Text(line))
  expect lines[0].starts_with("OK {lines.size - 1} as_of=")
  copy lines[1..]
}

// Registers a job that's first due at 09:01, and whose longest run is 25 seconds.
fn register_minutely(name: Str) {
  expect send("team", "REGISTER {name} 5s 10s UTC * * * * *") == "OK next=2027-03-01T09:01:00Z"
}

test "a registration says when the job is next due" {
  with_server(() => {
    expect send("team", "REGISTER backup 10m 30m Europe/Berlin 30 2 * * *")
      == "OK next=2027-03-02T01:30:00Z"
    expect send("team", "REGISTER leap 10m 30m UTC 0 0 30 2 *") == "ERR schedule"
  })
}

test "a registration that can't be saved isn't acknowledged" {
  with_server(() => {
    set_disk_fault(:full)
    expect send("team", "REGISTER backup 10m 30m UTC @daily") == "ERR storage"
  })
}

test "a line that isn't a command closes the connection, and the lines after it aren't run" {
  with_server(() => {
    reply = write_bytes("stranger", "HELLO\nREGISTER backup 10m 30m UTC @daily\n", 1s)
    expect reply.bytes() == "ERR command\n"
    expect reply.is_closed()
  })
}

test "a shutdown doesn't wait for an idle client" {
  with_server(() => {
    expect write_bytes("team", "REGISTER\n", 1s).bytes() == "ERR args\n"
    since = checkpoint()
    send_sigterm()
    expect since.exit_codes() == [0] and checkpoint().at - since.at < 1000
  })
}

test "a history is read newest first, a page at a time" {
  with_server(() => {
    expect send("reader", "HISTORY sync") == "ERR job"
    for name in ["sync", "sync2"] { register_minutely(name) }
    wait_until("09:03:55")
    expect list("HISTORY sync 3") == ["09:04:00 waiting", "09:03:00 overdue", "09:02:00 missed"]
    expect list("HISTORY sync 3 2027-03-01T09:02:00Z") == ["09:01:00 missed"]
  })
}

test "occurrences while the collector is down are unobserved, however it stopped" {
  with_server(() => {
    register_minutely("sync")
    wait_until("09:01:30")
    match each(0..3) {
      0 => kill()
      1 => power_loss()
      else => send_sigterm()
    }

    wait_until("09:03:30")
    start([])
    wait_until("09:05:30")
    expect list("HISTORY sync") == [
      "09:05:00 overdue",
      "09:04:00 missed",
      "09:03:00 unobserved",
      "09:02:00 unobserved",
      "09:01:00 missed",
    ]
  })
}

test "a few seconds in which nothing can be saved are downtime" {
  with_server(() => {
    register_minutely("sync")
    wait_until("09:00:59")
    set_disk_fault(:full)
    wait(3s)
    set_disk_fault(:ok)
    wait_until("09:01:40")
    expect list("HISTORY sync") == ["09:01:00 unobserved"]
  })
}
