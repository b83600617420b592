// These tests run the real main on a simulated network, disk and clock. Each begins on 2027-03-01,
// just after 09:00 UTC.
import server/scenarios { checkpoint, send_sigterm, set_disk_fault, write_bytes }

with scenarios

fn with_server(scene: fn()) {
  scenarios.run(main, settings: ["--listen", "127.0.0.1:8090"], scene)
}

// Sends a request on the named connection, and returns the reply, which is empty if there's none.
fn send(connection: Str, request: Str) -> Text {
  write_bytes(connection, "{request}\n", 2s).bytes().utf8_lossy().trim_end()
}

test "a registration says when the job is next due" {
  with_server(() => {
    expect send("team", "REGISTER backup 10m 30m Europe/Berlin 30 2 * * *")
      == "OK next=2027-03-02T01:30:00Z"
    expect send("team", "REGISTER leap 10m 30m UTC 0 0 30 2 *") == "ERR schedule"
  })
}

test "a registration that can't be saved isn't acknowledged" {
  with_server(() => {
    set_disk_fault(:full)
    expect send("team", "REGISTER backup 10m 30m UTC @daily") == "ERR storage"
  })
}

test "a line that isn't a command closes the connection, and the lines after it aren't run" {
  with_server(() => {
    reply = write_bytes("stranger", "HELLO\nREGISTER backup 10m 30m UTC @daily\n", 1s)
    expect reply.bytes() == "ERR command\n"
    expect reply.is_closed()
  })
}

test "a shutdown doesn't wait for an idle client" {
  with_server(() => {
    expect send("team", "REGISTER") == "ERR args"
    since = checkpoint()
    send_sigterm()
    expect since.exit_codes() == [0] and checkpoint().at - since.at < 1000
  })
}
