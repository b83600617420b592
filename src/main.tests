// Tests of the server as a process, and of its connections. Those of what it's for are in scenes/,
// by subject.
import server/scenarios {
  checkpoint, send_sigterm, set_disk_fault, udp_connect_to, wait, write_bytes,
}
import ./collector { Stamps }
import ./scenes/helpers { NoStamps, exchange, listing, register, settings, wait_until, with_server }

with scenarios
with Stamps = NoStamps {}

// Sends datagrams that aren't pings, without waiting.
fn flood(count: Int) {
  udp_connect_to("flood", 8091)
  for _ in 0..count { _ = write_bytes("flood", "noise", 0s) }
}

fn main_with_short_queue() -> u8 {
  run_server(queue_size: 20) catch _ { return 1 }
  0
}

test "a line that isn't a command closes the connection, and the lines after it aren't run" {
  with_server(() => {
    reply = write_bytes("stranger", "HELLO\nREGISTER backup 10m 30m UTC @daily\n", 1s)
    expect reply.bytes() == "ERR command\n"
    expect reply.is_closed()
  })
}

test "a shutdown doesn't wait for an idle client" {
  with_server(() => {
    expect write_bytes("team", "REGISTER\n", 1s).bytes() == "ERR args\n"
    since = checkpoint()
    send_sigterm()
    expect since.exit_codes() == [0] and checkpoint().at - since.at < 1000
  })
}

// This is here, and not with the other tests of downtime, since `run_server` is private.
test "a queue that overflows is downtime, and one that only backs up isn't" {
  (count, expected) =
    each((30, "2027-03-01T09:01:00Z unobserved"), (5, "2027-03-01T09:01:00Z overdue"))
  scenarios.run(main_with_short_queue, settings: settings, () => {
    register("sync", due: "09:01:00")
    wait_until("09:00:55")
    set_disk_fault(:slow(3s))
    wait(1500ms)  // A heartbeat is now being saved, so nothing leaves the queue.
    flood(count)
    set_disk_fault(:ok)
    wait_until("09:01:40")
    expect listing("HISTORY sync") == [expected]
  })
}

test "a minute of silence closes a connection, and a command keeps it open" {
  with_server(at: "2027-01-07T08:14:30Z", () => {
    register("j", due: "08:15:00")
    wait_until("08:15:00")
    for client in ["active", "silent"] { expect exchange(client, "JOBS zz\n").starts_with("OK 0 ") }
    wait_until("08:15:55")
    expect exchange("active", "JOBS zz\n").lines() is [line] and line.starts_with("OK 0 as_of=")

    wait_until("08:16:05")
    reply = write_bytes("silent", "", 100ms)
    expect reply.is_closed() and reply.bytes().is_empty()
    expect exchange("active", "JOBS zz\n").starts_with("OK 0 ")
  })
}
