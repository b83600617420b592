// Restarts, failed saves, dropped datagrams and pauses, for which no job may be blamed.
import sockets { Datagrams }
import server/scenarios {
  kill, main_host, move_clock, power_loss, send_sigterm, set_disk_fault, start, wait,
}
import ../collector { Stamps }
import ./helpers {
  NoStamps, jump_to, listing, ping, ping_at, register, send_stamped, wait_until, with_server,
}

with scenarios
with Stamps = NoStamps {}

type PauseStart = Int where 0 <= it <= 350     // tenths of a second after 09:00:55
type PauseLength = Int where 1 <= it <= 1_300  // tenths of a second

test "occurrences while the collector is down are unobserved, however it stopped" {
  with_server(() => {
    register("sync", due: "09:01:00")
    wait_until("09:01:30")
    match each(0..3) {
      0 => kill()
      1 => power_loss()
      else => send_sigterm()
    }

    wait_until("09:03:30")
    start([])
    wait_until("09:05:30")
    expect listing("HISTORY sync") == [
      "2027-03-01T09:05:00Z overdue",
      "2027-03-01T09:04:00Z missed",
      "2027-03-01T09:03:00Z unobserved",
      "2027-03-01T09:02:00Z unobserved",
      "2027-03-01T09:01:00Z missed",
    ]
  })
}

test "a job that repeats its start until the collector is back gets its run" {
  with_server(() => {
    register("sync", due: "09:01:00")
    wait_until("09:00:55")
    kill()
    wait_until("09:01:00")
    expect ping("START sync a") == ""
    wait_until("09:01:10")
    start([])
    ping_at("09:01:12", "START sync a")
    expect ping("START sync a") == "OK again"

    // What was known at the start has to be on disk.
    power_loss()
    start([])
    ping_at("09:01:35", "FINISH sync a")
    expect listing("HISTORY sync")
      == ["2027-03-01T09:01:00Z ran run=a start=2027-03-01T09:01:12Z finish=2027-03-01T09:01:35Z"]
    expect listing("EXTRAS sync").is_empty()
  })
}

test "after a day's downtime, a ping waits for the backlog and the longest history can be read" {
  with_server(() => {
    register("sync", due: "09:01:00")
    kill()
    wait_until("09:00:52")
    move_clock(24h)
    start([])
    wait(3s)
    expect ping("START sync a") == "OK"
    lines = listing("HISTORY sync 1000")
    expect lines.size == 1000 and lines[0].starts_with("2027-03-02T09:01:00Z running run=a")
    expect lines[1..].all(line => line.ends_with(" unobserved"))
  })
}

test "a few seconds in which nothing can be saved are downtime" {
  with_server(() => {
    register("sync", due: "09:01:00")
    wait_until("09:00:59")
    set_disk_fault(:full)
    wait(3s)
    set_disk_fault(:ok)
    wait_until("09:01:40")
    expect listing("HISTORY sync") == ["2027-03-01T09:01:00Z unobserved"]
  })
}

// The simulated system drops nothing, so this only says that it did. test/outages.py has real
// drops.
test "a datagram that the system dropped is downtime, but only for that moment" {
  with_server(() => {
    register("sync", due: "09:01:00")
    wait_until("09:00:55")

    // The count stays at 1 until the next occurrence's grace period is over.
    for _ in 0..90 { Datagrams.get_option.answer_next(:ok(:number(1))) }
    wait_until("09:02:30")
    expect listing("HISTORY sync")
      == ["2027-03-01T09:02:00Z overdue", "2027-03-01T09:01:00Z unobserved"]
  })
}

test "a drop is downtime for every ping that was still waiting to be read" {
  with_server(() => {
    register("sync", due: "09:01:00")
    wait_until("09:00:59")
    main_host().pause(3s)
    send_stamped("noise")
    wait_until("09:01:00")
    send_stamped("START sync a")
    send_stamped("noise")

    // The finish is dropped next, which the collector learns as it reads the first datagram. The
    // count then stays at 1 until the longest run is over.
    for _ in 0..32 { Datagrams.get_option.answer_next(:ok(:number(1))) }
    wait_until("09:01:40")
    expect listing("HISTORY sync")
      == ["2027-03-01T09:01:00Z unobserved run=a start=2027-03-01T09:01:00Z finish=-"]
  })
}

test "a drop doesn't go on being downtime if the clock is then set back" {
  with_server(() => {
    // The count stays at 1 until the occurrence's grace period is over.
    for _ in 0..32 { Datagrams.get_option.answer_next(:ok(:number(1))) }
    wait(3s)
    jump_to("08:00:40")
    register("sync", due: "08:01:00")
    wait_until("08:01:10")
    expect listing("HISTORY sync") == ["2027-03-01T08:01:00Z overdue"]
  })
}

test "a finish that's sent in time, while the collector is paused, isn't called abandoned" {
  with_server(() => {
    register("sync", "1s 1s UTC * * * * *", due: "09:01:00")
    ping_at("09:01:00", "START sync a")
    main_host().pause(each(4s, 7s, 12s))
    expect ping("FINISH sync a") == ""
    wait_until("09:01:20")
    expect listing("HISTORY sync") is [line]
      and line.starts_with("2027-03-01T09:01:00Z unobserved run=a ")
  })
}

test "a start that's sent in time, and held up until the occurrence closes, isn't called missed" {
  with_server(() => {
    register("sync", "1m 1s UTC * * * * *", due: "09:01:00")
    wait_until("09:01:47")
    main_host().pause(7s)
    expect ping("START sync a") == ""
    wait_until("09:03:00")
    expect listing("HISTORY sync 1 2027-03-01T09:02:00Z") == ["2027-03-01T09:01:00Z unobserved"]
  })
}

test "a run whose pings wait out a long pause isn't credited to a later occurrence" {
  with_server(() => {
    register("sync", due: "09:01:00")
    wait_until("09:00:59")
    main_host().pause(64s)
    for (time_of_day, text) in [("09:01:00", "START sync a"), ("09:01:04", "FINISH sync a")] {
      wait_until(time_of_day)
      send_stamped(text)
    }

    wait_until("09:02:40")
    expect listing("HISTORY sync") == [
      "2027-03-01T09:02:00Z unobserved",
      "2027-03-01T09:01:00Z on_time run=a start=2027-03-01T09:01:00Z finish=2027-03-01T09:01:04Z",
    ]
  })
}

// Each ping is sent just inside its deadline, so that any delay shows.
test "no pause changes a run's occurrence, its times or its verdict" (
  pause_start: PauseStart,
  pause_length: PauseLength,
) {
  set_time_limit(120s)
  with_server(() => {
    register("sync", due: "09:01:00")
    move_clock(48s)
    steps: List<(Duration, Text?)> = [
      (100ms * pause_start, none),
      (9500ms, "START sync a"),
      (34s + 200ms, "FINISH sync a"),
    ]

    for (after, text) in steps.sorted_by(it => it.0) {
      wait_until("09:00:55", plus: after)
      match text {
        some(datagram) => send_stamped(datagram)
        none => main_host().pause(100ms * pause_length)
      }
    }

    wait_until("09:00:56", plus: max(35s, 100ms * (pause_start + pause_length)))
    expect listing("HISTORY sync").filter(line => line.contains("run=")) == [
      "2027-03-01T09:01:00Z on_time run=a start=2027-03-01T09:01:04Z finish=2027-03-01T09:01:29Z",
    ]
  })
}
