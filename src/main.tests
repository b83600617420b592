// Tests of the server as a process, and of its connections. Those of what it's for are in scenes/,
// by subject.
import sockets { Datagrams }
import tasks
import time
import server/scenarios {
  checkpoint, close, kill, main_host, move_clock, power_loss, send_sigterm, set_disk_fault, start,
  udp_connect_to, wait, write_bytes, write_file,
}
import ./collector { Stamps }
import ./scenes/helpers {
  NoStamps, ask, exchange, job_line, jump_to, listing, nightly, now, ping, ping_at, register,
  restart_at, send_stamped, settings, slow_minutely, wait_until, with_server,
}

with scenarios
with Stamps = NoStamps {}

test "a line that isn't a command closes the connection, and the lines after it aren't run" {
  with_server(() => {
    reply = write_bytes("stranger", "HELLO\nREGISTER backup 10m 30m UTC @daily\n", 1s)
    expect reply.bytes() == "ERR command\n"
    expect reply.is_closed()
  })
}

test "a shutdown doesn't wait for an idle client" {
  with_server(() => {
    expect write_bytes("team", "REGISTER\n", 1s).bytes() == "ERR args\n"
    since = checkpoint()
    send_sigterm()
    expect since.exit_codes() == [0] and checkpoint().at - since.at < 1000
  })
}

test "occurrences while the collector is down are unobserved, however it stopped" {
  with_server(() => {
    register("sync", due: "09:01:00")
    wait_until("09:01:30")
    match each(0..3) {
      0 => kill()
      1 => power_loss()
      else => send_sigterm()
    }

    wait_until("09:03:30")
    start([])
    wait_until("09:05:30")
    expect listing("HISTORY sync") == [
      "2027-03-01T09:05:00Z overdue",
      "2027-03-01T09:04:00Z missed",
      "2027-03-01T09:03:00Z unobserved",
      "2027-03-01T09:02:00Z unobserved",
      "2027-03-01T09:01:00Z missed",
    ]
  })
}

test "a few seconds in which nothing can be saved are downtime" {
  with_server(() => {
    register("sync", due: "09:01:00")
    wait_until("09:00:59")
    set_disk_fault(:full)
    wait(3s)
    set_disk_fault(:ok)
    wait_until("09:01:40")
    expect listing("HISTORY sync") == ["2027-03-01T09:01:00Z unobserved"]
  })
}

// Sends datagrams that aren't pings, without waiting.
fn flood(count: Int) {
  udp_connect_to("flood", 8091)
  for _ in 0..count { _ = write_bytes("flood", "noise", 0s) }
}

fn main_with_short_queue() -> u8 {
  run_server(queue_size: 20) catch _ { return 1 }
  0
}

test "a queue that overflows is downtime, and one that only backs up isn't" {
  (count, expected) =
    each((30, "2027-03-01T09:01:00Z unobserved"), (5, "2027-03-01T09:01:00Z overdue"))
  scenarios.run(main_with_short_queue, settings: settings, () => {
    register("sync", due: "09:01:00")
    wait_until("09:00:55")
    set_disk_fault(:slow(3s))
    wait(1500ms)  // A heartbeat is now being saved, so nothing leaves the queue.
    flood(count)
    set_disk_fault(:ok)
    wait_until("09:01:40")
    expect listing("HISTORY sync") == [expected]
  })
}

// The simulated system drops nothing, so this only says that it did. test/outages.py has real
// drops.
test "a datagram that the system dropped is downtime, but only for that moment" {
  with_server(() => {
    register("sync", due: "09:01:00")
    wait_until("09:00:55")

    // The count stays at 1 until the next occurrence's grace period is over.
    for _ in 0..90 { Datagrams.get_option.answer_next(:ok(:number(1))) }
    wait_until("09:02:30")
    expect listing("HISTORY sync")
      == ["2027-03-01T09:02:00Z overdue", "2027-03-01T09:01:00Z unobserved"]
  })
}

test "a drop is downtime for every ping that was still waiting to be read" {
  with_server(() => {
    register("sync", due: "09:01:00")
    wait_until("09:00:59")
    main_host().pause(3s)
    send_stamped("noise")
    wait_until("09:01:00")
    send_stamped("START sync a")
    send_stamped("noise")

    // The finish is dropped next, which the collector learns as it reads the first datagram. The
    // count then stays at 1 until the longest run is over.
    for _ in 0..32 { Datagrams.get_option.answer_next(:ok(:number(1))) }
    wait_until("09:01:40")
    expect listing("HISTORY sync")
      == ["2027-03-01T09:01:00Z unobserved run=a start=2027-03-01T09:01:00Z finish=-"]
  })
}

test "a finish that's sent in time, while the collector is paused, isn't called abandoned" {
  with_server(() => {
    register("sync", "1s 1s UTC * * * * *", due: "09:01:00")
    ping_at("09:01:00", "START sync a")
    main_host().pause(each(4s, 7s, 12s))
    expect ping("FINISH sync a") == ""
    wait_until("09:01:20")
    expect listing("HISTORY sync") is [line]
      and line.starts_with("2027-03-01T09:01:00Z unobserved run=a ")
  })
}

test "a start that's sent in time, and held up until the occurrence closes, isn't called missed" {
  with_server(() => {
    register("sync", "1m 1s UTC * * * * *", due: "09:01:00")
    wait_until("09:01:47")
    main_host().pause(7s)
    expect ping("START sync a") == ""
    wait_until("09:03:00")
    expect listing("HISTORY sync 1 2027-03-01T09:02:00Z") == ["2027-03-01T09:01:00Z unobserved"]
  })
}

test "a run whose pings wait out a long pause isn't credited to a later occurrence" {
  with_server(() => {
    register("sync", due: "09:01:00")
    wait_until("09:00:59")
    main_host().pause(64s)
    for (time_of_day, text) in [("09:01:00", "START sync a"), ("09:01:04", "FINISH sync a")] {
      wait_until(time_of_day)
      send_stamped(text)
    }

    wait_until("09:02:40")
    expect listing("HISTORY sync") == [
      "2027-03-01T09:02:00Z unobserved",
      "2027-03-01T09:01:00Z on_time run=a start=2027-03-01T09:01:00Z finish=2027-03-01T09:01:04Z",
    ]
  })
}

type PauseStart = Int where 0 <= it <= 350     // tenths of a second after 09:00:55
type PauseLength = Int where 1 <= it <= 1_300  // tenths of a second

// Each ping is sent just inside its deadline, so that any delay shows.
test "no pause changes a run's occurrence, its times or its verdict" (
  pause_start: PauseStart,
  pause_length: PauseLength,
) {
  set_time_limit(120s)
  with_server(() => {
    register("sync", due: "09:01:00")
    move_clock(48s)
    steps: List<(Duration, Text?)> = [
      (100ms * pause_start, none),
      (9500ms, "START sync a"),
      (34s + 200ms, "FINISH sync a"),
    ]

    for (after, text) in steps.sorted_by(it => it.0) {
      wait_until("09:00:55", plus: after)
      match text {
        some(datagram) => send_stamped(datagram)
        none => main_host().pause(100ms * pause_length)
      }
    }

    wait_until("09:00:56", plus: max(35s, 100ms * (pause_start + pause_length)))
    expect listing("HISTORY sync").filter(line => line.contains("run=")) == [
      "2027-03-01T09:01:00Z on_time run=a start=2027-03-01T09:01:04Z finish=2027-03-01T09:01:29Z",
    ]
  })
}

test "a job that repeats its start until the collector is back gets its run" {
  with_server(() => {
    register("sync", due: "09:01:00")
    wait_until("09:00:55")
    kill()
    wait_until("09:01:00")
    expect ping("START sync a") == ""
    wait_until("09:01:10")
    start([])
    ping_at("09:01:12", "START sync a")
    expect ping("START sync a") == "OK again"

    // What was known at the start has to be on disk.
    power_loss()
    start([])
    ping_at("09:01:35", "FINISH sync a")
    expect listing("HISTORY sync")
      == ["2027-03-01T09:01:00Z ran run=a start=2027-03-01T09:01:12Z finish=2027-03-01T09:01:35Z"]
    expect listing("EXTRAS sync").is_empty()
  })
}

test "after a day's downtime, a ping waits for the backlog and the longest history can be read" {
  with_server(() => {
    register("sync", due: "09:01:00")
    kill()
    wait_until("09:00:52")
    move_clock(24h)
    start([])
    wait(3s)
    expect ping("START sync a") == "OK"
    lines = listing("HISTORY sync 1000")
    expect lines.size == 1000 and lines[0].starts_with("2027-03-02T09:01:00Z running run=a")
    expect lines[1..].all(line => line.ends_with(" unobserved"))
  })
}

const sync_line = "sync next=2027-01-06T14:23:00Z latest=on_time verdict=on_time"
  + " trouble=missed@2027-01-06T14:20:00Z grace=1m0s usual=5s zone=UTC schedule=* * * * *"

test "the list of jobs shows a miss that good runs follow" {
  with_server(at: "2027-01-06T14:19:20Z", () => {
    register("sync", "1m 5s UTC * * * * *", due: "14:20:00")
    wait_until("14:20:30")
    expect job_line().contains(" trouble=- ")
    wait_until("14:20:55")
    expect job_line().contains(" latest=waiting verdict=- trouble=overdue@2027-01-06T14:20:00Z ")

    for (time_of_day, text) in [
      ("14:21:00", "START sync a"),
      ("14:21:03", "FINISH sync a"),
      ("14:22:00", "START sync b"),
      ("14:22:03", "FINISH sync b"),
    ] {
      ping_at(time_of_day, text)
    }

    wait_until("14:22:09")
    expect job_line() == sync_line
    power_loss()
    start([])
    expect job_line() == sync_line
    register("sync", "1m 5s UTC * * * * *", due: "14:23:00")
    expect job_line() == sync_line
  })
}

// Each is a data folder that an older version left, less its padding. Its number is that of the
// version's newest layout in saved/.

// Its job `sync` missed 14:20 on 2027-01-06, and ran on time at 14:21 and 14:22.
const v2_before_trouble = embed "../test/old_data/v2_before_trouble/"

// It was left at 16:19:06 on 2027-01-06, by a version with no exit codes either. Each of its jobs
// was due at 16:19, and all of their pings came two seconds later.
const v4_before_retries = embed "../test/old_data/v4_before_retries/"

// It was left at 04:31:03 on 2027-01-07. Both of its jobs were due at 04:31.
const v6_before_skip = embed "../test/old_data/v6_before_skip/"

// It was left at 08:35:52 on 2027-01-07, by a version that never called `unobserved` trouble, and
// had no index of skipped occurrences. The 08:35 runs of `broke` and `worked` were `unobserved`
// after a restart, and then sent the codes 1 and 0. `paused` was silent at 08:35, and skipped at
// 08:36.
const v7_first_with_skip = embed "../test/old_data/v7_first_with_skip/"

fn with_old_data(files: [(Str, [u8])], at: Str, scene: fn()) {
  scenarios.run(main, autostart: false, settings: settings, () => {
    for (name, contents) in files { write_file("data/{name}", contents) }
    jump_to(at)
    start([])
    scene()
  })
}

test "the list of jobs shows a miss that an older version saved" {
  with_old_data(v2_before_trouble, at: "2027-01-06T14:22:10Z", () => {
    wait(1s)
    expect job_line() == sync_line
  })
}

test "the runs that an older version saved are kept, and can finish" {
  with_old_data(v4_before_retries, at: "2027-01-06T16:19:10Z", () => {
    wait_until("16:19:20")
    for name in ["going", "unsure"] { expect ping("FINISH {name} a") == "OK" }
    expect ping("FINISH lone a") == "OK again"

    for (request, line) in [
      (
        "HISTORY going",
        "2027-01-06T16:19:00Z on_time run=a start=2027-01-06T16:19:02Z finish=2027-01-06T16:19:20Z",
      ),
      (
        "HISTORY unsure",
        "2027-01-06T16:19:00Z ran run=a start=2027-01-06T16:19:02Z finish=2027-01-06T16:19:20Z",
      ),
      ("HISTORY dead", "2027-01-06T16:19:00Z abandoned run=a start=2027-01-06T16:19:02Z finish=-"),
      ("HISTORY lone", "2027-01-06T16:19:00Z ran run=a start=- finish=2027-01-06T16:19:02Z"),
      ("TRIES dead 2027-01-06T16:19:00Z", "run=a start=2027-01-06T16:19:02Z finish=-"),
      ("EXTRAS lone", "run=b start=2027-01-06T16:19:02Z finish=-"),
    ] {
      expect listing(request) == [line]
    }
  })
}

test "the jobs that a version without SKIP saved read as they did, and can be skipped" {
  with_old_data(v6_before_skip, at: "2027-01-07T04:31:10Z", () => {
    wait(1s)
    expect listing("JOBS") == [
      "retried next=2027-01-08T04:31:00Z latest=retrying verdict=- trouble=- grace=1s usual=30m0s retries=2/15m0s zone=UTC schedule=31 4 * * *",
      "silent next=2027-01-08T04:31:00Z latest=overdue verdict=- trouble=overdue@2027-01-07T04:31:00Z grace=1s usual=30m0s zone=UTC schedule=31 4 * * *",
    ]

    for (name, stage) in [("retried", "retrying"), ("silent", "skipped")] {
      expect ask("SKIP {name} 2027-01-07T00:00:00Z 2027-01-08T00:00:00Z") == "OK"
      expect listing("HISTORY {name}")[0].words().get(1) == stage
    }
  })
}

test "a run that reports a failure is failed, and its first code stands" {
  set_time_limit(120s)
  with_server(at: "2027-01-06T01:00:00Z", () => {
    register("backup", nightly, due: "02:30:00")
    jump_to("02:29:30")
    ping_at("02:30:01", "START backup a")
    for code in ["256", "-1", "x"] { expect ping("FINISH backup a {code}") == "ERR code" }
    expect job_line().contains(" latest=running ")

    line = "2027-01-06T02:30:00Z failed run=a start=2027-01-06T02:30:01Z finish=2027-01-06T02:31:00Z exit=3"
    ping_at("02:31:00", "FINISH backup a 3")
    expect listing("HISTORY backup") == [line]
    expect job_line().contains(" latest=failed verdict=failed trouble=failed@2027-01-06T02:30:00Z ")
    expect ping("FINISH backup a 0") == "OK again"
    expect listing("HISTORY backup") == [line]

    ping_at("03:00:00", "FINISH backup b 0")
    expect listing("EXTRAS backup") == ["run=b start=- finish=2027-01-06T03:00:00Z exit=0"]
  })
}

test "retries are listed, and last through a restart or a new registration" {
  with_server(at: "2027-01-06T01:00:00Z", () => {
    register("backup", nightly, due: "02:30:00")
    jump_to("02:29:30")
    wait(1s)  // JOBS is stale until the next heartbeat.
    expect ask("RETRIES backup 2 15m") == "OK"
    for (request, reply) in [
      ("RETRIES backup 11 1m", "ERR count"),
      ("RETRIES backup -1 1m", "ERR count"),
      ("RETRIES backup 1 0s", "ERR duration"),
      ("RETRIES backup 1 367d", "ERR duration"),
      ("RETRIES backup 1", "ERR args"),
      ("RETRIES a/b 1 1m", "ERR name"),
      ("RETRIES nobody 1 1m", "ERR job"),
      ("REGISTER backup {nightly}", "OK next=2027-01-06T02:30:00Z"),
    ] {
      expect ask(request) == reply
      expect job_line().contains(" usual=30m0s retries=2/15m0s zone=UTC ")
    }

    power_loss()
    start([])
    expect job_line().contains(" usual=30m0s retries=2/15m0s zone=UTC ")
    expect ask("RETRIES backup 0 1s") == "OK"
    expect job_line().contains(" usual=30m0s zone=UTC ")
  })
}

test "retries don't apply to an occurrence that has already opened" {
  with_server(at: "2027-01-06T01:00:00Z", () => {
    register("backup", nightly, due: "02:30:00")
    jump_to("02:29:30")
    wait_until("02:29:55")
    expect ask("RETRIES backup 2 15m") == "OK"
    ping_at("02:30:01", "START backup a")
    ping_at("02:31:00", "FINISH backup a 1")
    expect job_line().contains(" latest=failed ")
    expect job_line().contains(" usual=30m0s retries=2/15m0s zone=UTC ")
  })
}

test "an occurrence stops waiting for a retry when it closes" {
  with_server(at: "2027-01-06T14:19:20Z", () => {
    register("sync", "10s 5s UTC * * * * *", due: "14:20:00")
    expect ask("RETRIES sync 3 5m") == "OK"
    ping_at("14:20:04", "FINISH sync a 1")
    for (time_of_day, stage) in [("14:20:45", "retrying"), ("14:20:55", "failed")] {
      wait_until(time_of_day)
      expect listing("HISTORY sync 1 2027-01-06T14:21:00Z")
        == ["2027-01-06T14:20:00Z {stage} run=a start=- finish=2027-01-06T14:20:04Z exit=1"]
    }

    ping_at("14:21:00", "START sync b")
    ping_at("14:21:03", "FINISH sync b 0")
    expect job_line()
      .contains(" latest=on_time verdict=on_time trouble=failed@2027-01-06T14:20:00Z ")
  })
}

test "an occurrence's tries are listed oldest first, and survive a power loss" {
  request = "TRIES backup 2027-01-06T02:30:00Z"
  with_server(at: "2027-01-06T01:00:00Z", () => {
    expect ask(request) == "ERR job"
    register("backup", nightly, due: "02:30:00")
    jump_to("02:29:30")
    expect ask("RETRIES backup 2 15m") == "OK"
    expect ask(request) == "ERR time"
    wait_until("02:29:55")
    expect listing(request).is_empty()

    ping_at("02:30:01", "START backup a")
    ping_at("02:31:00", "FINISH backup a 1")
    power_loss()
    start([])
    ping_at("02:31:10", "START backup b")
    expect listing(request) == [
      "run=a start=2027-01-06T02:30:01Z finish=2027-01-06T02:31:00Z exit=1",
      "run=b start=2027-01-06T02:31:10Z finish=-",
    ]
    expect ask("TRIES backup 2027-01-06T02:31:00Z") == "ERR time"
  })
}

test "of several runs that start at once, only as many as are allowed are tries" {
  with_server(() => {
    register("sync", due: "09:01:00")
    expect ask("RETRIES sync 1 10s") == "OK"
    move_clock(46s)
    wait_until("09:00:51")
    answers = simulate(only: [], () => tasks.map_index(3, i => ping("START sync r{i}", "host{i}")))
    expect answers == ["OK", "OK", "OK"]
    tries = listing("TRIES sync 2027-03-01T09:01:00Z")
    runs = (tries + listing("EXTRAS sync")).map(line => Text(line.cut(' ').0))
    expect tries.size == 2 and runs.sorted() == ["run=r0", "run=r1", "run=r2"]
  })
}

const skip_two_nights = "SKIP backup 2027-01-07T02:00:00Z 2027-01-09T02:30:00Z"
const skip_field = "skip=2027-01-07T02:00:00Z/2027-01-09T02:30:00Z"

test "a period to skip is listed until it's canceled, and a refusal leaves it alone" {
  with_server(at: "2027-01-07T01:00:00Z", () => {
    register("backup", nightly, due: "02:30:00")
    expect ask(skip_two_nights) == "OK"
    line = "backup next=2027-01-07T02:30:00Z latest=- verdict=- trouble=- grace=10m0s"
      + " usual=30m0s {skip_field} zone=UTC schedule=30 2 * * *"
    expect job_line() == line
    for (request, reply) in [
      ("SKIP backup 2027-01-08T00:00:00Z 2027-01-07T00:00:00Z", "ERR time"),
      ("SKIP backup tonight tomorrow", "ERR time"),
      ("SKIP backup 2027-01-08T00:00:00Z", "ERR args"),
      ("SKIP a/b 2027-01-07T00:00:00Z 2027-01-08T00:00:00Z", "ERR name"),
      ("SKIP nobody 2027-01-07T00:00:00Z 2027-01-08T00:00:00Z", "ERR job"),
    ] {
      expect ask(request) == reply
      expect job_line() == line
    }

    expect ask("SKIP backup 2027-01-07T02:00:00Z 2027-01-07T02:00:00Z") == "OK"
    expect job_line().contains(" usual=30m0s zone=UTC ")
  })
}

test "a period to skip lasts through a new registration, and applies during downtime" {
  with_server(at: "2027-01-07T01:00:00Z", () => {
    register("backup", nightly, due: "02:30:00")
    expect ask(skip_two_nights) == "OK"
    expect ask("RETRIES backup 2 15m") == "OK"
    register("backup", nightly, due: "02:30:00")
    expect job_line().contains(" retries=2/15m0s {skip_field} zone=UTC ")

    jump_to("02:00:00")
    power_loss()
    jump_to("2027-01-09T03:00:00Z")
    start([])
    wait(1s)
    expect listing("HISTORY backup") == [
      "2027-01-09T02:30:00Z unsure",
      "2027-01-08T02:30:00Z skipped",
      "2027-01-07T02:30:00Z skipped",
    ]
  })
}

test "SKIPs that come at once, and each take several changes, both call off all that they cover" {
  set_time_limit(120s)
  with_server(() => {
    register("sync", "1d 1s UTC * * * * *", due: "09:01:00")
    jump_to("16:01:00")
    wait(3s)
    periods = ["09:02:00Z 2027-03-01T12:30:00Z", "12:31:00Z 2027-03-01T17:00:00Z"]
    replies = tasks.map_index(2, i => ask("SKIP sync 2027-03-01T{periods[i]}", from: "team{i}"))
    expect replies == ["OK", "OK"]

    // Either may begin last, and the first period is already over.
    expect listed_skip() is none | some("2027-03-01T12:31:00Z/2027-03-01T17:00:00Z")

    power_loss()
    start([])
    lines = listing("HISTORY sync 1000")
    expect lines.size == 421
    expect lines.filter(it => not it.ends_with(" skipped"))
      == ["2027-03-01T12:30:00Z unsure", "2027-03-01T09:01:00Z unsure"]
  })
}

test "a start that races a SKIP is either a try or extra" {
  with_server(() => {
    register("sync", due: "09:01:00")
    move_clock(48s)
    wait_until("09:00:51")
    answers = simulate(
      only: [],
      () => tasks.all(
        () => ping("START sync a"),
        () => ask("SKIP sync 2027-03-01T09:00:00Z 2027-03-01T10:00:00Z"),
      ),
    )
    expect answers == ("OK", "OK")
    stage = listing("HISTORY sync")[0].words().list()[1]
    expect (stage, listing("EXTRAS sync").size) is ("running", 0) | ("skipped", 1)
  })
}

test "JOBS is refused once nothing has been saved for a minute, and until something is" {
  fault = each(scenarios.DiskFault.full, scenarios.DiskFault.error)
  with_server(at: "2027-01-07T08:14:30Z", () => {
    register("j", due: "08:15:00")
    wait_until("08:14:46")
    expect ping("FINISH nobody a") == "ERR job"  // This makes a heartbeat at that second.
    set_disk_fault(fault)

    wait_until("08:15:30")
    expect exchange("alerts", "JOBS\n").lines() == [
      "OK 1 as_of=2027-01-07T08:14:46Z",
      "j next=2027-01-07T08:15:00Z latest=- verdict=- trouble=- grace=5s usual=10s zone=UTC schedule=* * * * *",
    ]

    wait_until("08:15:50")
    for (request, reply) in [
      ("JOBS", "ERR stale"),
      ("JOBS a", "ERR stale"),
      ("HISTORY j", "OK 0 as_of=2027-01-07T08:14:46Z"),
      ("EXTRAS j", "OK 0 as_of=2027-01-07T08:14:46Z"),
      ("TRIES j 2027-01-07T08:15:00Z", "ERR time"),
    ] {
      expect exchange("alerts", "{request}\n") == reply
    }

    wait_until("08:17:10")
    set_disk_fault(:ok)
    wait_until("08:17:15")
    expect job_line().contains(" latest=unsure verdict=unobserved trouble=- ")
  })
}

type Setback = full_disk | bad_disk | slow_disk | downtime | slow_catch_up

// Returns how long ago a listing was true.
fn age_of(reply: Str) -> Duration {
  as_of = reply.words().get(2)?.strip_prefix("as_of=") else panic("it isn't a listing: {reply}")
  now() - (time.parse(as_of) else panic("its time is malformed"))
}

// A time is shown to the second, and a reply takes a little while to read, so 2 s are allowed.
test "whatever holds the collector up, JOBS tells me the last minute's news or none" {
  set_time_limit(120s)
  (setback, length, is_write_behind) = (each(Setback.all), each(20s, 57s, 70s), each(false, true))
  with_server(() => {
    register("sync", due: "09:01:00")
    match setback {
      :full_disk => set_disk_fault(:full, optional: true)
      :bad_disk => set_disk_fault(:error, optional: true)
      :slow_disk => set_disk_fault(:slow(length), optional: true)
      :downtime | :slow_catch_up => {
        kill()
        move_clock(length * 600)
        start([])
        if setback is :slow_catch_up { set_disk_fault(:slow(1s), optional: true) }
      }
    }

    if setback is :full_disk | :bad_disk | :slow_disk { wait(length) }
    age_before = age_of(ask("HISTORY sync", patience: 10m))
    requests = if is_write_behind { "JOBS\nRETRIES sync 1 1s" } else { "JOBS" }
    reply = ask(requests, patience: 10m).lines()[0]
    if reply == "ERR stale" { expect age_before > 59s } else { expect age_of(reply) <= 62s }
  })
}

test "an unobserved occurrence is trouble once its run reports a failure" {
  (code, trouble) = each((1, "unobserved@2027-01-07T08:15:00Z"), (0, "-"))
  with_server(at: "2027-01-07T08:14:30Z", () => {
    register("j", due: "08:15:00")
    ping_at("08:15:01", "START j a")
    restart_at("08:15:03")
    wait_until("08:15:30")
    expect job_line().contains(" verdict=unobserved trouble=- ")

    ping_at("08:15:35", "FINISH j a {code}")
    expect listing("HISTORY j") == [
      "2027-01-07T08:15:00Z unobserved run=a start=2027-01-07T08:15:01Z finish=2027-01-07T08:15:35Z exit={code}",
    ]
    expect job_line().contains(" verdict=unobserved trouble={trouble} ")
  })
}

test "an unobserved occurrence whose failure an older version saved is trouble" {
  with_old_data(v7_first_with_skip, at: "2027-01-07T08:35:55Z", () => {
    lines = listing("JOBS")
    expect lines[0].contains(" verdict=unobserved trouble=unobserved@2027-01-07T08:35:00Z ")
    expect lines[2].starts_with("worked ") and lines[2].contains(" verdict=unobserved trouble=- ")
  })
}

// README.md gives this as a limit.
test "an extra run's failure isn't trouble, even after an unobserved occurrence" {
  with_server(at: "2027-01-07T08:14:30Z", () => {
    register("j", due: "08:15:00")
    restart_at("08:15:03")
    ping_at("08:15:35", "START j a")
    ping_at("08:15:36", "FINISH j a 1")
    expect listing("HISTORY j") == ["2027-01-07T08:15:00Z unobserved"]
    expect listing("EXTRAS j")
      == ["run=a start=2027-01-07T08:15:35Z finish=2027-01-07T08:15:36Z exit=1"]
    expect job_line().contains(" trouble=- ")
  })
}

const skip_0816 = "SKIP j 2027-01-07T08:16:00Z 2027-01-07T08:17:00Z"

test "a lone finish on a skipped night is extra, and the miss before it stays" {
  with_server(at: "2027-01-07T08:14:30Z", () => {
    register("j", due: "08:15:00")
    expect ask(skip_0816) == "OK"
    ping_at("08:16:02", "FINISH j x 0")
    expect listing("EXTRAS j") == ["run=x start=- finish=2027-01-07T08:16:02Z exit=0"]
    expect job_line().contains(" trouble=overdue@2027-01-07T08:15:00Z ")
    wait_until("08:16:20")
    expect job_line().contains(" trouble=missed@2027-01-07T08:15:00Z ")
  })
}

test "a lone finish is only extra if the skipped occurrence was expected to finish nearer" {
  (time_of_day, stage, extra_runs) = each(("08:16:09", "ran", 0), ("08:16:11", "overdue", 1))
  with_server(at: "2027-01-07T08:14:30Z", () => {
    register("j", slow_minutely, due: "08:15:00")
    expect ask(skip_0816) == "OK"
    ping_at(time_of_day, "FINISH j x 0")
    expect listing("HISTORY j 1 2027-01-07T08:16:00Z")[0].words().get(1) == stage
    expect listing("EXTRAS j").size == extra_runs
  })
}

test "a skipped night's lone finish doesn't satisfy the next one" {
  with_server(at: "2027-01-07T08:14:30Z", () => {
    register("j", slow_minutely, due: "08:15:00")
    expect ask("SKIP j 2027-01-07T08:15:00Z 2027-01-07T08:16:00Z") == "OK"
    ping_at("08:15:55", "FINISH j x 0")
    expect listing("EXTRAS j") == ["run=x start=- finish=2027-01-07T08:15:55Z exit=0"]
    wait_until("08:16:15")
    expect listing("HISTORY j") == ["2027-01-07T08:16:00Z overdue", "2027-01-07T08:15:00Z skipped"]
  })
}

test "a lone finish is extra if it's nearest to an occurrence that an older version skipped" {
  with_old_data(v7_first_with_skip, at: "2027-01-07T08:35:55Z", () => {
    ping_at("08:36:02", "FINISH paused x 0")
    expect listing("HISTORY paused")
      == ["2027-01-07T08:36:00Z skipped", "2027-01-07T08:35:00Z overdue"]
  })
}

fn send_without_waiting(client: Str, request: Str) {
  expect write_bytes(client, "{request}\n", 0s).bytes().is_empty()
}

fn listed_skip() -> Text? {
  job_line().words().filter_map(word => word.strip_prefix("skip=").map(it => Text(it))).pop()
}

test "a SKIP that's canceled or replaced while it's going doesn't come back" {
  (second, field) = each(
    ("2027-01-07T00:00:00Z 2027-01-07T00:00:00Z", "-"),
    ("2027-02-01T00:00:00Z 2027-02-02T00:00:00Z", "2027-02-01T00:00:00Z/2027-02-02T00:00:00Z"),
  )
  hangs_up = each(false, true)
  set_time_limit(120s)
  with_server(at: "2027-01-06T08:14:30Z", () => {
    // A day's history takes a SKIP several changes. The collector is up from 08:13:40.
    register("j", due: "08:15:00")
    jump_to("2027-01-07T08:13:40Z")
    wait_until("08:14:30")
    set_disk_fault(:slow(100ms))
    send_without_waiting("first", "SKIP j 2027-01-06T00:00:00Z 2028-01-01T00:00:00Z")
    wait(50ms)
    if hangs_up { close("first") }
    send_without_waiting("second", "SKIP j {second}")
    expect exchange("second", "", patience: 1m) == "OK"
    if not hangs_up { expect exchange("first", "", patience: 1m) == "OK" }

    wait_until("08:15:10")
    expect (listed_skip() else "-") == field
    expect listing("HISTORY j 2")
      == ["2027-01-07T08:15:00Z overdue", "2027-01-07T08:14:00Z skipped"]
  })
}

// The job has 420 occurrences with no verdict, the newest at 16:00, so a SKIP that goes back over
// 0, 300 or 410 of them takes one, two or three changes.
test "SKIPs that overlap act as if each came after the one that began before it" {
  set_time_limit(120s)
  reaches = [each(300, 410), each(0, 300, 410), each(0, 300)]
  hangs_up = each(false, true)
  newest = time.parse("2027-03-01T16:00:00Z") else panic("the test's time is malformed")
  periods = [0, 1, 2].map(i => (newest + 30s - 1m * reaches[i], newest + 1h * (i + 1)))
  with_server(() => {
    register("sync", "1d 1s UTC * * * * *", due: "09:01:00")
    jump_to("16:00:00")
    wait(3s)
    set_disk_fault(:slow(100ms))
    for i, (from, until) in periods {
      send_without_waiting("team{i}", "SKIP sync {from} {until}")
      wait(10ms)
      if hangs_up and i < 2 { close("team{i}") }
    }

    // As soon as the last has its answer, all of them are done, and nothing changes afterwards.
    expect exchange("team2", "", patience: 1m) == "OK"
    for _ in 0..2 {
      expect listed_skip() == "{periods[2].0}/{periods[2].1}".replace(".000", "")
      expect listing("HISTORY sync 1000").count(it => it.ends_with(" skipped")) == reaches.max()
      wait(5s)
    }
  })
}

// README.md gives this as a limit.
test "a quick run with no start is credited to the miss before it" {
  with_server(at: "2027-01-07T08:14:30Z", () => {
    register("j", slow_minutely, due: "08:15:00")
    ping_at("08:16:05", "FINISH j x 0")
    wait_until("08:16:15")
    expect listing("HISTORY j") == [
      "2027-01-07T08:16:00Z overdue",
      "2027-01-07T08:15:00Z ran run=x start=- finish=2027-01-07T08:16:05Z exit=0",
    ]
  })
}

test "setting the clock back doesn't make old news look fresh, or fresh news look old" {
  (back, can_save) = (each(20s, 70s, 1h), each(false, true))
  with_server(() => {
    register("sync", due: "09:01:00")
    if not can_save { set_disk_fault(:full) }
    move_clock(-back)
    for delay in [55s, 10s] {
      expect ask("JOBS").starts_with("OK 1 ")
      wait(delay)
    }

    expect ask("JOBS").starts_with(if can_save { "OK 1 " } else { "ERR stale" })
  })
}
