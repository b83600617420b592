// SKIP, alone and with other SKIPs or pings at the same time.
import tasks
import server/scenarios {
  close, move_clock, power_loss, send_sigterm, set_disk_fault, start, wait, write_bytes,
}
import ../collector { Stamps }
import ./helpers {
  NoStamps, ask, exchange, job_line, jump_to, listing, moment, nightly, ping, register, wait_until,
  with_server,
}

with scenarios
with Stamps = NoStamps {}

const skip_two_nights = "SKIP backup 2027-01-07T02:00:00Z 2027-01-09T02:30:00Z"
const skip_field = "skip=2027-01-07T02:00:00Z/2027-01-09T02:30:00Z"

fn listed_skip() -> Text? {
  job_line().words().filter_map(word => word.strip_prefix("skip=").map(it => Text(it))).pop()
}

fn send_without_waiting(client: Str, request: Str) {
  expect write_bytes(client, "{request}\n", 0s).bytes().is_empty()
}

test "a period to skip is listed until it's canceled, and a refusal leaves it alone" {
  with_server(at: "2027-01-07T01:00:00Z", () => {
    register("backup", nightly, due: "02:30:00")
    expect ask(skip_two_nights) == "OK"
    line = "backup next=2027-01-07T02:30:00Z latest=- verdict=- trouble=- grace=10m0s"
      + " usual=30m0s {skip_field} zone=UTC schedule=30 2 * * *"
    expect job_line() == line
    for (request, reply) in [
      ("SKIP backup 2027-01-08T00:00:00Z 2027-01-07T00:00:00Z", "ERR time"),
      ("SKIP backup tonight tomorrow", "ERR time"),
      ("SKIP backup 2027-01-08T00:00:00Z", "ERR args"),
      ("SKIP a/b 2027-01-07T00:00:00Z 2027-01-08T00:00:00Z", "ERR name"),
      ("SKIP nobody 2027-01-07T00:00:00Z 2027-01-08T00:00:00Z", "ERR job"),
    ] {
      expect ask(request) == reply
      expect job_line() == line
    }

    expect ask("SKIP backup 2027-01-07T02:00:00Z 2027-01-07T02:00:00Z") == "OK"
    expect job_line().contains(" usual=30m0s zone=UTC ")
  })
}

test "a period to skip lasts through a new registration, and applies during downtime" {
  with_server(at: "2027-01-07T01:00:00Z", () => {
    register("backup", nightly, due: "02:30:00")
    expect ask(skip_two_nights) == "OK"
    expect ask("RETRIES backup 2 15m") == "OK"
    register("backup", nightly, due: "02:30:00")
    expect job_line().contains(" retries=2/15m0s {skip_field} zone=UTC ")

    jump_to("02:00:00")
    power_loss()
    jump_to("2027-01-09T03:00:00Z")
    start([])
    wait(1s)
    expect listing("HISTORY backup") == [
      "2027-01-09T02:30:00Z unsure",
      "2027-01-08T02:30:00Z skipped",
      "2027-01-07T02:30:00Z skipped",
    ]
  })
}

test "a start that races a SKIP is either a try or extra" {
  with_server(() => {
    register("sync", due: "09:01:00")
    move_clock(48s)
    wait_until("09:00:51")
    answers = simulate(
      only: [],
      () => tasks.all(
        () => ping("START sync a"),
        () => ask("SKIP sync 2027-03-01T09:00:00Z 2027-03-01T10:00:00Z"),
      ),
    )
    expect answers == ("OK", "OK")
    stage = listing("HISTORY sync")[0].words().list()[1]
    expect (stage, listing("EXTRAS sync").size) is ("running", 0) | ("skipped", 1)
  })
}

test "SKIPs that come at once, and each take several batches, both call off all that they cover" {
  set_time_limit(120s)
  with_server(() => {
    register("sync", "1d 1s UTC * * * * *", due: "09:01:00")
    jump_to("16:01:00")
    wait(3s)
    periods = ["09:02:00Z 2027-03-01T12:30:00Z", "12:31:00Z 2027-03-01T17:00:00Z"]
    replies = tasks.map_index(2, i => ask("SKIP sync 2027-03-01T{periods[i]}", from: "team{i}"))
    expect replies == ["OK", "OK"]

    // Either may begin last, and the first period is already over.
    expect listed_skip() is none | some("2027-03-01T12:31:00Z/2027-03-01T17:00:00Z")

    power_loss()
    start([])
    lines = listing("HISTORY sync 1000")
    expect lines.size == 421
    expect lines.filter(it => not it.ends_with(" skipped"))
      == ["2027-03-01T12:30:00Z unsure", "2027-03-01T09:01:00Z unsure"]
  })
}

test "a SKIP that's canceled or replaced while it's going doesn't come back" {
  (second, field) = each(
    ("2027-01-07T00:00:00Z 2027-01-07T00:00:00Z", "-"),
    ("2027-02-01T00:00:00Z 2027-02-02T00:00:00Z", "2027-02-01T00:00:00Z/2027-02-02T00:00:00Z"),
  )
  hangs_up = each(false, true)
  set_time_limit(120s)
  with_server(at: "2027-01-06T08:14:30Z", () => {
    // A day's history takes a SKIP several batches. The collector is up from 08:13:40.
    register("j", due: "08:15:00")
    jump_to("2027-01-07T08:13:40Z")
    wait_until("08:14:30")
    set_disk_fault(:slow(100ms))
    send_without_waiting("first", "SKIP j 2027-01-06T00:00:00Z 2028-01-01T00:00:00Z")
    wait(50ms)
    if hangs_up { close("first") }
    send_without_waiting("second", "SKIP j {second}")
    expect exchange("second", "", patience: 1m) == "OK"
    if not hangs_up { expect exchange("first", "", patience: 1m) == "OK" }

    wait_until("08:15:10")
    expect (listed_skip() else "-") == field
    expect listing("HISTORY j 2")
      == ["2027-01-07T08:15:00Z overdue", "2027-01-07T08:14:00Z skipped"]
  })
}

// The job has 420 occurrences with no verdict, the newest at 16:00, so a SKIP that goes back over
// 0, 300 or 410 of them takes one, two or three batches.
test "SKIPs that overlap act as if each came after the one that began before it" {
  set_time_limit(120s)
  reaches = [each(300, 410), each(0, 300, 410), each(0, 300)]
  hangs_up = each(false, true)
  newest = moment("2027-03-01T16:00:00Z")
  periods = [0, 1, 2].map(i => (newest + 30s - 1m * reaches[i], newest + 1h * (i + 1)))
  with_server(() => {
    register("sync", "1d 1s UTC * * * * *", due: "09:01:00")
    jump_to("16:00:00")
    wait(3s)
    set_disk_fault(:slow(100ms))
    for i, (from, until) in periods {
      send_without_waiting("team{i}", "SKIP sync {from} {until}")
      wait(10ms)
      if hangs_up and i < 2 { close("team{i}") }
    }

    // As soon as the last has its answer, all of them are done, and nothing changes afterwards.
    expect exchange("team2", "", patience: 1m) == "OK"
    for _ in 0..2 {
      expect listed_skip() == "{periods[2].0}/{periods[2].1}".replace(".000", "")
      expect listing("HISTORY sync 1000").count(it => it.ends_with(" skipped")) == reaches.max()
      wait(5s)
    }
  })
}

test "a fraction of a second counts in a period to skip, though it isn't listed" {
  with_server(at: "2027-01-07T08:14:30Z", () => {
    register("j", due: "08:15:00")
    expect ask("SKIP j 2027-01-07T08:15:00.5Z 2027-01-07T08:16:00.5Z") == "OK"
    expect listed_skip() == "2027-01-07T08:15:00Z/2027-01-07T08:16:00Z"
    wait_until("08:15:55")
    expect listing("HISTORY j") == ["2027-01-07T08:16:00Z skipped", "2027-01-07T08:15:00Z overdue"]
  })
}

test "a SKIP that's still waiting for its turn at a shutdown gets ERR busy" {
  with_server(() => {
    register("sync", "1d 1s UTC * * * * *", due: "09:01:00")
    jump_to("2027-03-03T16:00:00Z")
    wait(3s)
    set_disk_fault(:slow(400ms))
    for client in ["first", "second"] {
      send_without_waiting(client, "SKIP sync 2027-03-01T00:00:00Z 2027-03-05T00:00:00Z")
    }

    send_sigterm()
    expect exchange("first", "") == "ERR storage"  // It's only partly done.
    expect exchange("second", "") == "ERR busy"
  })
}
