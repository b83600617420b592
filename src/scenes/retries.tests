// RETRIES, and the tries that it allows.
import tasks
import server/scenarios { move_clock, power_loss, start, wait }
import ../collector { Stamps }
import ./helpers {
  NoStamps, ask, job_line, jump_to, listing, nightly, ping, ping_at, register, wait_until,
  with_server,
}

with scenarios
with Stamps = NoStamps {}

test "retries are listed, and last through a restart or a new registration" {
  with_server(at: "2027-01-06T01:00:00Z", () => {
    register("backup", nightly, due: "02:30:00")
    jump_to("02:29:30")
    wait(1s)  // JOBS is stale until the next heartbeat.
    expect ask("RETRIES backup 2 15m") == "OK"
    for (request, reply) in [
      ("RETRIES backup 11 1m", "ERR count"),
      ("RETRIES backup -1 1m", "ERR count"),
      ("RETRIES backup 1 0s", "ERR duration"),
      ("RETRIES backup 1 367d", "ERR duration"),
      ("RETRIES backup 1", "ERR args"),
      ("RETRIES a/b 1 1m", "ERR name"),
      ("RETRIES nobody 1 1m", "ERR job"),
      ("REGISTER backup {nightly}", "OK next=2027-01-06T02:30:00Z"),
    ] {
      expect ask(request) == reply
      expect job_line().contains(" usual=30m0s retries=2/15m0s zone=UTC ")
    }

    power_loss()
    start([])
    expect job_line().contains(" usual=30m0s retries=2/15m0s zone=UTC ")
    expect ask("RETRIES backup 0 1s") == "OK"
    expect job_line().contains(" usual=30m0s zone=UTC ")
  })
}

test "retries don't apply to an occurrence that has already opened" {
  with_server(at: "2027-01-06T01:00:00Z", () => {
    register("backup", nightly, due: "02:30:00")
    jump_to("02:29:30")
    wait_until("02:29:55")
    expect ask("RETRIES backup 2 15m") == "OK"
    ping_at("02:30:01", "START backup a")
    ping_at("02:31:00", "FINISH backup a 1")
    expect job_line().contains(" latest=failed ")
    expect job_line().contains(" usual=30m0s retries=2/15m0s zone=UTC ")
  })
}

test "an occurrence stops waiting for a retry when it closes" {
  with_server(at: "2027-01-06T14:19:20Z", () => {
    register("sync", "10s 5s UTC * * * * *", due: "14:20:00")
    expect ask("RETRIES sync 3 5m") == "OK"
    ping_at("14:20:04", "FINISH sync a 1")
    for (time_of_day, stage) in [("14:20:45", "retrying"), ("14:20:55", "failed")] {
      wait_until(time_of_day)
      expect listing("HISTORY sync 1 2027-01-06T14:21:00Z")
        == ["2027-01-06T14:20:00Z {stage} run=a start=- finish=2027-01-06T14:20:04Z exit=1"]
    }

    ping_at("14:21:00", "START sync b")
    ping_at("14:21:03", "FINISH sync b 0")
    expect job_line()
      .contains(" latest=on_time verdict=on_time trouble=failed@2027-01-06T14:20:00Z ")
  })
}

test "an occurrence's tries are listed oldest first, and survive a power loss" {
  request = "TRIES backup 2027-01-06T02:30:00Z"
  with_server(at: "2027-01-06T01:00:00Z", () => {
    expect ask(request) == "ERR job"
    register("backup", nightly, due: "02:30:00")
    jump_to("02:29:30")
    expect ask("RETRIES backup 2 15m") == "OK"
    expect ask(request) == "ERR time"
    wait_until("02:29:55")
    expect listing(request).is_empty()

    ping_at("02:30:01", "START backup a")
    ping_at("02:31:00", "FINISH backup a 1")
    power_loss()
    start([])
    ping_at("02:31:10", "START backup b")
    expect listing(request) == [
      "run=a start=2027-01-06T02:30:01Z finish=2027-01-06T02:31:00Z exit=1",
      "run=b start=2027-01-06T02:31:10Z finish=-",
    ]
    expect ask("TRIES backup 2027-01-06T02:31:00Z") == "ERR time"
  })
}

test "of several runs that start at once, only as many as are allowed are tries" {
  with_server(() => {
    register("sync", due: "09:01:00")
    expect ask("RETRIES sync 1 10s") == "OK"
    move_clock(46s)
    wait_until("09:00:51")
    answers = simulate(only: [], () => tasks.map_index(3, i => ping("START sync r{i}", "host{i}")))
    expect answers == ["OK", "OK", "OK"]
    tries = listing("TRIES sync 2027-03-01T09:01:00Z")
    runs = (tries + listing("EXTRAS sync")).map(line => Text(line.cut(' ').0))
    expect tries.size == 2 and runs.sorted() == ["run=r0", "run=r1", "run=r2"]
  })
}

test "a try that runs out of time, and then reports a failure, begins a new wait" {
  with_server(at: "2027-01-07T08:14:30Z", () => {
    register("j", "2s 1s UTC * * * * *", due: "08:15:00")
    expect ask("RETRIES j 1 10s") == "OK"
    ping_at("08:15:01", "START j a")
    wait_until("08:15:10")
    expect job_line().contains(" latest=retrying ")
    ping_at("08:15:13", "FINISH j a 1")
    wait_until("08:15:20")
    expect job_line().contains(" latest=retrying ")
    wait_until("08:15:26")
    expect listing("HISTORY j") == [
      "2027-01-07T08:15:00Z failed run=a start=2027-01-07T08:15:01Z finish=2027-01-07T08:15:13Z exit=1",
    ]
  })
}

test "a history shows the newest try, even if an older one finishes after it" {
  newest = "run=b start=2027-01-07T08:15:03Z finish=2027-01-07T08:15:05Z exit=1 tries=2"
  with_server(at: "2027-01-07T08:14:30Z", () => {
    register("j", due: "08:15:00")
    expect ask("RETRIES j 1 10s") == "OK"
    ping_at("08:15:01", "START j a")
    ping_at("08:15:03", "START j b")
    ping_at("08:15:05", "FINISH j b 1")
    expect listing("HISTORY j") == ["2027-01-07T08:15:00Z running {newest}"]
    ping_at("08:15:07", "FINISH j a 2")
    expect listing("HISTORY j") == ["2027-01-07T08:15:00Z failed {newest}"]
  })
}
