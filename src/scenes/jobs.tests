// Registering, listing and retiring jobs.
import tasks
import server/scenarios { move_clock, power_loss, set_disk_fault, start }
import ../collector { Stamps }
import ./helpers {
  NoStamps, ask, job_line, listing, ping, ping_at, register, wait_until, with_server,
}

with scenarios
with Stamps = NoStamps {}

test "a registration says when the job is next due" {
  with_server(() => {
    expect ask("REGISTER backup 10m 30m Europe/Berlin 30 2 * * *") == "OK next=2027-03-02T01:30:00Z"
    expect ask("REGISTER leap 10m 30m UTC 0 0 30 2 *") == "ERR schedule"
  })
}

test "registering again, just before the job is due, still gives that time as its next" {
  with_server(() => {
    register("sync", due: "09:01:00")
    wait_until("09:00:55")
    expect listing("JOBS") is [line] and line.starts_with("sync next=2027-03-01T09:01:00Z ")
    register("sync", due: "09:01:00")
  })
}

test "teams that register one job at once leave it with one schedule" {
  with_server(() => {
    replies = simulate(
      only: [],
      () => tasks.map_index(3, i => ask("REGISTER sync 5s 10s UTC * * * * *", from: "team{i}")),
    )
    expect replies.all(reply => reply == "OK next=2027-03-01T09:01:00Z")
    move_clock(48s)
    wait_until("09:01:07")
    expect listing("HISTORY sync") == ["2027-03-01T09:01:00Z overdue"]
  })
}

test "a registration that can't be saved isn't acknowledged" {
  with_server(() => {
    set_disk_fault(:full)
    expect ask("REGISTER backup 10m 30m UTC @daily") == "ERR storage"
  })
}

test "whatever fails, an acknowledged registration is kept" {
  set_time_limit(120s)
  with_server(() => {
    reply = simulate(() => ask("REGISTER sync 5s 10s UTC @daily"))
    power_loss()
    start([])
    if reply.starts_with("OK") { expect listing("HISTORY sync").is_empty() }
  })
}

test "the list of jobs says when each is next due, and how it has been doing" {
  with_server(() => {
    expect listing("JOBS").is_empty()
    register("sync", due: "09:01:00")
    expect ask("REGISTER backup 10m 1h Asia/Tokyo 30 2 * * mon-fri").starts_with("OK")
    wait_until("09:02:20")
    expect listing("JOBS") == [
      "backup next=2027-03-01T17:30:00Z latest=- verdict=- trouble=- grace=10m0s usual=1h0m0s zone=Asia/Tokyo schedule=30 2 * * 1-5",
      "sync next=2027-03-01T09:03:00Z latest=overdue verdict=missed trouble=overdue@2027-03-01T09:02:00Z grace=5s usual=10s zone=UTC schedule=* * * * *",
    ]

    wait_until("09:02:55")
    expect listing("JOBS backup") is [line]
      and line.starts_with("sync next=2027-03-01T09:03:00Z latest=waiting")
  })
}

test "a history is read newest first, a page at a time" {
  with_server(() => {
    expect ask("HISTORY sync") == "ERR job"
    for name in ["sync", "sync2"] { register(name, due: "09:01:00") }
    wait_until("09:03:55")
    expect listing("HISTORY sync 3") == [
      "2027-03-01T09:04:00Z waiting",
      "2027-03-01T09:03:00Z overdue",
      "2027-03-01T09:02:00Z missed",
    ]
    expect listing("HISTORY sync 3 2027-03-01T09:02:00Z") == ["2027-03-01T09:01:00Z missed"]
  })
}

test "a retired job finishes its run, keeps its history, and can come back" {
  with_server(() => {
    expect ask("RETIRE sync") == "ERR job"
    register("sync", due: "09:01:00")
    ping_at("09:01:00", "START sync a")
    expect ask("RETIRE sync") == "OK"
    expect ping("FINISH sync a") == "OK"
    expect listing("JOBS").is_empty()

    wait_until("09:03:30")
    register("sync", due: "09:04:00")
    wait_until("09:04:10")
    expect listing("HISTORY sync") == [
      "2027-03-01T09:04:00Z overdue",
      "2027-03-01T09:01:00Z on_time run=a start=2027-03-01T09:01:00Z finish=2027-03-01T09:01:00Z",
    ]
  })
}

test "a retired job can be given retries and a period to skip, and comes back with them" {
  with_server(at: "2027-01-07T08:14:30Z", () => {
    register("j", due: "08:15:00")
    expect ask("RETIRE j") == "OK"
    expect ask("RETRIES j 2 15m") == "OK"
    expect ask("SKIP j 2027-01-07T08:15:00Z 2027-01-07T08:16:00Z") == "OK"
    expect listing("JOBS").is_empty()

    register("j", due: "08:15:00")
    expect job_line().contains(" retries=2/15m0s skip=2027-01-07T08:15:00Z/2027-01-07T08:16:00Z ")
    wait_until("08:15:10")
    expect listing("HISTORY j") == ["2027-01-07T08:15:00Z skipped"]
  })
}
