// JOBS gets `ERR stale` when what the collector knows is over a minute old.
import server/scenarios { kill, move_clock, set_disk_fault, start, wait }
import ../collector { Stamps }
import ./helpers {
  NoStamps, ask, exchange, job_line, moment, now, ping, register, wait_until, with_server,
}

with scenarios
with Stamps = NoStamps {}

type Setback = full_disk | bad_disk | slow_disk | downtime | slow_catch_up

// Returns how long ago a listing was true.
fn age_of(reply: Str) -> Duration {
  as_of = reply.words().get(2)?.strip_prefix("as_of=") else panic("it isn't a listing: {reply}")
  now() - moment(as_of)
}

test "JOBS is refused once nothing has been saved for a minute, and until something is" {
  fault = each(scenarios.DiskFault.full, scenarios.DiskFault.error)
  with_server(at: "2027-01-07T08:14:30Z", () => {
    register("j", due: "08:15:00")
    wait_until("08:14:46")
    expect ping("FINISH nobody a") == "ERR job"  // This makes a heartbeat at that second.
    set_disk_fault(fault)

    wait_until("08:15:30")
    expect exchange("alerts", "JOBS\n").lines() == [
      "OK 1 as_of=2027-01-07T08:14:46Z",
      "j next=2027-01-07T08:15:00Z latest=- verdict=- trouble=- grace=5s usual=10s zone=UTC schedule=* * * * *",
    ]

    wait_until("08:15:50")
    for (request, reply) in [
      ("JOBS", "ERR stale"),
      ("JOBS a", "ERR stale"),
      ("HISTORY j", "OK 0 as_of=2027-01-07T08:14:46Z"),
      ("EXTRAS j", "OK 0 as_of=2027-01-07T08:14:46Z"),
      ("TRIES j 2027-01-07T08:15:00Z", "ERR time"),
    ] {
      expect exchange("alerts", "{request}\n") == reply
    }

    wait_until("08:17:10")
    set_disk_fault(:ok)
    wait_until("08:17:15")
    expect job_line().contains(" latest=unsure verdict=unobserved trouble=- ")
  })
}

// A time is shown to the second, and a reply takes a little while to read, so 2 s are allowed.
test "whatever holds the collector up, JOBS tells me the last minute's news or none" {
  set_time_limit(120s)
  (setback, length, is_write_behind) = (each(Setback.all), each(20s, 57s, 70s), each(false, true))
  with_server(() => {
    register("sync", due: "09:01:00")
    match setback {
      :full_disk => set_disk_fault(:full, optional: true)
      :bad_disk => set_disk_fault(:error, optional: true)
      :slow_disk => set_disk_fault(:slow(length), optional: true)
      :downtime | :slow_catch_up => {
        kill()
        move_clock(length * 600)
        start([])
        if setback is :slow_catch_up { set_disk_fault(:slow(1s), optional: true) }
      }
    }

    if setback is :full_disk | :bad_disk | :slow_disk { wait(length) }
    age_before = age_of(ask("HISTORY sync", patience: 10m))
    requests = if is_write_behind { "JOBS\nRETRIES sync 1 1s" } else { "JOBS" }
    reply = ask(requests, patience: 10m).lines()[0]
    if reply == "ERR stale" { expect age_before > 59s } else { expect age_of(reply) <= 62s }
  })
}

test "setting the clock back doesn't make old news look fresh, or fresh news look old" {
  (back, can_save) = (each(20s, 70s, 1h), each(false, true))
  with_server(() => {
    register("sync", due: "09:01:00")
    if not can_save { set_disk_fault(:full) }
    move_clock(-back)
    for delay in [55s, 10s] {
      expect ask("JOBS").starts_with("OK 1 ")
      wait(delay)
    }

    expect ask("JOBS").starts_with(if can_save { "OK 1 " } else { "ERR stale" })
  })
}
