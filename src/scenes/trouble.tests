// The field `trouble` in JOBS, on which alerts rest.
import server/scenarios { power_loss, start }
import ../collector { Stamps }
import ./helpers {
  NoStamps, job_line, jump_to, listing, nightly, ping, ping_at, register, restart_at, wait_until,
  with_server,
}

with scenarios
with Stamps = NoStamps {}

const sync_line = "sync next=2027-01-06T14:23:00Z latest=on_time verdict=on_time"
  + " trouble=missed@2027-01-06T14:20:00Z grace=1m0s usual=5s zone=UTC schedule=* * * * *"

test "the list of jobs shows a miss that good runs follow" {
  with_server(at: "2027-01-06T14:19:20Z", () => {
    register("sync", "1m 5s UTC * * * * *", due: "14:20:00")
    wait_until("14:20:30")
    expect job_line().contains(" trouble=- ")
    wait_until("14:20:55")
    expect job_line().contains(" latest=waiting verdict=- trouble=overdue@2027-01-06T14:20:00Z ")

    for (time_of_day, text) in [
      ("14:21:00", "START sync a"),
      ("14:21:03", "FINISH sync a"),
      ("14:22:00", "START sync b"),
      ("14:22:03", "FINISH sync b"),
    ] {
      ping_at(time_of_day, text)
    }

    wait_until("14:22:09")
    expect job_line() == sync_line
    power_loss()
    start([])
    expect job_line() == sync_line
    register("sync", "1m 5s UTC * * * * *", due: "14:23:00")
    expect job_line() == sync_line
  })
}

test "a run that reports a failure is failed, and its first code stands" {
  set_time_limit(120s)
  with_server(at: "2027-01-06T01:00:00Z", () => {
    register("backup", nightly, due: "02:30:00")
    jump_to("02:29:30")
    ping_at("02:30:01", "START backup a")
    for code in ["256", "-1", "x"] { expect ping("FINISH backup a {code}") == "ERR code" }
    expect job_line().contains(" latest=running ")

    line = "2027-01-06T02:30:00Z failed run=a start=2027-01-06T02:30:01Z finish=2027-01-06T02:31:00Z exit=3"
    ping_at("02:31:00", "FINISH backup a 3")
    expect listing("HISTORY backup") == [line]
    expect job_line().contains(" latest=failed verdict=failed trouble=failed@2027-01-06T02:30:00Z ")
    expect ping("FINISH backup a 0") == "OK again"
    expect listing("HISTORY backup") == [line]

    ping_at("03:00:00", "FINISH backup b 0")
    expect listing("EXTRAS backup") == ["run=b start=- finish=2027-01-06T03:00:00Z exit=0"]
  })
}

test "an unobserved occurrence is trouble once its run reports a failure" {
  (code, trouble) = each((1, "unobserved@2027-01-07T08:15:00Z"), (0, "-"))
  with_server(at: "2027-01-07T08:14:30Z", () => {
    register("j", due: "08:15:00")
    ping_at("08:15:01", "START j a")
    restart_at("08:15:03")
    wait_until("08:15:30")
    expect job_line().contains(" verdict=unobserved trouble=- ")

    ping_at("08:15:35", "FINISH j a {code}")
    expect listing("HISTORY j") == [
      "2027-01-07T08:15:00Z unobserved run=a start=2027-01-07T08:15:01Z finish=2027-01-07T08:15:35Z exit={code}",
    ]
    expect job_line().contains(" verdict=unobserved trouble={trouble} ")
  })
}

// README.md gives this as a limit.
test "an extra run's failure isn't trouble, even after an unobserved occurrence" {
  with_server(at: "2027-01-07T08:14:30Z", () => {
    register("j", due: "08:15:00")
    restart_at("08:15:03")
    ping_at("08:15:35", "START j a")
    ping_at("08:15:36", "FINISH j a 1")
    expect listing("HISTORY j") == ["2027-01-07T08:15:00Z unobserved"]
    expect listing("EXTRAS j")
      == ["run=a start=2027-01-07T08:15:35Z finish=2027-01-07T08:15:36Z exit=1"]
    expect job_line().contains(" trouble=- ")
  })
}

// README.md gives this as a limit.
test "an occurrence that goes bad after a newer one doesn't replace it as the trouble" {
  with_server(at: "2027-01-07T08:14:30Z", () => {
    register("j", "5s 45s UTC * * * * *", due: "08:15:00")
    ping_at("08:15:01", "START j a")
    ping_at("08:16:00", "START j b")
    ping_at("08:16:01", "FINISH j b 1")
    wait_until("08:16:40")
    expect listing("HISTORY j") == [
      "2027-01-07T08:16:00Z failed run=b start=2027-01-07T08:16:00Z finish=2027-01-07T08:16:01Z exit=1",
      "2027-01-07T08:15:00Z abandoned run=a start=2027-01-07T08:15:01Z finish=-",
    ]
    expect job_line().contains(" verdict=failed trouble=failed@2027-01-07T08:16:00Z ")
  })
}
