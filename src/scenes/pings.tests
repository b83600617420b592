// How pings are answered, timed and kept, and what they make of an occurrence.
import tasks
import server/scenarios { move_clock, power_loss, set_disk_fault, start, wait }
import ../collector { Stamps }
import ./helpers { NoStamps, ask, listing, now, ping, ping_at, register, wait_until, with_server }

with scenarios
with Stamps = NoStamps {}

test "only a ping is answered" {
  with_server(() => {
    register("a", due: "09:01:00")
    expect ping("START a 1") == "OK"
    expect ping("START a 1") == "OK again"
    expect ping("START b 1") == "ERR job"
    expect ping("ERR job\n") == ""
    expect ping("START a {"1".repeat(600)}") == ""
  })
}

test "pings give each occurrence its verdict" {
  with_server(() => {
    register("sync", due: "09:01:00")
    for (time_of_day, text) in [
      ("09:01:01", "START sync a"),
      ("09:01:09", "FINISH sync a"),
      ("09:02:20", "START sync b"),
      ("09:02:30", "FINISH sync b"),
      ("09:03:00", "START sync c"),
      ("09:04:10", "FINISH sync d"),
      ("09:06:45", "START sync e"),
      ("09:07:00", "START sync f"),
      ("09:07:05", "FINISH sync e"),
    ] {
      ping_at(time_of_day, text)
    }

    expect listing("HISTORY sync") == [
      "2027-03-01T09:07:00Z running run=f start=2027-03-01T09:07:00Z finish=-",
      "2027-03-01T09:06:00Z overlapping run=e start=2027-03-01T09:06:45Z finish=2027-03-01T09:07:05Z",
      "2027-03-01T09:05:00Z missed",
      "2027-03-01T09:04:00Z ran run=d start=- finish=2027-03-01T09:04:10Z",
      "2027-03-01T09:03:00Z abandoned run=c start=2027-03-01T09:03:00Z finish=-",
      "2027-03-01T09:02:00Z late run=b start=2027-03-01T09:02:20Z finish=2027-03-01T09:02:30Z",
      "2027-03-01T09:01:00Z on_time run=a start=2027-03-01T09:01:01Z finish=2027-03-01T09:01:09Z",
    ]
  })
}

test "runs that match no occurrence are listed apart, newest first" {
  with_server(() => {
    expect ask("EXTRAS sync") == "ERR job"
    register("sync", due: "09:01:00")
    ping_at("09:00:10", "START sync z")
    wait_until("09:00:20")
    for run in ["a", "z"] { expect ping("FINISH sync {run}") == "OK" }
    expect listing("EXTRAS sync") == [
      "run=a start=- finish=2027-03-01T09:00:20Z",
      "run=z start=2027-03-01T09:00:10Z finish=2027-03-01T09:00:20Z",
    ]
    expect listing("EXTRAS sync 1").size == 1 and listing("HISTORY sync").is_empty()
  })
}

test "of several runs that start at once, exactly one gets the occurrence" {
  with_server(() => {
    register("sync", due: "09:01:00")
    move_clock(48s)  // Skipping heartbeats makes each run short, so that more orders are tried.
    wait_until("09:00:51")
    answers =
      simulate(only: [], () => tasks.map_index(4, i => ping("START sync r{i / 2}", "host{i}")))
    expect answers.sorted() == ["OK", "OK", "OK again", "OK again"]
    expect listing("HISTORY sync") is [line]
      and line.starts_with("2027-03-01T09:01:00Z running run=r")
  })
}

test "a ping that the system stamped in the future is timed by when it's read" {
  ahead = each(1h, 2s)
  with_server(at: "2027-01-06T08:59:30Z", () => {
    register("tick", "20s 5s UTC * * * * *", due: "09:00:00")
    wait_until("09:00:05")
    Stamps.arrival_time.answer_next(now() + ahead)
    expect ping("START tick a") == "OK"
    expect listing("HISTORY tick")
      == ["2027-01-06T09:00:00Z running run=a start=2027-01-06T09:00:05Z finish=-"]
  })
}

test "a slow disk doesn't make a ping late" {
  with_server(() => {
    register("sync", due: "09:01:00")
    wait_until("09:00:58")
    set_disk_fault(:slow(4s))
    wait_until("09:01:04")
    expect ping("START sync a") == ""
    set_disk_fault(:ok)
    wait_until("09:01:15")
    _ = ping("FINISH sync a")
    expect listing("HISTORY sync") == [
      "2027-03-01T09:01:00Z on_time run=a start=2027-03-01T09:01:04Z finish=2027-03-01T09:01:15Z",
    ]
  })
}

// A finish that the network loses looks just like a run that died, so that's left to the next test.
test "whatever fails here, an acknowledged ping is kept, and a job that ran isn't blamed" {
  set_time_limit(120s)
  with_server(() => {
    register("sync", "20s 10s UTC * * * * *", due: "09:01:00")
    wait_until("09:01:00")
    (started, finished) = simulate(
      except: [:lost_request],
      () => (ping("START sync a", "first"), ping("FINISH sync a", "second")),
    )
    wait(3m)
    power_loss()
    start([])

    lines = listing("HISTORY sync 1 2027-03-01T09:02:00Z")
    words = lines[0].words().list()
    expect words[1] is "on_time" | "ran" | "unobserved"
    if started == "OK" { expect words[3] != "start=-" }
    if finished == "OK" { expect words[1] != "unobserved" and words[4] != "finish=-" }
  })
}

test "a job that repeats its unanswered pings is on time, whichever datagrams are lost" {
  with_server(() => {
    register("sync", "20s 10s UTC * * * * *", due: "09:01:00")
    wait_until("09:01:00")
    simulate(only: [:lost_request], () => {
      for verb in ["START", "FINISH"] {
        while not ping("{verb} sync a", from: verb).starts_with("OK") {}
      }
    })

    expect listing("HISTORY sync") is [line]
      and line.starts_with("2027-03-01T09:01:00Z on_time run=a ")
    expect listing("EXTRAS sync").is_empty()
  })
}

test "a bad exit code is refused before an unknown job or a repeat, and leading zeros are fine" {
  with_server(at: "2027-01-07T08:14:30Z", () => {
    register("j", due: "08:15:00")
    expect ask("RETIRE j") == "OK"
    for (text, answer) in [
      ("FINISH nobody a 256", "ERR code"),
      ("FINISH nobody a 0", "ERR job"),
      ("FINISH j a 007", "OK"),
      ("FINISH j a 256", "ERR code"),
      ("FINISH j a 0", "OK again"),
    ] {
      expect ping(text) == answer
    }

    expect listing("EXTRAS j") is [line] and line.ends_with(" exit=7")
  })
}
