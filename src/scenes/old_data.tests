// Data that older versions saved still opens, and reads as it should. Each folder is as the
// real server left it, less its padding. Its number is that of its version's newest layout in
// saved/.
import server/scenarios { start, wait, write_file }
import ../collector { Stamps }
import ../main
import ./helpers { NoStamps, ask, job_line, jump_to, listing, ping, ping_at, settings, wait_until }

with scenarios
with Stamps = NoStamps {}

// Its job `sync` missed 14:20 on 2027-01-06, and ran on time at 14:21 and 14:22.
const v2_before_trouble = embed "../../test/old_data/v2_before_trouble/"

// It was left at 16:19:06 on 2027-01-06, by a version with no exit codes either. Each of its jobs
// was due at 16:19, and all of their pings came two seconds later.
const v4_before_retries = embed "../../test/old_data/v4_before_retries/"

// It was left at 04:31:03 on 2027-01-07. Both of its jobs were due at 04:31.
const v6_before_skip = embed "../../test/old_data/v6_before_skip/"

// It was left at 08:35:52 on 2027-01-07, by a version that never called `unobserved` trouble, and
// had no index of skipped occurrences. The 08:35 runs of `broke` and `worked` were `unobserved`
// after a restart, and then sent the codes 1 and 0. `paused` was silent at 08:35, and skipped at
// 08:36.
const v7_first_with_skip = embed "../../test/old_data/v7_first_with_skip/"

fn with_old_data(files: [(Str, [u8])], at: Str, scene: fn()) {
  scenarios.run(main.main, autostart: false, settings: settings, () => {
    for (name, contents) in files { write_file("data/{name}", contents) }
    jump_to(at)
    start([])
    scene()
  })
}

test "the list of jobs shows a miss that an older version saved" {
  with_old_data(v2_before_trouble, at: "2027-01-06T14:22:10Z", () => {
    wait(1s)
    expect job_line()
      == "sync next=2027-01-06T14:23:00Z latest=on_time verdict=on_time trouble=missed@2027-01-06T14:20:00Z grace=1m0s usual=5s zone=UTC schedule=* * * * *"
  })
}

test "the runs that an older version saved are kept, and can finish" {
  with_old_data(v4_before_retries, at: "2027-01-06T16:19:10Z", () => {
    wait_until("16:19:20")
    for name in ["going", "unsure"] { expect ping("FINISH {name} a") == "OK" }
    expect ping("FINISH lone a") == "OK again"

    for (request, line) in [
      (
        "HISTORY going",
        "2027-01-06T16:19:00Z on_time run=a start=2027-01-06T16:19:02Z finish=2027-01-06T16:19:20Z",
      ),
      (
        "HISTORY unsure",
        "2027-01-06T16:19:00Z ran run=a start=2027-01-06T16:19:02Z finish=2027-01-06T16:19:20Z",
      ),
      ("HISTORY dead", "2027-01-06T16:19:00Z abandoned run=a start=2027-01-06T16:19:02Z finish=-"),
      ("HISTORY lone", "2027-01-06T16:19:00Z ran run=a start=- finish=2027-01-06T16:19:02Z"),
      ("TRIES dead 2027-01-06T16:19:00Z", "run=a start=2027-01-06T16:19:02Z finish=-"),
      ("EXTRAS lone", "run=b start=2027-01-06T16:19:02Z finish=-"),
    ] {
      expect listing(request) == [line]
    }
  })
}

test "the jobs that a version without SKIP saved read as they did, and can be skipped" {
  with_old_data(v6_before_skip, at: "2027-01-07T04:31:10Z", () => {
    wait(1s)
    expect listing("JOBS") == [
      "retried next=2027-01-08T04:31:00Z latest=retrying verdict=- trouble=- grace=1s usual=30m0s retries=2/15m0s zone=UTC schedule=31 4 * * *",
      "silent next=2027-01-08T04:31:00Z latest=overdue verdict=- trouble=overdue@2027-01-07T04:31:00Z grace=1s usual=30m0s zone=UTC schedule=31 4 * * *",
    ]

    for (name, stage) in [("retried", "retrying"), ("silent", "skipped")] {
      expect ask("SKIP {name} 2027-01-07T00:00:00Z 2027-01-08T00:00:00Z") == "OK"
      expect listing("HISTORY {name}")[0].words().get(1) == stage
    }
  })
}

test "an unobserved occurrence whose failure an older version saved is trouble" {
  with_old_data(v7_first_with_skip, at: "2027-01-07T08:35:55Z", () => {
    lines = listing("JOBS")
    expect lines[0].contains(" verdict=unobserved trouble=unobserved@2027-01-07T08:35:00Z ")
    expect lines[2].starts_with("worked ") and lines[2].contains(" verdict=unobserved trouble=- ")
  })
}

test "a lone finish is extra if it's nearest to an occurrence that an older version skipped" {
  with_old_data(v7_first_with_skip, at: "2027-01-07T08:35:55Z", () => {
    ping_at("08:36:02", "FINISH paused x 0")
    expect listing("HISTORY paused")
      == ["2027-01-07T08:36:00Z skipped", "2027-01-07T08:35:00Z overdue"]
  })
}
