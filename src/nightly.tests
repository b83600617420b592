// Follows one job that's due at 02:30, and checks what a reader is told. Its grace period is 10
// minutes, and its longest run is 70.
import time
import ./bench { Bench, origin }
import ./reports

// Returns that time of day, on a day of January 2027. The 6th is a Wednesday.
fn at(time_of_day: Str, day: Int = 6) -> Duration {
  (time.parse("2027-01-0{day}T{time_of_day}Z") else panic("the test's time is malformed")) - origin
}

fn registered_at(now: Duration, cron: Str = "30 2 * * *") -> Bench {
  var bench = Bench {}
  bench.restart_at(now)
  bench.register(cron, grace: 10m, usual: 30m)
  bench
}

// The collector was down from 02:25 to 02:45.
fn after_outage() -> Bench {
  var bench = registered_at(at("02:20:00"))
  bench.listen_until(at("02:25:00"))
  bench.restart_at(at("02:45:00"))
  bench
}

fn Bench.restart_briefly(edit self, now: Duration) {
  @listen_until(now)
  @restart_at(now)
}

fn Bench.listing(self, query: reports.Query) -> Text {
  reports.one_job(@state, "job", query).lines()[1..].join("\n")
}

fn Bench.jobs(self) -> Text { reports.all_jobs(@state, none).lines()[1..].join("\n") }

fn Bench.history(self) -> Text { @listing(:history(20, none)) }

fn Bench.tries(self) -> Text { @listing(:tries(origin + at("02:30:00"))) }

fn Bench.extras(self) -> Text { @listing(:extras(20)) }

test "a start that's sent again after an outage gets the occurrence" {
  (before, verdict) = each((after_outage(), "ran"), (registered_at(at("02:20:00")), "late"))
  var bench = before
  bench.start(at("02:45:05"), "a")
  expect bench.stages() == "running:a"
  expect bench.ping(at("02:45:05"), :start, "a") == :repeated
  if each(false, true) { bench.restart_briefly(at("03:00:00")) }
  bench.finish(at("03:05:00"), "a")
  expect bench.history()
    == "2027-01-06T02:30:00Z {verdict} run=a start=2027-01-06T02:45:05Z finish=2027-01-06T03:05:00Z"
  expect bench.extras() == ""
}

test "a run that starts after an outage, and never finishes, is judged like any other" {
  (restarts, stage, trouble) =
    each((false, "abandoned:a", "abandoned@2027-01-06T02:30:00Z"), (true, "unobserved:a", "-"))
  var bench = after_outage()
  bench.start(at("02:45:05"), "a")
  if restarts { bench.restart_briefly(at("03:00:00")) }
  bench.listen_until(at("03:55:00"))
  expect bench.stages() == "running:a"
  bench.listen_until(at("03:55:10"))
  expect bench.stages() == stage and bench.trouble() == trouble
}

test "a run that starts after an outage can overlap another" {
  var bench = after_outage()
  bench.start(at("02:45:05"), "a")
  bench.start(at("02:50:00"), "b")
  bench.finish(at("03:05:00"), "a")
  expect bench.stages() == "overlapping:a"
  expect bench.extras() == "run=b start=2027-01-06T02:50:00Z finish=-"
}

test "an occurrence that's already unobserved takes no start, and is no trouble" {
  var bench = after_outage()
  bench.listen_until(at("03:50:00"))
  expect bench.stages() == "unsure" and bench.trouble() == "-"
  bench.listen_until(at("03:50:01"))
  expect bench.stages() == "unobserved" and bench.trouble() == "-"
  bench.start(at("03:51:00"), "a")
  expect bench.stages() == "unobserved" and bench.trouble() == "-"
  expect bench.extras() == "run=a start=2027-01-06T03:51:00Z finish=-"
}

test "when an overdue occurrence gets a run, the trouble before it shows again" {
  var bench = registered_at(at("02:20:00", day: 5))
  bench.start(at("02:30:01", day: 5), "a")
  bench.listen_until(at("02:35:00"))
  expect bench.trouble() == "abandoned@2027-01-05T02:30:00Z"
  bench.listen_until(at("02:41:00"))
  expect bench.trouble() == "overdue@2027-01-06T02:30:00Z"
  bench.start(at("02:50:00"), "b")
  expect bench.trouble() == "abandoned@2027-01-05T02:30:00Z"
}

// It was due on Wednesdays, was silent on the 6th, and was made daily that noon.
fn made_daily() -> Bench {
  var bench = registered_at(at("01:00:00"), cron: "30 2 * * 3")
  bench.listen_until(at("12:00:00"))
  bench.register("30 2 * * *", grace: 10m, usual: 30m)
  bench
}

test "an occurrence takes a start until the first one of a new schedule opens" {
  var bench = made_daily()
  bench.start(at("02:29:45", day: 7), "a")
  bench.finish(at("03:00:00", day: 7), "a")
  expect bench.stages() == "late:a overdue"
}

test "an occurrence is missed one longest run after the first one of a new schedule opens" {
  var bench = made_daily()
  bench.listen_until(at("03:39:45", day: 7))
  expect bench.stages() == "overdue overdue"
  bench.listen_until(at("03:39:55", day: 7))
  expect bench.stages() == "missed overdue"
}

test "a code that comes after the verdict, or from an extra run, is only shown" {
  var bench = registered_at(at("02:20:00"))
  bench.start(at("02:30:01"), "a")
  bench.start(at("03:41:00"), "b")
  for run in ["a", "b"] { bench.finish(at("03:45:00"), run, code: 9) }
  expect bench.history()
    == "2027-01-06T02:30:00Z abandoned run=a start=2027-01-06T02:30:01Z finish=2027-01-06T03:45:00Z exit=9"
  expect bench.extras() == "run=b start=2027-01-06T03:41:00Z finish=2027-01-06T03:45:00Z exit=9"
}

// It may try twice more, with a wait of 15 minutes, and its first try has just started.
fn with_retries() -> Bench {
  var bench = registered_at(at("01:00:00"))
  bench.set_retries(2, 15m)
  bench.start(at("02:30:01"), "a")
  bench
}

fn Bench.stages_at(edit self, time_of_day: Str) -> Text {
  @listen_until(at(time_of_day))
  @stages()
}

test "a retry that succeeds makes its occurrence recovered" {
  var bench = with_retries()
  bench.finish(at("02:31:00"), "a", code: 1)
  expect bench.jobs().contains(" latest=retrying verdict=- trouble=- ")
  if each(false, true) { bench.restart_briefly(at("02:40:00")) }
  bench.start(at("02:45:00"), "b")
  bench.finish(at("03:10:00"), "b", code: 0)
  expect bench.history()
    == "2027-01-06T02:30:00Z recovered run=b start=2027-01-06T02:45:00Z finish=2027-01-06T03:10:00Z exit=0 tries=2"
  expect bench.tries()
    == "run=a start=2027-01-06T02:30:01Z finish=2027-01-06T02:31:00Z exit=1\n"
      + "run=b start=2027-01-06T02:45:00Z finish=2027-01-06T03:10:00Z exit=0"
  expect bench.extras() == "" and bench.trouble() == "-"

  for run in ["a", "b"] {
    expect bench.ping(at("02:30:01", day: 7), :start, run) == :repeated
  }

  expect bench.stages() == "recovered:a:b waiting"
}

test "a failure that isn't retried within the wait is failed, even after downtime" {
  var bench = with_retries()
  bench.finish(at("02:31:00"), "a", code: 1)
  if each(false, true) {
    bench.listen_until(at("02:35:00"))
    bench.restart_at(at("02:50:00"))
  } else {
    expect bench.stages_at("02:45:55") == "retrying:a"
    bench.listen_until(at("02:46:05"))
  }

  expect bench.stages() == "failed:a"
  bench.start(at("02:51:00"), "b")
  expect bench.extras() == "run=b start=2027-01-06T02:51:00Z finish=-"
}

fn on_last_try() -> Bench {
  var bench = with_retries()
  bench.finish(at("02:31:00"), "a", code: 1)
  bench.start(at("02:32:00"), "b")
  bench.finish(at("02:33:00"), "b", code: 1)
  bench.start(at("02:47:00"), "c")
  bench
}

test "the last try's failure gives the verdict at once" {
  var bench = on_last_try()
  bench.finish(at("02:48:00"), "c", code: 137)
  expect bench.history()
    == "2027-01-06T02:30:00Z failed run=c start=2027-01-06T02:47:00Z finish=2027-01-06T02:48:00Z exit=137 tries=3"
  bench.start(at("02:49:00"), "d")
  expect bench.extras() == "run=d start=2027-01-06T02:49:00Z finish=-"
}

test "if the last try never finishes, an earlier failure makes it failed" {
  var bench = on_last_try()
  expect bench.stages_at("03:56:55") == "running:a:b:c"
  bench.listen_until(at("03:57:05"))
  expect bench.history()
    == "2027-01-06T02:30:00Z failed run=c start=2027-01-06T02:47:00Z finish=- tries=3"
}

test "a silent try is abandoned one wait after its longest run, unless there was downtime" {
  restart = each("", "03:00:00", "03:45:00")
  var bench = with_retries()
  if restart == "03:00:00" { bench.restart_briefly(at(restart)) }
  expect bench.stages_at("03:39:55") == "running:a"
  expect bench.stages_at("03:40:05") == "retrying:a"
  if restart == "03:45:00" { bench.restart_briefly(at(restart)) }
  expect bench.stages_at("03:54:55") == "retrying:a"
  expect bench.stages_at("03:55:05") == if restart == "" { "abandoned:a" } else { "unobserved:a" }
}

test "a try that outlasts its longest run still counts during the wait" {
  var bench = with_retries()
  bench.finish(at("03:50:00"), "a")
  expect bench.history()
    == "2027-01-06T02:30:00Z on_time run=a start=2027-01-06T02:30:01Z finish=2027-01-06T03:50:00Z"
}

test "a retry is taken while the first try may still be going" {
  var bench = with_retries()
  bench.start(at("02:35:00"), "b")
  bench.finish(at("03:00:00"), "b", code: 0)
  expect bench.history()
    == "2027-01-06T02:30:00Z recovered run=b start=2027-01-06T02:35:00Z finish=2027-01-06T03:00:00Z exit=0 tries=2"

  // An older try's success comes too late to be the one that's shown.
  line = bench.history()
  bench.finish(at("03:00:00"), "a", code: 0)
  expect bench.history() == line
}

test "a first try that succeeds after a retry has started is overlapping" {
  line = "2027-01-06T02:30:00Z overlapping run=a start=2027-01-06T02:30:01Z finish=2027-01-06T03:00:00Z exit=0 tries=2"
  var bench = with_retries()
  bench.start(at("02:35:00"), "b")
  bench.finish(at("03:00:00"), "a", code: 0)
  expect bench.history() == line
  bench.finish(at("03:05:00"), "b", code: 1)
  expect bench.history() == line
  expect bench.tries().lines()[1]
    == "run=b start=2027-01-06T02:35:00Z finish=2027-01-06T03:05:00Z exit=1"
}

test "a retry counts even if its start is lost" {
  var bench = with_retries()
  bench.finish(at("03:00:00"), "b", code: 0)
  expect bench.history()
    == "2027-01-06T02:30:00Z recovered run=b start=- finish=2027-01-06T03:00:00Z exit=0 tries=2"
}

// It's registered at 01:00 on the 7th.
fn on_thursday() -> Bench { registered_at(at("01:00:00", day: 7)) }

// Calls off the 7th and the 8th. The period ends just as the job is due on the 9th.
fn Bench.skip_two_nights(edit self) { @skip(at("02:00:00", day: 7), at("02:30:00", day: 9)) }

test "skipped nights are no trouble, and the job is then watched again" {
  var bench = on_thursday()
  bench.skip_two_nights()
  bench.listen_until(at("03:00:00", day: 8))
  expect bench.jobs().contains(" latest=skipped verdict=skipped trouble=- ")
  bench.listen_until(at("02:29:59", day: 9))
  expect bench.jobs().contains(" skip=")
  bench.listen_until(at("02:30:00", day: 9))
  expect not bench.jobs().contains("skip=")

  bench.listen_until(at("03:00:00", day: 9))
  expect bench.history().lines() == [
    "2027-01-09T02:30:00Z overdue",
    "2027-01-08T02:30:00Z skipped",
    "2027-01-07T02:30:00Z skipped",
  ]
  expect bench.trouble() == "overdue@2027-01-09T02:30:00Z" and not bench.jobs().contains("skip=")
}

test "a run on a skipped night is extra" {
  var bench = on_thursday()
  bench.skip_two_nights()
  bench.start(at("02:30:01", day: 7), "a")
  bench.finish(at("02:31:00", day: 7), "a", code: 1)
  expect bench.history() == "2027-01-07T02:30:00Z skipped"
  expect bench.listing(:tries(origin + at("02:30:00", day: 7))) == ""
  expect bench.extras() == "run=a start=2027-01-07T02:30:01Z finish=2027-01-07T02:31:00Z exit=1"

  bench.finish(at("03:00:00", day: 7), "b")
  expect bench.stages() == "skipped" and bench.extras().starts_with("run=b start=- ")
}

test "an occurrence that has a try goes on, and the next is skipped as it opens" {
  var bench = on_thursday()
  bench.start(at("02:30:01", day: 7), "a")
  bench.listen_until(at("02:35:00", day: 7))
  bench.skip_two_nights()
  expect bench.stages() == "running:a"
  bench.finish(at("03:00:00", day: 7), "a", code: 0)
  expect bench.stages() == "on_time:a"
  bench.listen_until(at("02:29:55", day: 8))
  expect bench.stages() == "on_time:a skipped"
  expect bench.jobs().contains(" next=2027-01-08T02:30:00Z ")
}

test "two equal times cancel a SKIP, but bring back no occurrence that has opened" {
  (time_of_day, stage) = each(("01:05:00", "overdue"), ("02:29:55", "skipped"))
  var bench = on_thursday()
  bench.skip_two_nights()
  bench.listen_until(at(time_of_day, day: 7))
  bench.skip(at("02:00:00", day: 7), at("02:00:00", day: 7))
  expect bench.jobs().contains(" usual=30m0s zone=UTC ")
  bench.listen_until(at("03:00:00", day: 7))
  expect bench.stages() == stage
}

test "a SKIP that comes after the alert clears it, for that job alone" {
  var bench = on_thursday()
  bench.register("30 2 * * *", grace: 10m, usual: 30m, job: "job2")
  bench.listen_until(at("03:00:00", day: 7))
  expect bench.trouble() == "overdue@2027-01-07T02:30:00Z"
  bench.skip(at("02:30:00", day: 7), at("04:00:00", day: 7))
  expect bench.history() == "2027-01-07T02:30:00Z skipped"
  expect bench.jobs().lines()[0].contains(" latest=skipped verdict=skipped trouble=- ")
  expect bench.stages("job2") == "overdue"
}

test "a lone finish on a skipped night isn't taken for a very late run of the night before" {
  var bench = registered_at(at("01:00:00"))
  bench.skip_two_nights()
  bench.finish(at("03:00:00", day: 7), "a")
  expect bench.stages() == "overdue skipped" and bench.extras().starts_with("run=a start=- ")
}
