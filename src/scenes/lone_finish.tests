// Which occurrence gets a finish whose start wasn't heard.
import server/scenarios
import ../collector { Stamps }
import ./helpers {
  NoStamps, ask, job_line, listing, ping_at, register, slow_minutely, wait_until, with_server,
}

with scenarios
with Stamps = NoStamps {}

const skip_0816 = "SKIP j 2027-01-07T08:16:00Z 2027-01-07T08:17:00Z"

// README.md gives this as a limit.
test "a quick run with no start is credited to the miss before it" {
  with_server(at: "2027-01-07T08:14:30Z", () => {
    register("j", slow_minutely, due: "08:15:00")
    ping_at("08:16:05", "FINISH j x 0")
    wait_until("08:16:15")
    expect listing("HISTORY j") == [
      "2027-01-07T08:16:00Z overdue",
      "2027-01-07T08:15:00Z ran run=x start=- finish=2027-01-07T08:16:05Z exit=0",
    ]
  })
}

test "a lone finish on a skipped night is extra, and the miss before it stays" {
  with_server(at: "2027-01-07T08:14:30Z", () => {
    register("j", due: "08:15:00")
    expect ask(skip_0816) == "OK"
    ping_at("08:16:02", "FINISH j x 0")
    expect listing("EXTRAS j") == ["run=x start=- finish=2027-01-07T08:16:02Z exit=0"]
    expect job_line().contains(" trouble=overdue@2027-01-07T08:15:00Z ")
    wait_until("08:16:20")
    expect job_line().contains(" trouble=missed@2027-01-07T08:15:00Z ")
  })
}

test "a lone finish is only extra if the skipped occurrence was expected to finish nearer" {
  (time_of_day, stage, extra_runs) = each(("08:16:09", "ran", 0), ("08:16:11", "overdue", 1))
  with_server(at: "2027-01-07T08:14:30Z", () => {
    register("j", slow_minutely, due: "08:15:00")
    expect ask(skip_0816) == "OK"
    ping_at(time_of_day, "FINISH j x 0")
    expect listing("HISTORY j 1 2027-01-07T08:16:00Z")[0].words().get(1) == stage
    expect listing("EXTRAS j").size == extra_runs
  })
}

test "a skipped night's lone finish doesn't satisfy the next one" {
  with_server(at: "2027-01-07T08:14:30Z", () => {
    register("j", slow_minutely, due: "08:15:00")
    expect ask("SKIP j 2027-01-07T08:15:00Z 2027-01-07T08:16:00Z") == "OK"
    ping_at("08:15:55", "FINISH j x 0")
    expect listing("EXTRAS j") == ["run=x start=- finish=2027-01-07T08:15:55Z exit=0"]
    wait_until("08:16:15")
    expect listing("HISTORY j") == ["2027-01-07T08:16:00Z overdue", "2027-01-07T08:15:00Z skipped"]
  })
}

test "of two vacancies with one expected finish, the first is nearer until then, and the second after" {
  (sent, stages) = each(("08:16:08", "overdue ran"), ("08:16:12", "ran overdue"))
  with_server(at: "2027-01-07T08:14:30Z", () => {
    register("j", "5s 70s UTC * * * * *", due: "08:15:00")
    wait_until("08:15:30")
    register("j", due: "08:16:00")  // Both are now expected to finish at 08:16:10.
    ping_at(sent, "FINISH j x 0")
    wait_until("08:16:15")
    expect listing("HISTORY j").map(line => Text(line.words().list()[1])).join(" ") == stages
  })
}
