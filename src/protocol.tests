test "a registration has a name, two lengths, a zone and a schedule" {
  expect parse_request("REGISTER db.backup 10m 1h30m Europe/Berlin 30 2 * * mon-fri")
      is :register("db.backup", schedule, timing)
    and "{schedule.zone_name} {schedule.cron}" == "Europe/Berlin 30 2 * * 1-5"
    and timing == Timing { grace: 10m, usual: 90m }
}

expect parse_request("") fails :command
expect parse_request([0xff]) fails :command
expect parse_request("REGISTER a 1m 1m UTC") fails :args
expect parse_request("REGISTER a/b 1m 1m UTC @daily") fails :name
expect parse_request("REGISTER {"a".repeat(65)} 1m 1m UTC @daily") fails :name
expect parse_request("REGISTER a 0s 1m UTC @daily") fails :duration
expect parse_request("REGISTER a 1m 367d UTC @daily") fails :duration
expect parse_request("REGISTER a soon 1m UTC @daily") fails :duration
expect parse_request("REGISTER a 1m 1m ../UTC @daily") fails :zone
expect parse_request("REGISTER a 1m 1m UTC 0 2 * *") fails :schedule
expect parse_request("HISTORY") fails :args
expect parse_request("HISTORY a 0") fails :count
expect parse_request("HISTORY a 1001") fails :count
expect parse_request("HISTORY a 5 yesterday") fails :time
expect parse_request("TRIES a") fails :args
expect parse_request("TRIES a today") fails :time
expect parse_request("SKIP a/b tonight tomorrow") fails :time
expect parse_request("SKIP a 2027-01-07T00:00:00Z 9999-12-31T23:59:59-01:00") fails :time

test "a ping reads back, with or without a line ending" (ping: Ping) {
  text = match ping.kind {
    :start => "START {ping.job} {ping.run}"
    :finish(none) => "FINISH {ping.job} {ping.run}"
    :finish(some(code)) => "FINISH {ping.job} {ping.run} {code}"
  }

  expect parse_ping(text + each("", "\n", "\r\n")) == ping
}

expect parse_ping("START backup") is none
expect parse_ping("START backup 1 2") is none
expect parse_ping("START backup a=b") is none
expect parse_ping("OK again\n") is none
expect parse_ping("FINISH backup a 1 2") is none
expect parse_ping("FINISH backup a=b x") is none
expect parse_ping("FINISH backup a 007")?.kind == :finish(7)
expect parse_ping(concat(["FINISH backup a ", [0xff]])) fails :code

test "an exit code is from 0 to 255, in digits" {
  word = each("256", "-1", "+1", "-0", "x", "1.0", "0x1", "18446744073709551616")
  expect parse_ping("FINISH backup a {word}") fails :code
}
