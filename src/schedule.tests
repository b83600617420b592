import time

// Returns the next three times that a schedule is due.
fn times_after(start: Str, zone_name: Str, cron: Str) -> List<Text> {
  schedule = Schedule.parse(zone_name, cron)
  var moment = time.parse(start) else panic("the test's time is malformed")
  var times = List<Text>()
  for _ in 0..3 {
    moment = schedule.next_after(moment) else break
    times.push(zone.format("%F %R", moment))
  }

  times
}

test "a nightly job is due once on the night that the clocks skip its time" {
  expect times_after("2027-03-27T00:00:00Z", "Europe/Berlin", "30 2 * * *")
    == ["2027-03-27 01:30", "2027-03-28 01:00", "2027-03-29 00:30"]
}

test "a nightly job is due once on the night that the clocks repeat its time" {
  expect times_after("2027-10-30T00:00:00Z", "Europe/Berlin", "30 2 * * *")
    == ["2027-10-30 00:30", "2027-10-31 00:30", "2027-11-01 01:30"]
}

expect times_after("2027-01-01T00:00:00Z", "UTC", "0 0 30 2 *").is_empty()
expect Schedule.parse("Mars/Olympus", "@daily") fails :zone
expect Schedule.parse("UTC", "61 * * * *") fails :schedule
