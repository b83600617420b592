// When a job is due, how long it may take to start and to finish, and how often it may try again.
import tzdata
import zone
import server/store
import ./rejection { Rejection }

const max_length = 366 * 24h

pub type Length = Duration where 1s <= it <= max_length

pub data Timing { grace: Length, usual: Length }

// A run that hasn't finished after this long has been abandoned.
pub fn Timing.longest_run(self) -> Duration { @usual * 2 + @grace }

pub type RetryCount = Int where 0 <= it <= 10

// An occurrence may have `count` more tries after its first, and waits this long for each.
pub data Retries { count: RetryCount, wait: Length }

pub const no_retries = Retries { count: 0, wait: 1s }

// The times from `from`, up to but not including `until`.
pub data Period { from: Moment, until: Moment } where from <= until

pub fn Period.covers(self, moment: Moment) -> Bool {
  claim result == (@from <= moment and moment < @until)

  @from <= moment < @until
}

// A cron schedule in a time zone. Only the zone's name is saved, since its rules can change.
pub type Schedule { pub readonly cron: zone.Cron, pub readonly zone_name: Text }

pub Schedule is store.Row

pub fn Schedule.parse(zone_name: Str, cron_text: Str) -> Schedule fails Rejection {
  if tzdata.load(zone_name) is none { fail :zone }
  cron = zone.parse_cron(cron_text) catch _ { fail Rejection.schedule }
  Schedule { cron, zone_name }
}

// Returns none if the job is never due again, as on 30 February.
pub fn Schedule.next_after(self, moment: Moment) -> Moment? {
  claim if result is some(next) { next > moment }

  rules = tzdata.load(@zone_name) else panic("the tz database never drops a zone's name")
  next = try @cron.next(rules, moment)
  if next <= moment { panic("a schedule's next time is later") }
  next
}
