// Parses what clients send. README.md describes the protocol.
import time
import ./matching { Ping }
import ./names { JobName, RunId }
import ./occurrence { ExitCode }
import ./rejection { Rejection }
import ./reports { PageSize, Query }
import ./schedule { Length, Period, Retries, RetryCount, Schedule, Timing }

const default_page_size = 20

pub type Request =
  | register(name: JobName, schedule: Schedule, timing: Timing)
  | retire(name: JobName)
  | retries(name: JobName, retries: Retries)
  | skip(name: JobName, period: Period)
  | jobs(after: JobName?)
  | query(name: JobName, query: Query)

// Returns none if it isn't a ping, and fails if only its exit code is wrong.
pub fn parse_ping(datagram: [u8]) -> Ping? fails Rejection {
  words = datagram.words().list()
  [verb, job_word, run_word, ..] = words[..] else return none
  job = try JobName.of(try job_word.utf8())
  run = try RunId.of(try run_word.utf8())
  match (try verb.utf8(), words[3..]) {
    ("START", []) => Ping { kind: :start, job, run }
    ("FINISH", []) => Ping { kind: :finish(none), job, run }
    ("FINISH", [code]) => Ping { kind: :finish(parse_code(code)), job, run }
    else => none
  }
}

pub fn parse_request(line: [u8]) -> Request fails Rejection {
  text = line.utf8() else fail :command
  words = text.words().list()
  match words[..] {
    ["REGISTER", name, grace, usual, zone_name, _, ..] => :register(
      parse_name(name),
      Schedule.parse(zone_name, words[5..].join(" ")),
      Timing { grace: parse_length(grace), usual: parse_length(usual) },
    )
    ["RETIRE", name] => :retire(parse_name(name))
    ["RETRIES", name, count, wait] => :retries(parse_name(name), Retries {
      count: parse_retry_count(count),
      wait: parse_length(wait),
    })
    ["SKIP", name, from, until] => {
      period = parse_period(from, until)  // A bad time outranks a bad name.
      :skip(parse_name(name), period)
    }
    ["JOBS"] => :jobs(none)
    ["JOBS", after] => :jobs(parse_name(after))
    ["HISTORY", name] => :query(parse_name(name), :history(default_page_size, none))
    ["HISTORY", name, count] => :query(parse_name(name), :history(parse_count(count), none))
    ["HISTORY", name, count, before] =>
      :query(parse_name(name), :history(parse_count(count), parse_time(before)))
    ["EXTRAS", name] => :query(parse_name(name), :extras(default_page_size))
    ["EXTRAS", name, count] => :query(parse_name(name), :extras(parse_count(count)))
    ["TRIES", name, due] => :query(parse_name(name), :tries(parse_time(due)))
    ["REGISTER" | "RETIRE" | "RETRIES" | "SKIP" | "JOBS" | "HISTORY" | "EXTRAS" | "TRIES", ..] =>
      fail :args
    else => fail :command
  }
}

fn parse_name(word: Str) -> JobName { JobName.of(word) else fail Rejection.name }

fn parse_length(word: Str) -> Length {
  duration = time.parse_duration(word) else fail Rejection.duration
  Length.of(duration) else fail Rejection.duration
}

fn parse_count(word: Str) -> PageSize {
  number = word.parse_digits(10) else fail Rejection.count
  PageSize.of(number) else fail Rejection.count
}

fn parse_retry_count(word: Str) -> RetryCount {
  number = word.parse_digits(10) else fail Rejection.count
  RetryCount.of(number) else fail Rejection.count
}

fn parse_code(word: [u8]) -> ExitCode {
  number = word.parse_digits(10) else fail Rejection.code
  ExitCode.of(number) else fail Rejection.code
}

fn parse_time(word: Str) -> Moment { time.parse(word) else fail Rejection.time }

fn parse_period(from_word: Str, until_word: Str) -> Period {
  (from, until) = (parse_time(from_word), parse_time(until_word))
  if until < from { fail Rejection.time }
  Period { from, until }
}
