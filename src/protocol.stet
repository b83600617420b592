// Parses what clients send. README.md describes the protocol.
import time
import ./matching { Ping, PingKind }
import ./names { JobName, RunId }
import ./rejection { Rejection }
import ./reports { PageSize, Query }
import ./schedule { Length, Schedule, Timing }

const default_page_size = 20

pub type Request =
  | register(name: JobName, schedule: Schedule, timing: Timing)
  | retire(name: JobName)
  | query(Query)

pub fn parse_ping(datagram: [u8]) -> Ping? {
  [verb, job, run] = (try datagram.utf8()).words().list()[..] else return none
  kind: PingKind = match verb {
    "START" => :start
    "FINISH" => :finish
    else => return none
  }

  Ping { kind, job: try JobName.of(job), run: try RunId.of(run) }
}

pub fn parse_request(line: [u8]) -> Request fails Rejection {
  text = line.utf8() else fail :command
  words = text.words().list()
  match words[..] {
    ["REGISTER", name, grace, usual, zone_name, _, ..] => :register(
      parse_name(name),
      Schedule.parse(zone_name, words[5..].join(" ")),
      Timing { grace: parse_length(grace), usual: parse_length(usual) },
    )
    ["RETIRE", name] => :retire(parse_name(name))
    ["JOBS"] => :query(:jobs(none))
    ["JOBS", after] => :query(:jobs(parse_name(after)))
    ["HISTORY", name] => :query(:history(parse_name(name), default_page_size, none))
    ["HISTORY", name, count] => :query(:history(parse_name(name), parse_count(count), none))
    ["HISTORY", name, count, before] =>
      :query(:history(parse_name(name), parse_count(count), parse_time(before)))
    ["EXTRAS", name] => :query(:extras(parse_name(name), default_page_size))
    ["EXTRAS", name, count] => :query(:extras(parse_name(name), parse_count(count)))
    ["REGISTER" | "RETIRE" | "JOBS" | "HISTORY" | "EXTRAS", ..] => fail :args
    else => fail :command
  }
}

fn parse_name(word: Str) -> JobName { JobName.of(word) else fail Rejection.name }

fn parse_length(word: Str) -> Length {
  duration = time.parse_duration(word) else fail Rejection.duration
  Length.of(duration) else fail Rejection.duration
}

fn parse_count(word: Str) -> PageSize {
  number = word.parse_digits(10) else fail Rejection.count
  PageSize.of(number) else fail Rejection.count
}

fn parse_time(word: Str) -> Moment { time.parse(word) else fail Rejection.time }
