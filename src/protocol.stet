// Parses what clients send. README.md describes the protocol.
import time
import ./names { JobName }
import ./rejection { Rejection }
import ./schedule { Length, Schedule, Timing }

pub type Request = register(name: JobName, schedule: Schedule, timing: Timing)

pub fn parse_request(line: [u8]) -> Request fails Rejection {
  text = line.utf8() else fail :command
  words = text.words().list()
  match words[..] {
    ["REGISTER", name, grace, usual, zone_name, _, ..] => :register(
      parse_name(name),
      Schedule.parse(zone_name, words[5..].join(" ")),
      Timing { grace: parse_length(grace), usual: parse_length(usual) },
    )
    ["REGISTER", ..] => fail :args
    else => fail :command
  }
}

fn parse_name(word: Str) -> JobName { JobName.of(word) else fail Rejection.name }

fn parse_length(word: Str) -> Length {
  duration = time.parse_duration(word) else fail Rejection.duration
  Length.of(duration) else fail Rejection.duration
}
