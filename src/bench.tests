// Helpers for tests that drive a State directly, with no server.
import ./jobs
import ./matching { Ping, PingKind, Receipt }
import ./names { JobName, RunId }
import ./occurrence { ExitCode }
import ./reports
import ./schedule { Length, Period, Retries, RetryCount, Schedule, Timing }
import ./skipping
import ./state { State }
import ./timeline { Event }

// Tests give times as offsets from this one, which is on the hour.
pub const origin = Moment.from_seconds(1_800_000_000)

pub type Bench { pub state: State = State {}, pub now: Duration = 1s }

// Starts with one job, named "job", that was registered just after `origin`.
pub fn Bench.new(cron: Str, grace: Length, usual: Length) -> Bench {
  var bench = Bench {}
  bench.tick()
  bench.register(cron, grace, usual)
  bench
}

pub fn Bench.register(edit self, cron: Str, grace: Length, usual: Length, job: JobName = "job") {
  schedule = Schedule.parse("UTC", cron)
  _ = jobs.register(edit @state, job, schedule, Timing { grace, usual }, origin + @now)
}

pub fn Bench.retire(edit self, job: JobName) { jobs.retire(edit @state, job, origin + @now) }

pub fn Bench.set_retries(edit self, count: RetryCount, wait: Length, job: JobName = "job") {
  jobs.set_retries(edit @state, job, Retries { count, wait }, origin + @now)
}

// The limit is tiny, so that tests also cover a SKIP that takes several batches.
pub fn Bench.skip(edit self, from: Duration, until: Duration, job: JobName = "job") {
  period = Period { from: origin + from, until: origin + until }
  var rest = skipping.begin(edit @state, job, period, origin + @now, limit: 2)
  while rest is some(due) {
    rest = skipping.skip_batch(edit @state, job, period, due, limit: 2)
  }
}

// The budget is tiny, so that tests also cover an event that takes several changes.
fn Bench.tick(edit self, lost_events: Int = 0) {
  event = Event { number: @state.next_event + lost_events, at: origin + @now }
  loop {
    var budget: Size = 2
    if timeline.advance(edit @state, event, edit budget) { return }
  }
}

pub fn Bench.listen_until(edit self, end: Duration) {
  while @now < end {
    @now = min(@now + 2s, end)
    @tick()
  }
}

pub fn Bench.restart_at(edit self, end: Duration) {
  @now = end
  @tick(lost_events: 1)
}

// To the state, this is also what a pause looks like.
pub fn Bench.set_clock(edit self, to: Duration) {
  @now = to
  @tick()
}

// Listens until `at`, and then hears a ping.
pub fn Bench.ping(
  edit self,
  at: Duration,
  kind: PingKind,
  run: RunId,
  job: JobName = "job",
) -> Receipt {
  @listen_until(at)
  matching.record(edit @state, Ping { kind, job, run }, origin + @now)
}

pub fn Bench.start(edit self, at: Duration, run: RunId) {
  expect @ping(at, :start, run) == :recorded
}

pub fn Bench.finish(edit self, at: Duration, run: RunId, code: ExitCode? = none) {
  expect @ping(at, :finish(code), run) == :recorded
}

// Returns the stage of each occurrence, and the runs that are its tries, oldest first.
pub fn Bench.stages(self, job: JobName = "job") -> Text {
  @state.occurrences.all()
    .under(job)
    .values()
    .map(it => it.stage.label() + it.tries.map(run => ":{run.id}").join(""))
    .join(" ")
}

// Returns the field `trouble` of the job's line in JOBS, or none if it has no line or no such
// field.
pub fn Bench.trouble(self, job: JobName = "job") -> Text? {
  listing = reports.all_jobs(@state, none)
  line = try listing.lines().first_where(it => it.starts_with("{job} "))
  Text(try line.words().filter_map(word => word.strip_prefix("trouble=")).first())
}
