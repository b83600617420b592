// What a reader is told.
import time
import ./names { JobName }
import ./occurrence { Occurrence, Run }
import ./rejection { Rejection }
import ./state { Job, State }

pub const max_page_size = 1_000

pub type PageSize = Int where 1 <= it <= max_page_size

// What can be asked about one job.
pub type Query =
  | history(count: PageSize, before: Moment?)
  | extras(count: PageSize)
  | tries(due: Moment)

pub fn all_jobs(state: State, after: JobName?) -> Text {
  var walk = state.jobs.all_by(it => it.active)
  if after is some(name) { walk = walk.after(name) }
  listing(
    state,
    walk.limit(max_page_size).to_list().map(((name, job)) => job_line(state, name, job)),
  )
}

pub fn one_job(state: State, name: JobName, query: Query) -> Text {
  _ = state.job(name)  // An unknown job is refused.
  lines = match query {
    :history(count, before) => history(state, name, count, before)
    :extras(count) => extras(state, name, count)
    :tries(due) => tries(state, name, due)
  }

  listing(state, lines)
}

fn listing(state: State, lines: [Text]) -> Text {
  // The time tells a reader when the collector has fallen behind, as it does if it can't save.
  var reply = "OK {lines.size} as_of={show_time(state.recorded_until)}"
  for line in lines { reply.add("\n{line}") }
  reply
}

// Times are shown in UTC, to the second.
pub fn show_time(moment: Moment) -> Text { time.Timestamp.of(moment).format_fixed(0) }

fn job_line(state: State, name: JobName, job: Job) -> Text {
  latest = state.latest_occurrence(name)
  next = state.opened_ahead(name, state.recorded_until) else job.next_due
  var fields: List<Text> = [
    name,
    "next={show_known(next)}",
    "latest={latest?.stage.label() else "-"}",
    "verdict={job.last_verdict?.verdict.name else "-"}",
    "trouble={state.latest_trouble(name).map(show_trouble) else "-"}",
    "grace={time.format_duration(job.timing.grace)}",
    "usual={time.format_duration(job.timing.usual)}",
  ]
  if job.retries.count > 0 {
    fields.push("retries={job.retries.count}/{time.format_duration(job.retries.wait)}")
  }

  if job.skip is some(period) and max(period.from, state.recorded_until) < period.until {
    fields.push("skip={show_time(period.from)}/{show_time(period.until)}")
  }

  fields.append(["zone={job.schedule.zone_name}", "schedule={job.schedule.cron}"])
  fields.join(" ")
}

fn show_trouble(occurrence: Occurrence) -> Text {
  "{occurrence.stage.label()}@{show_time(occurrence.due)}"
}

fn history(state: State, name: JobName, count: PageSize, before: Moment?) -> List<Text> {
  var walk = state.occurrences.all().under(name)
  if before is some(due) { walk = walk.before((name, due)) }
  walk.reversed().limit(count).values().map(history_line)
}

fn history_line(occurrence: Occurrence) -> Text {
  var line = "{show_time(occurrence.due)} {occurrence.stage.label()}"
  if occurrence.main_try() is some(run) { line.add(" {show_run(run)}") }
  if occurrence.tries.size > 1 { line.add(" tries={occurrence.tries.size}") }
  line
}

fn extras(state: State, name: JobName, count: PageSize) -> List<Text> {
  runs = state.extra_runs.all_by(it => it.first_heard).under(name)
  runs.reversed().limit(count).values().map(show_run)
}

fn tries(state: State, name: JobName, due: Moment) -> List<Text> {
  occurrence = state.occurrences.get((name, due)) else fail Rejection.time
  occurrence.tries.map(show_run)
}

fn show_run(run: Run) -> Text {
  line = "run={run.id} start={show_known(run.started)} finish={show_known(run.finished)}"
  if run.code is some(code) { "{line} exit={code}" } else { line }
}

fn show_known(moment: Moment?) -> Text { moment.map(show_time) else "-" }
