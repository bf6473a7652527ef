// Compares every command's output with that of the slow model in model.tests.
import tzdata
import zone { Zone }
import ./event_log
import ./history_file
import ./input { Problem }
import ./listings
import ./model {
  Fortnights, Halves, History, Hours, Model, ModelOutage, PastDays, Scenario, Split, Step, Written,
  customers, gap_warnings,
}
import ./network_file
import ./samples { date, moment_in, warnings_from }
import ./study { Choices }
import ./warning { Warning, ignore }

fn interrupted(outages: [ModelOutage]) -> Int { outages.sum(outage => customers[outage.node]) }

fn minutes(outages: [ModelOutage]) -> F64 {
  F64(outages.sum(outage => customers[outage.node] * outage.ms())) / 60_000
}

fn on_day(outages: [ModelOutage], day: Date) -> List<ModelOutage> {
  outages.filter(outage => outage.day == day)
}

fn figures(outages: [ModelOutage], served: Int) -> Text {
  (count, total) = (F64(interrupted(outages)), minutes(outages))
  caidi = if count == 0 { "n/a" } else { (total / count).to_fixed(2) }
  "{(count / F64(served)).to_fixed(4)} {(total / F64(served)).to_fixed(4)} {caidi}"
}

fn system_row(label: Str, outages: [ModelOutage]) -> Text {
  "{label} {figures(outages, 1111)} {interrupted(outages).with_commas()} "
    + minutes(outages).to_fixed(1).with_commas()
}

fn check_listings(study: Study, model: Model, days: [Date], outages: [ModelOutage]) {
  // However the times are written, they read back as the same moments.
  for at, line in listings.outages(study).lines()[1..] {
    cells = line.split(',').list()
    expect moment_in(Zone.new_utc(), cells[3]) == outages[at].start
    expect moment_in(Zone.new_utc(), cells[4]) == outages[at].end
  }

  expect listings.outages(study).lines()[1..].join("\n")
    == outages
      .map(outage => {
        "N{outage.node},F{outage.node % 2},{customers[outage.node]},"
          + "{model.clock.listed(outage.start)},{model.clock.listed(outage.start + outage.ms() * 1ms)},"
          + (F64(outage.ms()) / 1000 / 60).to_fixed(3)
          + if model.is_by_cause { ",{outage.cause}" } else { "" }
      })
      .join("\n")

  expect listings.daily(study).lines()[1..].join("\n")
    == days
      .map(day => {
        today = on_day(outages, day)
        "{day},{minutes(today) / 1111},{interrupted(today)},{minutes(today).to_fixed(3)}"
      })
      .join("\n")
}

fn threshold_of(study: Study, history: History) -> Threshold {
  past = history_file.read([history.file(study.period.first)])
  Threshold(past, study.period.first, history.multiple)
}

fn report_lines(study: Study, threshold: Threshold) -> List<Text> {
  text(study, threshold).lines().map(line => line.words().list().join(" "))
}

// Returns the rest of the table that has this heading, or none if there's no such table.
fn rows_below(lines: [Text], heading: Str) -> List<Text>? {
  rest = lines[(try lines.find_where(line => line.starts_with(heading))) + 1..]
  copy rest[..rest.find_where(line => line == "") else rest.size]
}

fn of_cause(outages: [ModelOutage], cause: Str) -> List<ModelOutage> {
  outages.filter(outage => outage.cause == cause)
}

// Every cause that the model can have, in code point order.
const all_causes: List<Text> = ["tree", "unknown", "wind", "Éclair"]

fn cause_rows(outages: [ModelOutage], normal: [ModelOutage]) -> List<Text> {
  all_causes
    .filter(cause => of_cause(outages, cause).size > 0)
    .sorted_by(cause => -minutes(of_cause(outages, cause)))
    .map(
      cause => "{cause} {figures(of_cause(outages, cause), 1111)} {figures(of_cause(normal, cause), 1111)}"
    )
}

fn check_report(study: Study, days: [Date], outages: [ModelOutage], history: History) {
  (limit, day_count) = history.threshold() else {
    expect threshold_of(study, history) fails Problem { .. }
    return
  }

  threshold = threshold_of(study, history)
  expect (threshold.saidi / limit - 1).abs() < 1e-13 and threshold.day_count == day_count
  lines = report_lines(study, threshold)

  // As NOTES.md says, a SAIDI within one part in 10¹² of the threshold equals it.
  major = days.filter(day => minutes(on_day(outages, day)) / 1111 - limit > limit * 1e-12)
  normal = outages.filter(outage => not major.has(outage.day))
  expect lines.has(system_row("With major event days", outages))
  expect lines.has(system_row("Without major event days", normal))
  expect lines.filter(line => line.starts_with("20"))
    == major.map(day => system_row("{day}", on_day(outages, day)))

  for (feeder, served) in [(0, 1001), (1, 110)] {
    with_major = figures(outages.filter(outage => outage.node % 2 == feeder), served)
    without_major = figures(normal.filter(outage => outage.node % 2 == feeder), served)
    expect lines.has("F{feeder} {served.with_commas()} {with_major} {without_major}")
  }

  expect rows_below(lines, "Cause SAIFI")
    == if study.choices.is_by_cause { cause_rows(outages, normal) } else { none }
}

fn zone_of(model: Model) -> Zone? {
  model.clock.zone_name.map(name => tzdata.load(name) else panic("it exists"))
}

fn study_of(model: Model, warn: fn([Warning]) = ignore) -> Study {
  choices = Choices {
    shortest: model.shortest,
    from: model.from,
    to: model.to,
    local_zone: zone_of(model),
    is_by_cause: model.is_by_cause,
    excluded: model.excluded.map(written => Text(written.cell)),
  }

  Study([model.network], model.logs(), choices, warn)
}

fn refusal_of(model: Model) -> Text {
  _ = study_of(model) catch Problem(problem) { return problem.message }
  "nothing"
}

// Returns the outages that count unless their cause is excluded.
fn would_count(model: Model, first: Date, last: Date) -> List<ModelOutage> {
  model.outages()
    .filter(outage => first <= outage.day <= last and outage.ms() >= model.shortest.ms())
}

fn check_exclusions(study: Study, model: Model, outages: [ModelOutage]) {
  lines = report_lines(study, threshold_of(study, History.flat(60)))
  excluded = all_causes.filter(cause => model.excludes(cause))
  found = lines.filter(line => line.starts_with("Excluded causes"))
  if excluded.is_empty() {
    expect found.is_empty()
    return
  }

  expect found.size == 2 and found[0] == "Excluded causes {excluded.join(", ")}"
  expect lines.last_items(excluded.size + 1)
    == [found[1]] + excluded.map(cause => system_row(cause, of_cause(outages, cause)))
}

fn check_figures(model: Model, past: PastDays, multiple: Halves, limit: Hours) {
  (first, last) = model.period() else {
    expect refusal_of(model).starts_with("the period would begin on")
      or refusal_of(model).starts_with("the log is empty")
    return
  }

  if model.outages().any(outage => outage.end is none and outage.day <= last) {
    expect refusal_of(model).contains("is still out where the log ends")
    return
  }

  counted = would_count(model, first, last).filter(outage => not model.excludes(outage.cause))
  study = study_of(model)
  check_exclusions(study, model, would_count(model, first, last))
  days = first.through(last)
  check_listings(study, model, days, counted)
  check_report(study, days, counted, History(past, multiple))
  check_report(study, days, counted, History.flat(F64(60 * (1 + limit))))

  // With this history, one of the days just equals the threshold.
  if counted.first() is some(outage) {
    check_report(study, days, counted, History.flat(minutes(on_day(counted, outage.day)) / 1111))
  }
}

test "the listings and the report match the model" (
  scenario: Scenario,
  past: PastDays,
  multiple: Halves,
  limit: Hours,
) {
  check_figures(Model(scenario), past, multiple, limit)
}

fn date_warnings(model: Model, first: Date, last: Date) -> List<Text> {
  var warnings = List<Text>()
  long = model.very_long_outages(first, last)
  if long.first_where(outage => long.all(other => other.ms() <= outage.ms())) is some(longest) {
    (start, end) = (longest.start, longest.start + longest.ms() * 1ms)
    warnings.push(
      "{long.size} {if long.size == 1 { "outage lasts" } else { "outages last" }} more than 14 days, "
        + "so a date may be mistyped: {if long.size == 1 { "it" } else { "the longest" }} is from "
        + "{model.clock.listed(start)} to {model.clock.listed(end)}, on \"N{longest.node}\""
    )
  }

  warnings + gap_warnings(first, last, model.event_days())
}

fn tie_warnings(model: Model, last: Date) -> List<Text> {
  model.closed_ties(last).map(((tie, place)) => {
    "{place}: the tie \"S{tie}\" is still closed where the log ends, so the row that opened it may "
      + "be missing"
  })
}

fn check_warnings(model: Model) {
  (first, last) = model.period() else return
  if model.outages().any(outage => outage.end is none and outage.day <= last) { return }

  outages = would_count(model, first, last)
  others = tie_warnings(model, last)
    + date_warnings(model, first, last)
    + all_causes
      .filter(cause => model.excludes(cause) and of_cause(outages, cause).is_empty())
      .map(cause => "excluding \"{cause}\" took nothing out, so it may be mistyped")
  warnings = warnings_from(warn => study_of(model, warn))
  repeats = model.repeat_warnings()
  fed_faults = model.fed_faults(first, last).map(node => "N{node}")
  expect warnings.size == repeats.size + fed_faults.size + others.size
  expect warnings[..repeats.size] == repeats

  of_replay = warnings[repeats.size..]
  expect of_replay[..fed_faults.size].map(warning => Text(warning.split('"').get(1) else ""))
    == fed_faults
  expect of_replay[fed_faults.size..] == others
}

test "the warnings match the model" (scenario: Scenario) { check_warnings(Model(scenario)) }

test "with waits of about 14 days, the warnings and the figures still match the model" (
  scenario: Scenario,
  fortnights: Fortnights,
  past: PastDays,
) {
  model = Model(scenario, fortnights)
  check_warnings(model)
  check_figures(model, past, 5, 0)
}

test "by cause, the listings and the report match the model" (scenario: Scenario, past: PastDays) {
  var model = Model(scenario)
  model.is_by_cause = true
  check_figures(model, past, 1, 0)
}

// Trips turn on what else happens at their own time, so here most rows share one.
test "with many rows at each time, the causes still match the model" (
  scenario: Scenario,
  steps: [Step; 30],
  pause: Hours,
) {
  var model = Model(scenario.crowded(steps, pause))
  model.is_by_cause = true
  check_figures(model, [], 1, 0)
}

test "with causes excluded, the figures and the warnings match the model" (
  scenario: Scenario,
  fortnights: Fortnights,
  excluded: (Written, Written, Written),
  is_by_cause: Bool,
  past: PastDays,
) {
  var model = Model(scenario, fortnights)
  model.is_by_cause = is_by_cause
  model.excluded = [excluded.0, excluded.1, excluded.2].filter(written => written.cause is not none)
  check_warnings(model)
  check_figures(model, past, 1, 0)
}

test "a log that's split by date into overlapping files still matches the model" (
  scenario: Scenario,
  split: Split,
  crowd: ([Step; 30], Hours)?,
  is_by_cause: Bool,
  past: PastDays,
) {
  var model = Model(crowd.map(((steps, pause)) => scenario.crowded(steps, pause)) else scenario)
  model.split = split
  model.is_by_cause = is_by_cause
  check_warnings(model)
  check_figures(model, past, 1, 0)

  network = network_file.read([model.network])
  expect warnings_from(warn => event_log.read(model.logs(), network, zone_of(model), warn: warn))
    == model.repeat_warnings()
}

test "it doesn't matter which of the overlapping logs have the causes written in" (
  scenario: Scenario,
  split: Split,
  uncoded: Split,
  excluded: Written,
) {
  var model = Model(scenario)
  model.split = split
  model.uncoded = uncoded
  model.is_by_cause = true
  if excluded.cause is not none { model.excluded = [excluded] }
  check_warnings(model)
  check_figures(model, [], 1, 0)
}

test "a history that's split by date into overlapping files gives the whole one's threshold" (
  past: PastDays,
  multiple: Halves,
  split: Split,
) {
  (history, first_day) = (History(past, multiple), date("2026-01-01"))
  (files, warnings) = history.split(first_day, split)
  whole = history_file.read([history.file(first_day)])
  joined = history_file.read(files)
  expect joined == whole
  expect warnings_from(warn => history_file.read(files, warn)) == warnings
  if history.threshold() is none { return }

  // The days are in another order, which mustn't change even the last bit.
  expect Threshold(joined, first_day, history.multiple)
    == Threshold(whole, first_day, history.multiple)
}
