// The routes that classify an area. A report is worked out from the stored data each time, so it's
// never out of date.
import error
import json { Json }
import time { Date }
import server/http { Request, SignedIn }
import server/verbs { Verbs }
import ./assessment { Calendar, Excluded, ExclusionReason, SurveyedSample, SurveyedStation }
import ./classification { Survey, Trial }
import ./closure { Rule }
import ./codes { Code }
import ./days { Period, Span }
import ./grades { Grade }
import ./mpn { Per100Ml }
import ./samples { ResultView, result_view }
import ./standard { Failure, Limits }
import ./state { Retirement, State, database }
import ./surveys

// An area that fills its quotas takes up to 10 s, and its report can be 240 MB. Other requests are
// served in the meantime.
pub const route_limits = http.Options { cpu: 60s, time_limit: 120s, memory: 1 << 30 }

pub fn add_routes(edit router: http.Router<Text>) {
  router.with(route_limits, group => {
    group.read("GET /areas/:area/classification", classify)
    group.read("GET /areas/:area/rules/:rule/trial", try_rule)
  })
}

// `stations` is with the area always open. `closure` is the rule that a conditional area needs.
data AreaReport {
  area: Text,
  period: Span,
  classification: Grade,
  stations: List<StationReport>,
  retired_stations: List<RetiredReport>,
  closure: RuleReport?,
  rules: List<RuleSummary>,
  missing_rainfall: List<Span>,
}

AreaReport is Json { writes_null = true }

fn classify(_: SignedIn<Text>, request: Request, area: Code, period: Period) -> AreaReport {
  claim if succeeds {
    any classify_stored(_, asked, during) returned report {
      asked == area and during == period and report == result
    }
  }

  database.read(request, state => classify_stored(state, area, period))
}

fn classify_stored(state: State, area: Str, period: Period) -> AreaReport {
  claim succeeds == (state.areas.row(area) is not none)
  claim if succeeds {
    result == area_report(area, surveys.read(state, area, period), surveys.read_rules(state, area))
  }

  // The harm: an area qualifies, though a station that's stored for it doesn't pass its own limits
  // or has samples that aren't accounted for. Retiring doesn't excuse one that has a result.
  claim if succeeds and result.classification != :not_approved {
    every code: Text {
      if state.stations.row((area, code)) is some(stored)
          and surveys.must_be_judged(state, area, code, period) {
        any shown in result.deciding_stations() {
          shown.clears(code, stored.limits, state.samples.count_in(:under((area, code))))
        }
      }
    }
  }

  // Or a station that isn't judged goes unmentioned, or some of its samples do.
  claim if succeeds {
    every code: Text {
      if state.stations.row((area, code)) is some(stored)
          and not surveys.must_be_judged(state, area, code, period) {
        any shown in result.retired_stations {
          shown.accounts_for(code, stored.retired, state.samples.count_in(:under((area, code))))
        }
      }
    }
  }

  // Or it qualifies as if a day with no reading had been dry.
  claim if succeeds and result.closure is some(chosen) {
    surveys.is_rain_recorded(state, area, period, chosen.terms)
  }

  area_report(area, surveys.read(state, area, period), surveys.read_rules(state, area))
}

// The stations as they stand under the chosen rule, or with the area open if there is none.
spec fn AreaReport.deciding_stations(self) -> [StationReport] {
  if @closure is some(chosen) { chosen.stations } else { @stations }
}

// `rules` has each rule with its code, in the order of those.
fn area_report(area: Str, survey: Survey, rules: [(Text, Rule)]) -> AreaReport {
  proved require every j in 0..rules.size {
    every i in 0..j { rules[i].0 < rules[j].0 }
  }

  spec open = Calendar.always_open(survey.period)
  claim result.area == area
    and result.period == Span { from: survey.period.from, to: survey.period.to }
  claim result.stations == station_reports(survey, open)
  claim result.retired_stations == retired_reports(survey)
  claim (result.classification == :approved) == assessment.all_meet(survey.stations, open)
  claim (result.classification == :conditional) == (result.closure is not none)
  claim if result.classification == :not_approved {
    every (_, terms) in rules { not survey.passes_under(terms) }
  }

  claim if result.closure is some(chosen) {
    rules.has((chosen.rule, chosen.terms))
      and chosen.passes
      and rule_report(survey, chosen.rule, chosen.terms) == chosen
  }

  claim if result.closure is some(chosen) {
    every (code, terms) in rules {
      if survey.passes_under(terms) {
        chosen.closed_days < survey.days_closed_by(terms)
          or (chosen.closed_days == survey.days_closed_by(terms) and chosen.rule <= code)
      }
    }
  }

  claim if result.classification != :not_approved {
    every station in survey.stations {
      any shown in result.deciding_stations() {
        shown.clears(station.code, station.limits, station.samples.size)
      }
    }
  }

  claim every station in survey.left_out {
    if assessment.is_left_out(station, survey.period) {
      any shown in result.retired_stations {
        shown.accounts_for(station.code, station.retired, station.samples.size)
      }
    }
  }

  claim result.rules.size == rules.size
  claim every at, (code, terms) in rules {
    result.rules[at] == rule_summary(code, terms, survey.try_rule(terms))
  }

  all_terms = rules.map(((_, terms)) => terms)
  found = classification.classify(survey, all_terms)
  AreaReport {
    area,
    period: Span { from: survey.period.from, to: survey.period.to },
    classification: found.grade,
    stations: station_reports(survey, Calendar.always_open(survey.period)),
    retired_stations: retired_reports(survey),
    closure: if found.chosen_rule is some(best) {
      rule_report(survey, rules[best].0, rules[best].1)
    } else {
      none
    },
    rules: List.filled_by(
      rules.size,
      at => rule_summary(rules[at].0, rules[at].1, found.trials[at]),
    ),
    missing_rainfall: missing_rainfall(survey, all_terms),
  }
}

fn try_rule(
  _: SignedIn<Text>,
  request: Request,
  area: Code,
  rule: Code,
  period: Period,
) -> RuleReport {
  claim if succeeds {
    any try_stored_rule(_, asked, code, during) returned report {
      asked == area and code == rule and during == period and report == result
    }
  }

  database.read(request, state => try_stored_rule(state, area, rule, period))
}

fn try_stored_rule(state: State, area: Str, rule: Str, period: Period) -> RuleReport {
  claim if succeeds {
    state.closure_rules.row((area, rule)) is some(terms)
      and result == rule_report(surveys.read(state, area, period), rule, terms)
  }

  // The harm: a rule is judged as if a day with no reading had been dry.
  claim if succeeds { surveys.is_rain_recorded(state, area, period, result.terms) }

  terms = state.closure_rule(area, rule)
  rule_report(surveys.read(state, area, period), rule, terms) else fail error.conflict(
    "this rule needs the rain on each day of the period, and on the {terms.lead_days()} before it",
    code: "rainfall_missing",
  )
}

// The days that any of these rules needs, and that have no reading.
pub fn missing_rainfall(survey: Survey, rules: [Rule]) -> List<Span> {
  claim if rules is [rule] { survey.has_gaps(result, rule) }

  longest = rules.max_by(rule => rule.lead_days()) else return []
  first = days.shifted(survey.period.from, -longest.lead_days())
  days.spans(first, survey.rain_for(longest).map(mm => mm is none))
}

type Outcome = passes | fails_limits | rainfall_missing
data RuleSummary { rule: Text, terms: Rule, outcome: Outcome, closed_days: Int? }
RuleSummary is Json { writes_null = true }

fn rule_summary(rule: Str, terms: Rule, trial: Trial?) -> RuleSummary {
  claim result.rule == rule and result.terms == terms and result.closed_days == trial?.closed_days
  claim (result.outcome == :passes) == (trial?.passes == true)
  claim (result.outcome == :rainfall_missing) == (trial is none)

  outcome: Outcome = match trial?.passes {
    some(true) => :passes
    some(false) => :fails_limits
    none => :rainfall_missing
  }

  RuleSummary { rule, terms, outcome, closed_days: trial?.closed_days }
}

data RuleReport is Json {
  rule: Text,
  terms: Rule,
  passes: Bool,
  closed_days: Int,
  closed: List<Span>,
  stations: List<StationReport>,
  retired_stations: List<RetiredReport>,
}

// Returns none if a rainfall reading is missing.
fn rule_report(survey: Survey, rule: Str, terms: Rule) -> RuleReport? {
  claim (result is none) == (survey.calendar(terms) is none)
  claim if result is some(report) and survey.calendar(terms) is some(calendar) {
    report.rule == rule
      and report.terms == terms
      and report.passes == assessment.all_meet(survey.stations, calendar)
      and report.closed_days == calendar.closed.count(closed => closed)
      and report.stations == station_reports(survey, calendar)
      and report.retired_stations == retired_reports(survey)
  }

  calendar = try survey.calendar(terms)
  RuleReport {
    rule,
    terms,
    passes: assessment.passes(survey.stations, calendar),
    closed_days: calendar.closed_count(),
    closed: days.spans(survey.period.from, calendar.closed),
    stations: station_reports(survey, calendar),
    retired_stations: retired_reports(survey),
  }
}

// The counts and the mean are of the samples that aren't excluded.
pub data StationReport {
  station: Text,
  limits: Limits,
  passes: Bool,
  failures: List<Failure>,
  counted: Int,
  high: Int,
  below_range: Int,
  above_range: Int,
  geometric_mean: Per100Ml?,
  excluded: List<ExcludedView>,
}

pub StationReport is Json { writes_null = true }

// Whether this shows that station passing those limits, with each of its samples accounted for.
pub spec fn StationReport.clears(self, code: Str, limits: Limits, sample_count: Int) -> Bool {
  @station == code
    and @limits == limits
    and @passes
    and @counted >= limits.min_samples
    and @counted + @excluded.size == sample_count
}

pub fn station_reports(survey: Survey, calendar: Calendar) -> List<StationReport> {
  claim result.size == survey.stations.size
  claim every at, station in survey.stations { result[at] == station_report(station, calendar) }
  claim if assessment.all_meet(survey.stations, calendar) {
    every at, station in survey.stations {
      result[at].clears(station.code, station.limits, station.samples.size)
    }
  }

  survey.stations.map(station => station_report(station, calendar))
}

fn station_report(station: SurveyedStation, calendar: Calendar) -> StationReport {
  spec counted = assessment.counted(station, calendar)
  claim result.station == station.code and result.limits == station.limits
  claim result.passes == standard.meets(counted, station.limits)
  claim result.failures == standard.failures(counted, station.limits)
  claim result.counted == counted.size
  claim result.high
    == counted.count(each => each.mark == :above_range or each.density > station.limits.high_above)
  claim result.below_range == counted.count(each => each.mark == :below_range)
  claim result.above_range == counted.count(each => each.mark == :above_range)

  // It lists just the samples that are excluded.
  claim result.counted + result.excluded.size == station.samples.size
  claim lists_exclusions(result.excluded, station, calendar)

  found = assessment.assess(station, calendar)
  StationReport {
    station: station.code,
    limits: station.limits,
    passes: found.failures.is_empty(),
    failures: found.failures,
    counted: found.counted.size,
    high: standard.high_count(found.counted, station.limits),
    below_range: found.counted.count(each => each.mark == :below_range),
    above_range: found.counted.count(each => each.mark == :above_range),
    geometric_mean: standard.geometric_mean(found.counted, station.limits),
    excluded: found.excluded.map(excluded_view),
  }
}

// A retired station that's left out of the judgment, so all of its samples are excluded.
pub data RetiredReport is Json { station: Text, retired: Retirement, excluded: List<ExcludedView> }

// Whether this shows that station as retired, with each of its samples excluded.
pub spec fn RetiredReport.accounts_for(
  self,
  code: Str,
  retired: Retirement?,
  sample_count: Int,
) -> Bool {
  @station == code and @retired == retired and @excluded.size == sample_count
}

pub fn retired_reports(survey: Survey) -> List<RetiredReport> {
  claim result.size == survey.left_out.size
  claim every at, station in survey.left_out {
    result[at] == retired_report(station, Calendar.always_open(survey.period))
  }

  claim every at, station in survey.left_out {
    if assessment.is_left_out(station, survey.period) {
      result[at].accounts_for(station.code, station.retired, station.samples.size)
    }
  }

  open = Calendar.always_open(survey.period)
  survey.left_out.map(station => retired_report(station, open))
}

fn retired_report(station: SurveyedStation, calendar: Calendar) -> RetiredReport {
  claim result.station == station.code and result.retired == station.retired
  claim lists_exclusions(result.excluded, station, calendar)
  claim if assessment.is_left_out(station, calendar.period) {
    result.excluded.size == station.samples.size
  }

  RetiredReport {
    station: station.code,
    retired: station.retired else panic("only a retired station is left out"),
    excluded: assessment.assess(station, calendar).excluded.map(excluded_view),
  }
}

// `note` is what the officer wrote, for a sample that was voided.
pub data ExcludedView is Json {
  sample: Text,
  collected_on: Date,
  result: ResultView,
  reason: ExclusionReason,
  note: Text?,
}

spec fn ExcludedView.shows(self, sample: SurveyedSample) -> Bool {
  @sample == sample.code
    and @collected_on == sample.collected_on
    and @result.mark == sample.estimate.mark
    and @result.per_100_ml == sample.estimate.density
    and @note == sample.void_reason
}

// Whether this has just the station's excluded samples, each with its reason.
spec fn lists_exclusions(
  excluded: [ExcludedView],
  station: SurveyedStation,
  calendar: Calendar,
) -> Bool {
  policy = assessment.doubt_policy(station, calendar)
  every sample in station.samples {
    if assessment.exclusion(sample, calendar, station.limits, policy) is some(reason) {
      any listed in excluded { listed.shows(sample) and listed.reason == reason }
    }
  }
    and every listed in excluded {
      any sample in station.samples {
        listed.shows(sample)
          and assessment.exclusion(sample, calendar, station.limits, policy) == listed.reason
      }
    }
}

fn excluded_view(excluded: Excluded) -> ExcludedView {
  claim result.shows(excluded.sample) and result.reason == excluded.reason

  Excluded { sample, reason } = excluded
  ExcludedView {
    sample: sample.code,
    collected_on: sample.collected_on,
    result: result_view(sample.estimate),
    reason,
    note: sample.void_reason,
  }
}
