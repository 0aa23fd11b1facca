// The routes that classify an area. A report is worked out from the stored data each time, so it's
// never out of date.
import error
import json { Json }
import time { Date }
import server/http { Request, SignedIn }
import server/verbs { Verbs }
import ./assessment { Calendar, Excluded, Reason, Sample, Station }
import ./classification { Survey, Trial }
import ./closure { Rule, max_lead_days }
import ./days { Period, Span }
import ./mpn { Per100Ml }
import ./samples { ResultView, result_view }
import ./standard { Failure, Limits }
import ./surveys
import ./state { Code, State, database }

pub fn add_routes(edit router: http.Router<Text>) {
  // An area that fills its quotas takes up to 10 s. Other requests are served in the meantime.
  router.with(http.Options { cpu: 60s, time_limit: 120s }, group => {
    group.read("GET /areas/:area/classification", classify)
    group.read("GET /areas/:area/rules/:rule/trial", try_rule)
  })
}

type Grade = approved | conditional | not_approved

// `stations` is with the area always open. `closure` is the rule that a conditional area needs.
data AreaReport {
  area: Text,
  period: Span,
  classification: Grade,
  stations: List<StationReport>,
  closure: RuleReport?,
  rules: List<RuleSummary>,
  missing_rainfall: List<Span>,
}

AreaReport is Json { writes_null = true }

fn classify(_: SignedIn<Text>, request: Request, area: Code, period: Period) -> AreaReport {
  database.read(request, state => {
    survey = surveys.read(state, area, period)
    rules = surveys.read_rules(state, area)
    found = classification.classify(survey, rules.map(((_, rule)) => rule))
    AreaReport {
      area,
      period: Span { from: period.from, to: period.to },
      classification: match found.class {
        :approved => :approved
        :conditional(_) => :conditional
        :not_approved => :not_approved
      },
      stations: station_reports(survey, Calendar.always_open(period)),
      closure: if found.class is :conditional(best) {
        rule_report(survey, rules[best].0, rules[best].1)
      } else {
        none
      },
      rules: List.filled_by(
        rules.size,
        at => rule_summary(rules[at].0, rules[at].1, found.trials[at]),
      ),
      missing_rainfall: missing_rainfall(survey, rules.map(((_, rule)) => rule)),
    }
  })
}

fn try_rule(
  _: SignedIn<Text>,
  request: Request,
  area: Code,
  rule: Code,
  period: Period,
) -> RuleReport {
  database.read(request, state => {
    terms = state.closure_rule(area, rule)
    rule_report(surveys.read(state, area, period), rule, terms) else fail error.conflict(
      "this rule needs the rain on each day of the period, and on the {terms.lead_days()} before it",
      code: "rainfall_missing",
    )
  })
}

// The days that any of these rules needs, and that have no reading.
fn missing_rainfall(survey: Survey, rules: [Rule]) -> List<Span> {
  longest = rules.max_by(rule => rule.lead_days()) else return []
  first = days.shifted(survey.period.from, -longest.lead_days())
  days.spans(first, survey.rain_for(longest).map(mm => mm is none))
}

type Outcome = passes | fails_limits | rainfall_missing
data RuleSummary { rule: Text, terms: Rule, outcome: Outcome, closed_days: Int? }
RuleSummary is Json { writes_null = true }

fn rule_summary(rule: Str, terms: Rule, trial: Trial?) -> RuleSummary {
  claim result.rule == rule and result.terms == terms and result.closed_days == trial?.closed_days
  claim (result.outcome == :passes) == (trial?.passes == true)
  claim (result.outcome == :rainfall_missing) == (trial is none)

  outcome: Outcome = match trial?.passes {
    some(true) => :passes
    some(false) => :fails_limits
    none => :rainfall_missing
  }

  RuleSummary { rule, terms, outcome, closed_days: trial?.closed_days }
}

data RuleReport is Json {
  rule: Text,
  terms: Rule,
  passes: Bool,
  closed_days: Int,
  closed: List<Span>,
  stations: List<StationReport>,
}

// Returns none if a rainfall reading is missing.
fn rule_report(survey: Survey, rule: Str, terms: Rule) -> RuleReport? {
  claim (result is none) == (survey.calendar(terms) is none)
  claim if result is some(report) and survey.calendar(terms) is some(calendar) {
    report.rule == rule
      and report.terms == terms
      and report.passes == assessment.all_meet(survey.stations, calendar)
      and report.closed_days == calendar.closed.count(closed => closed)
      and report.stations == station_reports(survey, calendar)
  }

  calendar = try survey.calendar(terms)
  RuleReport {
    rule,
    terms,
    passes: assessment.passes(survey.stations, calendar),
    closed_days: calendar.closed_count(),
    closed: days.spans(survey.period.from, calendar.closed),
    stations: station_reports(survey, calendar),
  }
}

// The counts and the mean are of the samples that aren't excluded.
data StationReport {
  station: Text,
  limits: Limits,
  passes: Bool,
  failures: List<Failure>,
  counted: Int,
  high: Int,
  below_range: Int,
  above_range: Int,
  geometric_mean: Per100Ml?,
  excluded: List<ExcludedView>,
}

StationReport is Json { writes_null = true }

fn station_reports(survey: Survey, calendar: Calendar) -> List<StationReport> {
  claim result.size == survey.stations.size
  claim every at, station in survey.stations { result[at] == station_report(station, calendar) }

  survey.stations.map(station => station_report(station, calendar))
}

fn station_report(station: Station, calendar: Calendar) -> StationReport {
  spec counted = assessment.counted(station, calendar)
  claim result.station == station.code and result.limits == station.limits
  claim result.passes == standard.meets(counted, station.limits)
  claim result.failures == standard.failures(counted, station.limits)
  claim result.counted == counted.size
  claim result.high
    == counted.count(each => each.mark == :above_range or each.density > station.limits.high_above)
  claim result.below_range == counted.count(each => each.mark == :below_range)
  claim result.above_range == counted.count(each => each.mark == :above_range)

  // It lists just the samples that are excluded.
  claim result.counted + result.excluded.size == station.samples.size
  claim every sample in station.samples {
    if assessment.exclusion(sample, calendar) is some(reason) {
      any listed in result.excluded { listed.shows(sample) and listed.reason == reason }
    }
  }

  claim every listed in result.excluded {
    any sample in station.samples {
      listed.shows(sample) and assessment.exclusion(sample, calendar) == listed.reason
    }
  }

  found = assessment.assess(station, calendar)
  StationReport {
    station: station.code,
    limits: station.limits,
    passes: found.failures.is_empty(),
    failures: found.failures,
    counted: found.counted.size,
    high: standard.high_count(found.counted, station.limits),
    below_range: found.counted.count(each => each.mark == :below_range),
    above_range: found.counted.count(each => each.mark == :above_range),
    geometric_mean: standard.geometric_mean(found.counted),
    excluded: found.excluded.map(excluded_view),
  }
}

// `note` is what the officer wrote, for a sample that was voided.
data ExcludedView is Json {
  sample: Text,
  collected_on: Date,
  result: ResultView,
  reason: Reason,
  note: Text?,
}

spec fn ExcludedView.shows(self, sample: Sample) -> Bool {
  @sample == sample.code
    and @collected_on == sample.collected_on
    and @result.mark == sample.estimate.mark
    and @result.per_100_ml == sample.estimate.density
    and @note == sample.void_reason
}

fn excluded_view(excluded: Excluded) -> ExcludedView {
  claim result.shows(excluded.sample) and result.reason == excluded.reason

  Excluded { sample, reason } = excluded
  ExcludedView {
    sample: sample.code,
    collected_on: sample.collected_on,
    result: result_view(sample.estimate),
    reason,
    note: sample.void_reason,
  }
}
