// The routes that classify an area. A report is worked out from the stored data each time, so it's
// never out of date.
import error
import json { Json }
import server/http { Request, SignedIn }
import server/verbs { Verbs }
import ./assessment { Calendar }
import ./classification { Trial, calendar_refusing_any_gap, days_closed_by, passes_under }
import ./closure { Rule }
import ./codes { Code }
import ./days { Period, Span }
import ./grades { Grade }
import ./state { State, database }
import ./station_reports {
  RetiredReport, StationReport, report_limits, retired_reports, station_reports,
}
import ./stored_rain
import ./surveys { Survey }

pub fn add_routes(edit router: http.Router<Text>) {
  router.with(report_limits, group => {
    group.read("GET /areas/:area/classification", classify)
    group.read("GET /areas/:area/rules/:rule/trial", try_rule)
  })
}

// `stations` is with the area always open. `closure` is the rule that a conditional area needs.
data AreaReport {
  area: Text,
  period: Span,
  classification: Grade,
  stations: List<StationReport>,
  retired_stations: List<RetiredReport>,
  closure: RuleReport?,
  rules: List<RuleSummary>,
  missing_rainfall: List<Span>,
}

AreaReport is Json { writes_null = true }

fn classify(_: SignedIn<Text>, request: Request, area: Code, period: Period) -> AreaReport {
  claim if succeeds {
    any classify_stored(_, asked, during) returned report {
      asked == area and during == period and report == result
    }
  }

  database.read(request, state => classify_stored(state, area, period))
}

fn classify_stored(state: State, area: Str, period: Period) -> AreaReport {
  claim succeeds == (state.areas.row(area) is not none)
  claim if succeeds {
    result == area_report(area, surveys.read(state, area, period), surveys.read_rules(state, area))
  }

  // The harm: an area qualifies, though a station that's stored for it doesn't pass its own limits
  // or has samples that aren't accounted for. Retiring doesn't excuse one that has a result.
  claim if succeeds and result.classification != :not_approved {
    every code: Text {
      if state.stations.row((area, code)) is some(stored)
          and surveys.must_be_judged(state, area, code, period) {
        any shown in result.deciding_stations() {
          shown.clears(code, stored.limits, state.samples.count_in(:under((area, code))))
        }
      }
    }
  }

  // Or a station that isn't judged goes unmentioned, or some of its samples do.
  claim if succeeds {
    every code: Text {
      if state.stations.row((area, code)) is some(stored)
          and not surveys.must_be_judged(state, area, code, period) {
        any shown in result.retired_stations {
          shown.accounts_for(code, stored.retired, state.samples.count_in(:under((area, code))))
        }
      }
    }
  }

  // Or it qualifies as if a day with no reading had been dry.
  claim if succeeds and result.closure is some(chosen) {
    stored_rain.is_rain_recorded(state, area, period, chosen.terms)
  }

  area_report(area, surveys.read(state, area, period), surveys.read_rules(state, area))
}

// The stations as they stand under the chosen rule, or with the area open if there is none.
spec fn AreaReport.deciding_stations(self) -> [StationReport] {
  if @closure is some(chosen) { chosen.stations } else { @stations }
}

// `rules` has each rule with its code, in the order of those.
fn area_report(area: Str, survey: Survey, rules: [(Text, Rule)]) -> AreaReport {
  proved require every j in 0..rules.size {
    every i in 0..j { rules[i].0 < rules[j].0 }
  }

  spec open = Calendar.always_open(survey.period)
  claim result.area == area
    and result.period == Span { from: survey.period.from, to: survey.period.to }
  claim result.stations == station_reports(survey, open)
  claim result.retired_stations == retired_reports(survey)
  claim (result.classification == :approved) == assessment.all_meet(survey.stations, open)
  claim (result.classification == :conditional) == (result.closure is not none)
  claim if result.classification == :not_approved {
    every (_, terms) in rules { not passes_under(survey, terms) }
  }

  claim if result.closure is some(chosen) {
    rules.has((chosen.rule, chosen.terms))
      and chosen.passes
      and rule_report(survey, chosen.rule, chosen.terms) == chosen
  }

  claim if result.closure is some(chosen) {
    every (code, terms) in rules {
      if passes_under(survey, terms) {
        chosen.closed_days < days_closed_by(survey, terms)
          or (chosen.closed_days == days_closed_by(survey, terms) and chosen.rule <= code)
      }
    }
  }

  claim if result.classification != :not_approved {
    every station in survey.stations {
      any shown in result.deciding_stations() {
        shown.clears(station.code, station.limits, station.samples.size)
      }
    }
  }

  claim every station in survey.left_out {
    if assessment.is_left_out(station, survey.period) {
      any shown in result.retired_stations {
        shown.accounts_for(station.code, station.retired, station.samples.size)
      }
    }
  }

  claim result.rules.size == rules.size
  claim every at, (code, terms) in rules {
    result.rules[at] == rule_summary(code, terms, classification.try_rule(survey, terms))
  }

  all_terms = rules.map(((_, terms)) => terms)
  found = classification.classify(survey, all_terms)
  AreaReport {
    area,
    period: Span { from: survey.period.from, to: survey.period.to },
    classification: found.grade,
    stations: station_reports(survey, Calendar.always_open(survey.period)),
    retired_stations: retired_reports(survey),
    closure: if found.chosen_rule is some(best) {
      rule_report(survey, rules[best].0, rules[best].1)
    } else {
      none
    },
    rules: List.filled_by(
      rules.size,
      at => rule_summary(rules[at].0, rules[at].1, found.trials[at]),
    ),
    missing_rainfall: survey.missing_rainfall(all_terms),
  }
}

fn try_rule(
  _: SignedIn<Text>,
  request: Request,
  area: Code,
  rule: Code,
  period: Period,
) -> RuleReport {
  claim if succeeds {
    any try_stored_rule(_, asked, code, during) returned report {
      asked == area and code == rule and during == period and report == result
    }
  }

  database.read(request, state => try_stored_rule(state, area, rule, period))
}

fn try_stored_rule(state: State, area: Str, rule: Str, period: Period) -> RuleReport {
  claim if succeeds {
    state.closure_rules.row((area, rule)) is some(terms)
      and result == rule_report(surveys.read(state, area, period), rule, terms)
  }

  // The harm: a rule is judged as if a day with no reading had been dry.
  claim if succeeds {
    stored_rain.is_rain_recorded(state, area, period, result.terms)
  }

  terms = state.closure_rule(area, rule)
  rule_report(surveys.read(state, area, period), rule, terms) else fail error.conflict(
    "this rule needs the rain on each day of the period, and on the {terms.lead_days()} before it",
    code: "rainfall_missing",
  )
}

type Outcome = passes | fails_limits | rainfall_missing
data RuleSummary { rule: Text, terms: Rule, outcome: Outcome, closed_days: Int? }
RuleSummary is Json { writes_null = true }

fn rule_summary(rule: Str, terms: Rule, trial: Trial?) -> RuleSummary {
  claim result.rule == rule and result.terms == terms and result.closed_days == trial?.closed_days
  claim (result.outcome == :passes) == (trial?.passes == true)
  claim (result.outcome == :rainfall_missing) == (trial is none)

  outcome: Outcome = match trial?.passes {
    some(true) => :passes
    some(false) => :fails_limits
    none => :rainfall_missing
  }

  RuleSummary { rule, terms, outcome, closed_days: trial?.closed_days }
}

data RuleReport is Json {
  rule: Text,
  terms: Rule,
  passes: Bool,
  closed_days: Int,
  closed: List<Span>,
  stations: List<StationReport>,
  retired_stations: List<RetiredReport>,
}

// Returns none if a rainfall reading is missing.
fn rule_report(survey: Survey, rule: Str, terms: Rule) -> RuleReport? {
  claim (result is none) == (calendar_refusing_any_gap(survey, terms) is none)
  claim if result is some(report) and calendar_refusing_any_gap(survey, terms) is some(calendar) {
    report.rule == rule
      and report.terms == terms
      and report.passes == assessment.all_meet(survey.stations, calendar)
      and report.closed_days == calendar.closed.count(closed => closed)
      and report.stations == station_reports(survey, calendar)
      and report.retired_stations == retired_reports(survey)
  }

  calendar = try calendar_refusing_any_gap(survey, terms)
  RuleReport {
    rule,
    terms,
    passes: assessment.passes(survey.stations, calendar),
    closed_days: calendar.closed_count(),
    closed: days.spans(survey.period.from, calendar.closed),
    stations: station_reports(survey, calendar),
    retired_stations: retired_reports(survey),
  }
}
