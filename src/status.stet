// The route that says whether an area is open on a day. Only the adoption is stored, and the
// stations are judged afresh each time.
import error
import json { Json }
import time { Date }
import server/http { Request, SignedIn }
import server/verbs { Verbs }
import ./adopted_terms { calendar_allowing_old_gaps, earliest_reopening, leaves_last_day_open }
import ./adoptions { AdoptionView }
import ./assessment
import ./codes { Code }
import ./days { Day, Period, Span, has_begun }
import ./state { Adoption, State, database }
import ./station_reports {
  RetiredReport, StationReport, report_limits, retired_reports, station_reports,
}
import ./stored_rain
import ./surveys { Survey }

pub fn add_routes(edit router: http.Router<Text>) {
  router.with(report_limits, group => group.read("GET /areas/:area/status", show))
}

// An area is closed for the first of these that applies.
type ClosedReason =
  | not_adopted
  | lapsed
  | not_approved
  | rainfall_missing
  | fails_limits
  | closed_after_rain

data Status {
  on: Day,
  open: Bool,
  reason: ClosedReason?,
  adoption: AdoptionView?,
  stations: List<StationReport> = [],
  retired_stations: List<RetiredReport> = [],
  missing_rainfall: List<Span> = [],
  earliest_reopening: Date? = none,
}

Status is Json { writes_null = true }

data Wanted is http.Query { on: Day }

fn show(_: SignedIn<Text>, request: Request, area: Code, wanted: Wanted) -> Status {
  claim if succeeds {
    any stored_status(_, asked, day) returned status {
      asked == area and day == wanted.on and status == result
    }
  }

  error.check(has_begun(wanted.on, Clock.now()), "on is in the future")
  database.read(request, state => stored_status(state, area, wanted.on))
}

fn stored_status(state: State, area: Str, on: Day) -> Status {
  claim succeeds == (state.areas.row(area) is not none)
  claim if succeeds {
    if adoption_on(state, area, on) is some((number, adoption)) {
      shown = adoptions.view(number, adoption)
      result
        == if on > adoption.until {
          unjudged(on, :lapsed, shown)
        } else if adoption.standing is :not_approved {
          unjudged(on, :not_approved, shown)
        } else {
          judge(surveys.read(state, area, Period { from: adoption.from, to: on }), shown)
        }
    } else {
      result == unjudged(on, :not_adopted, none)
    }
  }

  // The harm: harvesters are told that an area is open on a day that no officer has allowed.
  claim if succeeds and result.open {
    result.adoption is some(shown)
      and state.adoptions.row((area, shown.number)) is some(adoption)
      and is_latest_on(state, area, shown.number, on)
      and adoption.starts <= on <= adoption.until
      and adoption.standing is not :not_approved
      and shown.from == adoption.from
      and shown.terms == adoption.standing.terms()
  }

  // Or though a station doesn't pass its own limits, or has samples that aren't accounted for.
  claim if succeeds and result.open and result.adoption is some(shown) {
    result.clears_every_station(state, area, Period { from: shown.from, to: on })
  }

  // Or when a reading that could close that day is missing, or the rain that's stored does close
  // it.
  claim if succeeds
      and result.open
      and result.adoption is some(shown)
      and shown.terms is some(terms) {
    stored_rain.is_rain_recorded(state, area, Period { from: on, to: on }, terms)
      and not stored_rain.is_closed_by_stored_rain(state, area, on, terms)
  }

  // Or a gap in the readings is hidden, while a conditional adoption is in effect.
  claim if succeeds {
    if adoption_on(state, area, on) is some((_, adoption))
        and on <= adoption.until
        and adoption.standing is :conditional(rule) {
      period = Period { from: adoption.from, to: on }
      stored_rain.are_stored_gaps(result.missing_rainfall, state, area, period, rule.terms)
    } else {
      result.missing_rainfall.is_empty()
    }
  }

  // Or harvesters are given a day for reopening, when it isn't rain that has closed the area.
  claim if succeeds {
    (result.earliest_reopening is not none) == (result.reason == :closed_after_rain)
  }

  _ = state.area(area)
  (number, adoption) = adoption_on(state, area, on) else return unjudged(on, :not_adopted, none)
  shown = adoptions.view(number, adoption)
  if on.day_number() > adoption.until.day_number() { return unjudged(on, :lapsed, shown) }
  if adoption.standing is :not_approved { return unjudged(on, :not_approved, shown) }

  survey = surveys.read(state, area, Period { from: adoption.from, to: on })
  status = judge(survey, shown)
  proof survey_has_every_station(status, survey, state, area)
  proof stored_rain.open_day_fits_stored_rain(survey, state, area, shown.terms)
  proof stored_rain.gaps_fit_stored_rain(status.missing_rainfall, survey, state, area, shown.terms)
  status
}

// Whether this shows each of the area's stations passing, apart from those that are retired and
// have nothing to judge, with all of their samples accounted for.
spec fn Status.clears_every_station(self, state: State, area: Str, period: Period) -> Bool {
  @stations.size > 0 and every code: Text {
    if state.stations.row((area, code)) is some(stored) {
      sample_count = state.samples.count_in(:under((area, code)))
      if surveys.must_be_judged(state, area, code, period) {
        any shown in @stations { shown.clears(code, stored.limits, sample_count) }
      } else {
        any shown in @retired_stations { shown.accounts_for(code, stored.retired, sample_count) }
      }
    }
  }
}

// The same, of the stations as they were read.
spec fn Status.clears_survey(self, survey: Survey) -> Bool {
  @stations.size > 0
    and every station in survey.stations {
      any shown in @stations {
        shown.clears(station.code, station.limits, station.samples.size)
      }
    }
    and every station in survey.left_out {
      if assessment.is_left_out(station, survey.period) {
        any shown in @retired_stations {
          shown.accounts_for(station.code, station.retired, station.samples.size)
        }
      }
    }
}

proof fn survey_has_every_station(status: Status, survey: Survey, state: State, area: Str) {
  require surveys.has_stations_of(survey, state, area)
  claim if status.clears_survey(survey) { status.clears_every_station(state, area, survey.period) }
}

spec fn has_started(state: State, area: Str, number: Int, on: Day) -> Bool {
  state.adoptions.row((area, number)) is some(adoption) and adoption.starts <= on
}

spec fn is_latest_on(state: State, area: Str, number: Int, on: Day) -> Bool {
  has_started(state, area, number, on) and every other: Int {
    if has_started(state, area, other, on) { other <= number }
  }
}

// Returns the day's adoption with its number, even if it has lapsed.
fn adoption_on(state: State, area: Str, on: Day) -> (Int, Adoption)? {
  claim if result is some((number, adoption)) {
    state.adoptions.row((area, number)) == adoption and is_latest_on(state, area, number, on)
  } else {
    every number: Int { not has_started(state, area, number, on) }
  }

  rows = state.adoptions.all().under(area).to_list()
  prove every row in rows { row.0.0 == area }
  prove every j in 0..rows.size {
    every i in 0..j { rows[i].0 < rows[j].0 }
  }

  prove every j in 0..rows.size {
    every i in 0..j { rows[i].0.1 < rows[j].0.1 }
  }

  prove every number: Int {
    if has_started(state, area, number, on) {
      any row in rows {
        row.0.1 == number and row.1.starts.day_number() <= on.day_number()
      }
    }
  }

  ((_, number), adoption) =
    try rows.last_where(((_, each)) => each.starts.day_number() <= on.day_number())
  (number, adoption)
}

// The harm: a new adoption reopens an area, though a `not_approved` one starts later than it does.
// If `State.rules` lets it in, each day is then `not_approved` or has the adoption that it had
// before.
pub proof fn earlier_adoption_opens_nothing(
  before: State,
  after: State,
  area: Str,
  number: Int,
  later_number: Int,
  on: Day,
) {
  require before.adoptions.row((area, number)) is none
  require after.adoptions.differs_only_at(before.adoptions, (area, number))
  require after.adoptions.row((area, number)) is some(added)
    and not before.is_backdated(area, added)
    and before.adoptions.row((area, later_number)) is some(later)
    and later.standing is :not_approved
    and later.starts > added.starts
  claim if adoption_on(after, area, on) is some((deciding, adoption)) {
    adoption.standing is :not_approved or is_latest_on(before, area, deciding, on)
  }
}

fn unjudged(on: Day, reason: ClosedReason, adoption: AdoptionView?) -> Status {
  claim not result.open
    and result.on == on
    and result.reason == reason
    and result.adoption == adoption
    and result.missing_rainfall.is_empty()
    and result.earliest_reopening is none

  Status { on, open: false, reason, adoption }
}

// Returns the status on the survey's last day, for which the adoption is in effect.
fn judge(survey: Survey, adoption: AdoptionView) -> Status {
  claim result.on == survey.period.to and result.adoption == adoption
  claim result.open == (result.reason is none)
  claim if calendar_allowing_old_gaps(survey, adoption.terms) is some(calendar) {
    area_passes = assessment.all_meet(survey.stations, calendar)
    is_closed = calendar.closed[survey.period.days() - 1]
    result.open == (area_passes and not is_closed)
      and (result.reason == :fails_limits) == not area_passes
      and (result.reason == :closed_after_rain) == (area_passes and is_closed)
      and result.stations == station_reports(survey, calendar)
      and result.retired_stations == retired_reports(survey)
  } else {
    result.reason == :rainfall_missing
  }

  claim if result.open { result.clears_survey(survey) }
  claim if result.open and adoption.terms is some(terms) { leaves_last_day_open(survey, terms) }

  claim if adoption.terms is some(terms) {
    survey.has_gaps(result.missing_rainfall, terms)
  } else {
    result.missing_rainfall.is_empty()
  }

  claim if result.reason == :closed_after_rain {
    adoption.terms is some(terms) and result.earliest_reopening == earliest_reopening(survey, terms)
  } else {
    result.earliest_reopening is none
  }

  on = survey.period.to
  missing_rainfall = adoption.terms.map(terms => survey.missing_rainfall([terms])) else []
  calendar = calendar_allowing_old_gaps(survey, adoption.terms)
    else return Status { ..unjudged(on, :rainfall_missing, adoption), missing_rainfall }

  reason: ClosedReason? = if not assessment.passes(survey.stations, calendar) {
    :fails_limits
  } else if calendar.closed[calendar.closed.size - 1] {
    :closed_after_rain
  } else {
    none
  }

  Status {
    on,
    open: reason is none,
    reason,
    adoption,
    stations: station_reports(survey, calendar),
    retired_stations: retired_reports(survey),
    missing_rainfall,
    earliest_reopening: if reason == :closed_after_rain and adoption.terms is some(terms) {
      earliest_reopening(survey, terms)
    } else {
      none
    },
  }
}
