// The route that says whether an area is open on a day. Only the adoption is stored, and the
// stations are judged afresh each time.
import error
import json { Json }
import time { Date }
import server/http { Request, SignedIn }
import server/verbs { Verbs }
import ./adoptions { AdoptionView }
import ./assessment
import ./classification { Survey }
import ./days { Day, Period, Span, has_begun }
import ./reports { RetiredReport, StationReport }
import ./state { Adoption, Code, State, database }
import ./surveys

pub fn add_routes(edit router: http.Router<Text>) {
  router.with(reports.route_limits, group => group.read("GET /areas/:area/status", show))
}

// An area is closed for the first of these that applies.
type Reason =
  | not_adopted
  | lapsed
  | not_approved
  | rainfall_missing
  | fails_limits
  | closed_after_rain

data Status {
  on: Day,
  open: Bool,
  reason: Reason?,
  adoption: AdoptionView?,
  stations: List<StationReport> = [],
  retired_stations: List<RetiredReport> = [],
  missing_rainfall: List<Span> = [],
  earliest_reopening: Date? = none,
}

Status is Json { writes_null = true }

data Wanted is http.Query { on: Day }

fn show(_: SignedIn<Text>, request: Request, area: Code, wanted: Wanted) -> Status {
  error.check(has_begun(wanted.on, Clock.now()), "on is in the future")
  database.read(request, state => stored_status(state, area, wanted.on))
}

fn stored_status(state: State, area: Str, on: Day) -> Status {
  _ = state.area(area)
  (number, adoption) = adoption_on(state, area, on) else return unjudged(on, :not_adopted, none)
  shown = adoptions.view(number, adoption)
  if on.day_number() > adoption.until.day_number() { return unjudged(on, :lapsed, shown) }
  if adoption.standing is :not_approved { return unjudged(on, :not_approved, shown) }

  judge(surveys.read(state, area, Period { from: adoption.from, to: on }), shown)
}

// Returns the day's adoption with its number, even if it has lapsed.
fn adoption_on(state: State, area: Str, on: Day) -> (Int, Adoption)? {
  rows = state.adoptions.all().under(area).to_list()
  ((_, number), adoption) =
    try rows.last_where(((_, each)) => each.starts.day_number() <= on.day_number())
  (number, adoption)
}

fn unjudged(on: Day, reason: Reason, adoption: AdoptionView?) -> Status {
  Status { on, open: false, reason, adoption }
}

// Returns the status on the survey's last day, for which the adoption is in effect.
fn judge(survey: Survey, adoption: AdoptionView) -> Status {
  on = survey.period.to
  calendar = survey.calendar_under(adoption.terms) else {
    terms = adoption.terms else panic("only a rule needs readings")
    return Status {
      ..unjudged(on, :rainfall_missing, adoption),
      missing_rainfall: reports.missing_rainfall(survey, [terms]),
    }
  }

  reason: Reason? = if not assessment.passes(survey.stations, calendar) {
    :fails_limits
  } else if calendar.closed[calendar.closed.size - 1] {
    :closed_after_rain
  } else {
    none
  }

  Status {
    on,
    open: reason is none,
    reason,
    adoption,
    stations: reports.station_reports(survey, calendar),
    retired_stations: reports.retired_reports(survey),
    earliest_reopening: if reason == :closed_after_rain and adoption.terms is some(terms) {
      survey.earliest_reopening(terms)
    } else {
      none
    },
  }
}
