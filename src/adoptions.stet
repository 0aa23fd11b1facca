// The routes for adoptions, which record what an officer decided about an area.
import error
import json { Json }
import server/http { Request, Response, SignedIn }
import server/verbs { Verbs }
import ./access { Officer, author }
import ./adopted_terms { calendar_allowing_old_gaps }
import ./assessment { Calendar }
import ./closure { Rule }
import ./codes { Code }
import ./days { Day, Period, fit_a_period, has_begun }
import ./grades { AdoptedRule, Grade, Standing }
import ./legible { NewJustification }
import ./state { Adoption, State, database }
import ./surveys

pub fn add_routes(edit router: http.Router<Text>) {
  // The records are judged in the change that saves the adoption, so that none can slip in between.
  // For an area that fills its quotas, that comes too near the usual limit on a change.
  router.with(http.Options { cpu: 10s }, group => group.write("POST /areas/:area/adoptions", adopt))
  router.read("GET /areas/:area/adoptions", list)
}

pub data AdoptionView {
  number: Int,
  classification: Grade,
  rule: Text?,
  terms: Rule?,
  reason: Text,
  from: Day,
  starts: Day,
  until: Day,
  by: Text,
  at: Moment,
}

pub AdoptionView is Json { writes_null = true }

pub fn view(number: Int, adoption: Adoption) -> AdoptionView {
  claim result.number == number and result.from == adoption.from
  claim result.terms == adoption.standing.terms()

  AdoptionView {
    number,
    classification: adoption.standing.grade(),
    rule: if adoption.standing is :conditional(rule) { some(rule.code) } else { none },
    terms: adoption.standing.terms(),
    reason: adoption.reason,
    from: adoption.from,
    starts: adoption.starts,
    until: adoption.until,
    by: adoption.by,
    at: adoption.at,
  }
}

data AdoptionForm is Json {
  classification: Grade,
  rule: Code?,
  reason: NewJustification,
  from: Day,
  starts: Day,
  until: Day,
}
  where fit_a_period(from, starts, until),
    "must have from, starts and until in that order, and span at most 100 years"

fn adopt(officer: Officer, request: Request, area: Code, form: AdoptionForm) -> Response {
  database.write(request, officer.caller, (state, tx) => {
    _ = state.area(area)
    error.check(has_begun(form.starts, tx.now), "starts is in the future")
    adoption = Adoption {
      standing: chosen_standing(state, area, form),
      reason: form.reason,
      from: form.from,
      starts: form.starts,
      until: form.until,
      by: author(tx),
      at: tx.now,
    }

    if state.is_backdated(area, adoption) {
      fail error.conflict("a not_approved adoption starts later than this one", code: "backdated")
    }

    check_support(state, area, adoption)
    number = state.adoptions.count_under(area) + 1
    state.adoptions.insert((area, number), adoption)
    http.json_of(201, view(number, adoption))
  })
}

fn chosen_standing(state: State, area: Str, form: AdoptionForm) -> Standing {
  match (form.classification, form.rule) {
    (:approved, none) => :approved
    (:not_approved, none) => :not_approved
    (:conditional, some(code)) =>
      :conditional(AdoptedRule { code, terms: state.closure_rule(area, code) })
    (:conditional, none) => fail error.bad_request("a conditional adoption needs a rule")
    (:approved | :not_approved, some(_)) =>
      fail error.bad_request("only a conditional adoption has a rule")
  }
}

// Fails unless the records from the adoption's `from` to its `starts` support it.
fn check_support(state: State, area: Str, adoption: Adoption) {
  spec period = Period { from: adoption.from, to: adoption.starts }
  claim if state.areas.row(area) is not none {
    succeeds == match adoption.standing {
      :approved => assessment.all_meet(
        surveys.read(state, area, period).stations,
        Calendar.always_open(period),
      )
      :conditional(rule) => {
        survey = surveys.read(state, area, period)
        calendar_allowing_old_gaps(survey, rule.terms) is some(calendar)
          and assessment.all_meet(survey.stations, calendar)
      }
      :not_approved => true
    }
  }

  if adoption.standing is :not_approved { return }
  survey = surveys.read(state, area, Period { from: adoption.from, to: adoption.starts })
  calendar = calendar_allowing_old_gaps(survey, adoption.standing.terms()) else fail error.conflict(
    "this rule can't be tried for those days, since a rainfall reading is missing",
    code: "rainfall_missing",
  )

  if not assessment.passes(survey.stations, calendar) {
    fail error.conflict("the area doesn't pass for those days", code: "fails_limits")
  }
}

data AdoptionList is Json { adoptions: List<AdoptionView> }

fn list(_: SignedIn<Text>, request: Request, area: Code) -> AdoptionList {
  database.read(request, state => {
    _ = state.area(area)
    rows = state.adoptions.all().under(area).to_list()
    AdoptionList { adoptions: rows.map((((_, number), adoption)) => view(number, adoption)) }
  })
}
