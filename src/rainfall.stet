// The routes for each area's daily rainfall.
import error
import json { Json }
import time { Date }
import server/http { Request, Response, SignedIn }
import server/verbs { Verbs }
import ./access { Role }
import ./closure { Depth }
import ./codes { Code }
import ./days { Day, Period, Span, has_begun, has_ended }
import ./state { State, database }

pub fn add_routes(edit router: http.Router<Text>) {
  router.write("POST /areas/:area/rainfall", record)
  router.read("GET /areas/:area/rainfall", show)
}

type Run = List<Depth?> where 1 <= it.size <= 3_660

// The rain on `from`, and on each of the days that follow it. A day with no reading is null.
data Readings is Json { from: Day, mm: Run, correct: Bool = false }

fn record(caller: SignedIn<Text>, request: Request, area: Code, readings: Readings) -> Response {
  database.write(request, caller, (state, tx) => {
    _ = state.area(area)
    save(edit state, area, readings, tx.role >= Role.officer.rank, tx.now)
    http.empty(204)
  })
}

fn save(edit state: State, area: Str, readings: Readings, is_officer: Bool, now: Moment) {
  spec first = readings.from.day_number()

  // Each day that was sent has just what was sent for it, and no other reading changes.
  claim if succeeds {
    every code: Text, day: Date {
      state.rainfall.row((code, day))
        == if code == area and 0 <= day.day_number() - first < readings.mm.size {
          readings.mm[day.day_number() - first]
        } else {
          (old state).rainfall.row((code, day))
        }
    }
  }

  // Unless an officer asks for a correction, a reading can only rise, and only until its day ends.
  claim if not (is_officer and readings.correct) {
    every code: Text, day: Date {
      if (old state).rainfall.row((code, day)) is some(was) {
        state.rainfall.row((code, day)) is some(kept)
          and (kept == was or (kept > was and not has_ended(day, now)))
      }
    }
  }

  for offset, mm in readings.mm {
    day = readings.from.plus_days(offset) else fail in_the_future()
    if not has_begun(day, now) { fail in_the_future() }

    // Rain decides which samples a rule excludes, so rewriting it is like voiding them.
    if state.rainfall.get((area, day)) is some(recorded) and is_correction(day, recorded, mm, now) {
      if not is_officer { fail takes_an_officer(offset) }
      if not readings.correct { fail already_recorded(day, recorded) }
    }

    state.set_rain(area, day, mm, proof_only(readings.correct))
  }
}

// More rain can fall until a day has ended, so raising its reading before then corrects nothing.
fn is_correction(day: Date, recorded: Depth, sent: Depth?, now: Moment) -> Bool {
  mm = sent else return true
  if has_ended(day, now) { mm != recorded } else { mm < recorded }
}

fn takes_an_officer(offset: Int) -> error.Error {
  error.forbidden("mm[{offset}] would correct a reading, which takes an officer", code: "recorded")
}

fn already_recorded(day: Date, mm: Depth) -> error.Error {
  // An error's message can have numbers in it, but not a Date or padded text.
  date: error.Sentence = "{day.year}-{day.month / 10}{day.month % 10}-{day.day / 10}{day.day % 10}"
  error.conflict(
    "{date} already has a reading of {mm} mm, so set correct to true if you mean to change it",
    code: "recorded",
  )
}

fn in_the_future() -> error.Error { error.bad_request("the readings run into the future") }

// A day with no record is null.
data RainfallView is Json { from: Day, mm: List<Depth?> }

fn show(_: SignedIn<Text>, request: Request, area: Code, period: Period) -> RainfallView {
  database.read(request, state => {
    _ = state.area(area)
    RainfallView {
      from: period.from,
      mm: state.rain(area, Span { from: period.from, to: period.to }),
    }
  })
}
