// The routes for each area's daily rainfall.
import error
import json { Json }
import server/http { Request, Response, SignedIn }
import server/verbs { Verbs }
import ./access { Role }
import ./closure { Depth }
import ./days { Day, Period, Span, has_begun }
import ./state { Code, database }

pub fn add_routes(edit router: http.Router<Text>) {
  router.write("POST /areas/:area/rainfall", record)
  router.read("GET /areas/:area/rainfall", show)
}

type Run = List<Depth> where 1 <= it.size <= 3_660

// The rain on `from`, and on each of the days that follow it.
data Readings is Json { from: Day, mm: Run, correct: Bool = false }

fn record(caller: SignedIn<Text>, request: Request, area: Code, readings: Readings) -> Response {
  database.write(request, caller, (state, tx) => {
    _ = state.area(area)
    for offset, mm in readings.mm {
      day = readings.from.plus_days(offset) else fail in_the_future()
      if not has_begun(day, tx.now) { fail in_the_future() }

      // Rain decides which samples a rule excludes, so rewriting it is like voiding them.
      is_correction = state.rainfall.get((area, day)) is some(earlier) and earlier != mm
      if is_correction and tx.role < Role.officer.rank {
        fail error.forbidden(
          "mm[{offset}] would correct a reading, which takes an officer",
          code: "recorded",
        )
      }

      state.set_rain(area, day, mm, readings.correct)
    }

    http.empty(204)
  })
}

fn in_the_future() -> error.Error { error.bad_request("the readings run into the future") }

// A day with no record is null.
data RainfallView is Json { from: Day, mm: List<Depth?> }

fn show(_: SignedIn<Text>, request: Request, area: Code, period: Period) -> RainfallView {
  database.read(request, state => {
    _ = state.area(area)
    RainfallView {
      from: period.from,
      mm: state.rain(area, Span { from: period.from, to: period.to }),
    }
  })
}
