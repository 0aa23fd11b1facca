// The routes for samples and their tube counts.
import error
import json { Json }
import server/http { Request, Response, SignedIn }
import server/verbs { Verbs }
import ./access { Officer, author }
import ./codes { Code }
import ./days { Day, has_begun }
import ./legible { JustificationForm }
import ./mpn { Density, Estimate, Mark, Series }
import ./state { Sample, Voiding, database }

pub fn add_routes(edit router: http.Router<Text>) {
  router.write("POST /areas/:area/stations/:station/samples", submit)
  router.read("GET /areas/:area/stations/:station/samples", list)
  router.read("GET /areas/:area/stations/:station/samples/:sample", show)
  router.write("POST /areas/:area/stations/:station/samples/:sample/void", void)
}

// Every reply shows a result this way, so that its number never appears without its mark.
pub data ResultView is Json { reported: Text, mark: Mark, per_100_ml: Density }

pub fn result_view(estimate: Estimate) -> ResultView {
  claim result.mark == estimate.mark and result.per_100_ml == estimate.density

  ResultView { reported: estimate.reported(), mark: estimate.mark, per_100_ml: estimate.density }
}

data SampleView is Json {
  sample: Text,
  collected_on: Day,
  dilutions: Series,
  result: ResultView,
  submitted_by: Text,
  submitted_at: Moment,
  voided: Voiding?,
}

fn view(code: Str, sample: Sample) -> SampleView {
  SampleView {
    sample: code,
    collected_on: sample.collected_on,
    dilutions: sample.dilutions,
    result: result_view(sample.estimate),
    submitted_by: sample.submitted_by,
    submitted_at: sample.submitted_at,
    voided: sample.voided,
  }
}

data NewSample is Json { sample: Code, collected_on: Day, dilutions: Series }

fn submit(
  caller: SignedIn<Text>,
  request: Request,
  area: Code,
  station: Code,
  new: NewSample,
) -> Response {
  database.write(request, caller, (state, tx) => {
    _ = state.station(area, station)
    error.check(has_begun(new.collected_on, tx.now), "collected_on is in the future")
    if state.samples.has((area, station, new.sample)) {
      fail error.conflict("this station already has a sample with that code", code: "duplicate")
    }

    sample = Sample {
      collected_on: new.collected_on,
      dilutions: new.dilutions,
      estimate: mpn.estimate(new.dilutions),
      submitted_by: author(tx),
      submitted_at: tx.now,
    }

    state.samples.insert((area, station, new.sample), sample)
    http.json_of(201, view(new.sample, sample))
  })
}

type PageSize = Int where 1 <= it <= 1_000
data Wanted is http.Query { cursor: Text = "", limit: PageSize = 100 }

data SampleList { samples: List<SampleView>, next: Text? }
SampleList is Json { writes_null = true }

fn list(
  _: SignedIn<Text>,
  request: Request,
  area: Code,
  station: Code,
  wanted: Wanted,
) -> SampleList {
  database.read(request, state => {
    _ = state.station(area, station)
    rows = state.samples.all().under((area, station))
    page = rows.page(wanted.cursor, wanted.limit, ((_, _, code), sample) => view(code, sample))
    SampleList { samples: page.items, next: page.next }
  })
}

fn show(_: SignedIn<Text>, area: Code, station: Code, sample: Code) -> SampleView {
  view(sample, database.state().sample(area, station, sample))
}

fn void(
  officer: Officer,
  request: Request,
  area: Code,
  station: Code,
  sample: Code,
  form: JustificationForm,
) -> Response {
  database.write(request, officer.caller, (state, tx) => {
    _ = state.station(area, station)
    var row = state.sample(area, station, sample)
    if row.voided is not none {
      fail error.conflict("that sample is already void", code: "void")
    }

    row.voided = Voiding { reason: form.reason, by: author(tx), at: tx.now }
    state.samples.put((area, station, sample), row)
    http.json_of(200, view(sample, row))
  })
}
