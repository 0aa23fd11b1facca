// The routes for growing areas, and their stations.
import error
import json { Json }
import server/http { Request, Response, SignedIn }
import server/verbs { Verbs }
import ./access { Officer, author }
import ./codes { Code, new_code }
import ./legible { JustificationForm, is_legible }
import ./standard { Limits }
import ./state { Area, Name, Retirement, Station, database }

pub fn add_routes(edit router: http.Router<Text>) {
  router.read("GET /areas", list_areas)
  router.write("PUT /areas/:area*", put_area)
  router.read("GET /areas/:area/stations", list_stations)
  router.write("PUT /areas/:area/stations/:station*", put_station)
  router.write("DELETE /areas/:area/stations/:station", delete_station)
  router.write("POST /areas/:area/stations/:station/retire", retire_station)
}

data AreaView is Json { area: Text, name: Text }
data AreaList is Json { areas: List<AreaView> }

fn list_areas(_: SignedIn<Text>, request: Request) -> AreaList {
  database.read(request, state => AreaList {
    areas: state.areas.all().to_list().map(((area, row)) => AreaView { area, name: row.name }),
  })
}

type NewName = Name where is_legible(it), "must have a letter or a digit, and no control codes"
data AreaForm is Json { name: NewName }

fn put_area(
  officer: Officer,
  request: Request,
  area: http.WithSlashes,
  form: AreaForm,
) -> Response {
  code = new_code("area", area)
  database.write(request, officer.caller, (state, _) => {
    status: u16 = if state.areas.has(code) { 200 } else { 201 }
    state.areas.put(code, Area { name: form.name })
    http.json_of(status, AreaView { area: code, name: form.name })
  })
}

data StationView is Json { station: Text, limits: Limits, retired: Retirement? }
data StationList is Json { stations: List<StationView> }

fn station_view(code: Str, station: Station) -> StationView {
  StationView { station: code, limits: station.limits, retired: station.retired }
}

fn list_stations(_: SignedIn<Text>, request: Request, area: Code) -> StationList {
  database.read(request, state => {
    _ = state.area(area)
    rows = state.stations.all().under(area).to_list()
    StationList { stations: rows.map((((_, station), row)) => station_view(station, row)) }
  })
}

fn put_station(
  officer: Officer,
  request: Request,
  area: Code,
  station: http.WithSlashes,
  limits: Limits,
) -> Response {
  code = new_code("station", station)
  database.write(request, officer.caller, (state, _) => {
    _ = state.area(area)
    existing = state.stations.get((area, code))
    status: u16 = if existing is none { 201 } else { 200 }
    row = Station { limits, retired: existing?.retired }
    state.stations.put((area, code), row)
    http.json_of(status, station_view(code, row))
  })
}

fn delete_station(officer: Officer, request: Request, area: Code, station: Code) -> Response {
  database.write(request, officer.caller, (state, _) => {
    _ = state.station(area, station)
    if state.samples.count_under((area, station)) > 0 {
      fail error.conflict("a station that has samples can't be removed", code: "has_samples")
    }

    state.stations.remove((area, station))
    http.empty(204)
  })
}

fn retire_station(
  officer: Officer,
  request: Request,
  area: Code,
  station: Code,
  form: JustificationForm,
) -> Response {
  database.write(request, officer.caller, (state, tx) => {
    var row = state.station(area, station)
    if row.retired is not none {
      fail error.conflict("that station is already retired", code: "retired")
    }

    row.retired = Retirement { reason: form.reason, by: author(tx), at: tx.now }
    state.stations.put((area, station), row)
    http.json_of(200, station_view(station, row))
  })
}
