// The routes for growing areas, and their stations' limits.
import error
import json { Json }
import server/http { Request, Response, SignedIn }
import server/verbs { Verbs }
import ./access { Officer }
import ./legible { is_legible }
import ./standard { Limits }
import ./state { Area, Code, Name, Station, database }

pub fn add_routes(edit router: http.Router<Text>) {
  router.read("GET /areas", list_areas)
  router.write("PUT /areas/:area", put_area)
  router.read("GET /areas/:area/stations", list_stations)
  router.write("PUT /areas/:area/stations/:station", put_station)
  router.write("DELETE /areas/:area/stations/:station", delete_station)
}

data AreaView is Json { area: Text, name: Text }
data AreaList is Json { areas: List<AreaView> }

fn list_areas(_: SignedIn<Text>, request: Request) -> AreaList {
  database.read(request, state => AreaList {
    areas: state.areas.all().to_list().map(((area, row)) => AreaView { area, name: row.name }),
  })
}

type NewName = Name where is_legible(it), "must have a letter or a digit, and no control codes"
data AreaForm is Json { name: NewName }

fn put_area(officer: Officer, request: Request, area: Code, form: AreaForm) -> Response {
  database.write(request, officer.caller, (state, _) => {
    status: u16 = if state.areas.has(area) { 200 } else { 201 }
    state.areas.put(area, Area { name: form.name })
    http.json_of(status, AreaView { area, name: form.name })
  })
}

data StationView is Json { station: Text, limits: Limits }
data StationList is Json { stations: List<StationView> }

fn list_stations(_: SignedIn<Text>, request: Request, area: Code) -> StationList {
  database.read(request, state => {
    _ = state.area(area)
    rows = state.stations.all().under(area).to_list()
    StationList {
      stations: rows.map((((_, station), row)) => StationView { station, limits: row.limits }),
    }
  })
}

fn put_station(
  officer: Officer,
  request: Request,
  area: Code,
  station: Code,
  limits: Limits,
) -> Response {
  database.write(request, officer.caller, (state, _) => {
    _ = state.area(area)
    status: u16 = if state.stations.has((area, station)) { 200 } else { 201 }
    state.stations.put((area, station), Station { limits })
    http.json_of(status, StationView { station, limits })
  })
}

fn delete_station(officer: Officer, request: Request, area: Code, station: Code) -> Response {
  database.write(request, officer.caller, (state, _) => {
    _ = state.station(area, station)
    if state.samples.count_under((area, station)) > 0 {
      fail error.conflict("a station that has samples can't be removed", code: "has_samples")
    }

    state.stations.remove((area, station))
    http.empty(204)
  })
}
