// The routes for growing areas.
import json { Json }
import server/http { Request, Response }
import server/verbs { Verbs }
import ./access { Officer }
import ./state { Area, Code, Name, database }

pub fn add_routes(edit router: http.Router<Text>) { router.write("PUT /areas/:area", put_area) }

data AreaForm is Json { name: Name }
data AreaView is Json { area: Text, name: Text }

fn put_area(officer: Officer, request: Request, area: Code, form: AreaForm) -> Response {
  database.write(request, officer.caller, (state, _) => {
    status: u16 = if state.areas.has(area) { 200 } else { 201 }
    state.areas.put(area, Area { name: form.name })
    http.json_of(status, AreaView { area, name: form.name })
  })
}
