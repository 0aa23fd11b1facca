// The routes for the closure rules that each area is tried under.
import json { Json }
import server/http { Request, Response, SignedIn }
import server/verbs { Verbs }
import ./access { Officer }
import ./closure { Rule }
import ./codes { Code, new_code }
import ./state { database }

pub fn add_routes(edit router: http.Router<Text>) {
  router.read("GET /areas/:area/rules", list)

  // allow(mass-assignment): an officer sets all of a rule's terms.
  router.write("PUT /areas/:area/rules/:rule*", put)
  router.write("DELETE /areas/:area/rules/:rule", delete)
}

data RuleView is Json { rule: Text, terms: Rule }
data RuleList is Json { rules: List<RuleView> }

fn list(_: SignedIn<Text>, request: Request, area: Code) -> RuleList {
  database.read(request, state => {
    _ = state.area(area)
    rows = state.closure_rules.all().under(area).to_list()
    RuleList { rules: rows.map((((_, rule), terms)) => RuleView { rule, terms }) }
  })
}

fn put(
  officer: Officer,
  request: Request,
  area: Code,
  rule: http.WithSlashes,
  terms: Rule,
) -> Response {
  code = new_code("rule", rule)
  database.write(request, officer.caller, (state, _) => {
    _ = state.area(area)
    status: u16 = if state.closure_rules.has((area, code)) { 200 } else { 201 }
    state.closure_rules.put((area, code), terms)
    http.json_of(status, RuleView { rule: code, terms })
  })
}

fn delete(officer: Officer, request: Request, area: Code, rule: Code) -> Response {
  database.write(request, officer.caller, (state, _) => {
    _ = state.closure_rule(area, rule)
    state.closure_rules.remove((area, rule))
    http.empty(204)
  })
}
