// The routes that create, show and replan a traverse.
import error
import json { Json }
import server/http { Created, Reply, Request, Response, SignedIn }
import server/verbs { Verbs }
import ./plan { Name, Plan, Snow }
import ./paging { Wanted }
import ./state { database, Listed }

pub fn add_routes(edit router: http.Router<Text>) {
  router.write("POST /traverses", create)
  router.read("GET /traverses", list)
  router.read("GET /traverses/:id", show)
  router.write("PUT /traverses/:id/plan", replan)
}

data NewTraverse is Json { name: Name, plan: Plan }

fn check_plan(plan: Plan) {
  if plan.flaw() is some(flaw) { fail error.bad_request(code: "{flaw}") }
}

fn create(caller: SignedIn<Text>, request: Request, new: NewTraverse) -> Response {
  check_plan(new.plan)
  database.write(request, caller, (state, tx) => {
    id = state.create(edit tx, new.name, new.plan)
    Created(Listed { id, name: new.name }).respond()
  })
}

data Traverses { traverses: List<Listed>, next: Text? }
Traverses is Json { writes_null = true }

fn list(caller: SignedIn<Text>, request: Request, wanted: Wanted) -> Traverses {
  database.read(request, state => {
    page = state.traverses_for(caller, wanted.from, wanted.limit)
    Traverses { traverses: page.items, next: page.next }
  })
}

data TraverseView is Json {
  id: Text,
  name: Text,
  plan: Plan,
  snow_reports: Map<Text, Snow>,
  unhitched_sleds: List<Text>,
}

fn show(caller: SignedIn<Text>, request: Request, id: Str) -> TraverseView {
  database.read(request, state => {
    stored = state.traverse_for(caller, id)
    traverse = stored.traverse
    TraverseView {
      id,
      name: stored.name,
      plan: traverse.plan,
      snow_reports: traverse.snow,
      unhitched_sleds: traverse.unhitched.keys(),
    }
  })
}

fn replan(caller: SignedIn<Text>, request: Request, id: Str, plan: Plan) -> Response {
  check_plan(plan)
  database.write(request, caller, (state, tx) => {
    state.replan(tx, id, plan)
    http.empty(204)
  })
}
