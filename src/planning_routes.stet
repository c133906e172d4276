// The routes that create and show a traverse.
import error
import json { Json }
import server/http { Created, Reply, Request, Response, SignedIn }
import server/verbs { Verbs }
import ./plan { Name, Plan }
import ./paging { Wanted }
import ./state { database, Listed }

pub fn add_routes(edit router: http.Router<Text>) {
  router.write("POST /traverses", create)
  router.read("GET /traverses", list)
  router.read("GET /traverses/:id", show)
}

data NewTraverse is Json { name: Name, plan: Plan }
data TraverseView is Json { id: Text, name: Text, plan: Plan }

fn create(caller: SignedIn<Text>, request: Request, new: NewTraverse) -> Response {
  if new.plan.flaw() is some(flaw) { fail error.bad_request(code: "{flaw}") }
  database.write(request, caller, (state, tx) => {
    id = state.create(edit tx, new.name, new.plan)
    Created(TraverseView { id, name: new.name, plan: new.plan }).respond()
  })
}

data Traverses { traverses: List<Listed>, next: Text? }
Traverses is Json { writes_null = true }

fn list(caller: SignedIn<Text>, request: Request, wanted: Wanted) -> Traverses {
  database.read(request, state => {
    page = state.traverses_for(caller, wanted.from, wanted.limit)
    Traverses { traverses: page.items, next: page.next }
  })
}

fn show(caller: SignedIn<Text>, request: Request, id: Str) -> TraverseView {
  database.read(request, state => {
    stored = state.traverse_for(caller, id)
    TraverseView { id, name: stored.name, plan: stored.traverse.plan }
  })
}
