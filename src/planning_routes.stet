// The routes that create a traverse.
import error
import json { Json }
import server/http { Created, Reply, Request, Response, SignedIn }
import server/verbs { Verbs }
import ./plan { Name, Plan }
import ./state { database }

pub fn add_routes(edit router: http.Router<Text>) { router.write("POST /traverses", create) }

data NewTraverse is Json { name: Name, plan: Plan }
data Listed is Json { id: Text, name: Text }

fn create(caller: SignedIn<Text>, request: Request, new: NewTraverse) -> Response {
  if new.plan.flaw() is some(flaw) { fail error.bad_request(code: "{flaw}") }
  database.write(request, caller, (state, tx) => {
    id = state.create(edit tx, new.name, new.plan)
    Created(Listed { id, name: new.name }).respond()
  })
}
