// The routes that create a traverse.
import json { Json }
import server/http { Created, Reply, Request, Response, SignedIn }
import server/verbs { Verbs }
import ./state { database, Name }

pub fn add_routes(edit router: http.Router<Text>) { router.write("POST /traverses", create) }

data NewTraverse is Json { name: Name }
data Listed is Json { id: Text, name: Text }

fn create(caller: SignedIn<Text>, request: Request, new: NewTraverse) -> Response {
  database.write(request, caller, (state, tx) => {
    id = state.create(edit tx, new.name)
    Created(Listed { id, name: new.name }).respond()
  })
}
