// The routes with which planners choose a traverse's crew.
import json { Json }
import server/http { Request, Response, SignedIn }
import server/verbs { Verbs }
import ./state { database, Roles }

pub fn add_routes(edit router: http.Router<Text>) {
  router.read("GET /traverses/:id/crew", list)
  router.write("PUT /traverses/:id/crew/:name", appoint)
  router.write("DELETE /traverses/:id/crew/:name", dismiss)
}

data Member { name: Text, roles: Roles }
data Crew is Json { crew: List<Member> }

fn list(caller: SignedIn<Text>, request: Request, id: Str) -> Crew {
  database.read(request, state => {
    Crew {
      crew: state.crew_for(caller, id).map(seat => Member { name: seat.name, roles: seat.roles }),
    }
  })
}

data Appointment is Json { roles: Roles }

fn appoint(
  caller: SignedIn<Text>,
  request: Request,
  id: Str,
  name: Str,
  new: Appointment,
) -> Response {
  database.write(request, caller, (state, tx) => {
    state.set_roles(edit tx, id, name, new.roles)
    http.empty(204)
  })
}

fn dismiss(caller: SignedIn<Text>, request: Request, id: Str, name: Str) -> Response {
  database.write(request, caller, (state, tx) => {
    state.set_roles(edit tx, id, name, none)
    http.empty(204)
  })
}
