// The routes that say what the convoy can spare.
import time
import server/http { Request, SignedIn }
import server/verbs { Verbs }
import ./allowance { Allowance, allowance }
import ./events { Use }
import ./quote { Quote, quote }
import ./state { database }

pub fn add_routes(edit router: http.Router<Text>) {
  router.read("GET /traverses/:id/allowance", show)
  router.read("POST /traverses/:id/quote", ask)
}

fn show(caller: SignedIn<Text>, request: Request, id: Str) -> Allowance {
  today = time.date(Clock.now())
  database.read(request, state => allowance(state.traverse_for(caller, id).traverse, today))
}

fn ask(caller: SignedIn<Text>, request: Request, id: Str, use: Use) -> Quote {
  today = time.date(Clock.now())
  database.read(request, state => quote(state.traverse_for(caller, id).traverse, use, today))
}
