// The routes that log events, and show the log and the books.
import json { Json }
import server/http { Created, Reply, Request, Response, SignedIn }
import server/verbs { Verbs }
import ./books { Line }
import ./events { Event }
import ./paging { Wanted }
import ./plan { Liters }
import ./state { database, Entry }

pub fn add_routes(edit router: http.Router<Text>) {
  router.write("POST /traverses/:id/events", log)
  router.read("GET /traverses/:id/events", list)
  router.read("GET /traverses/:id/books", show_books)
}

fn log(caller: SignedIn<Text>, request: Request, id: Str, event: Event) -> Response {
  database.write(
    request,
    caller,
    (state, tx) => Created(state.record(edit tx, id, event)).respond(),
  )
}

data Entries { events: List<Entry>, next: Text? }
Entries is Json { writes_null = true }

fn list(caller: SignedIn<Text>, request: Request, id: Str, wanted: Wanted) -> Entries {
  database.read(request, state => {
    page = state.log_for(caller, id, wanted.from, wanted.limit)
    Entries { events: page.items, next: page.next }
  })
}

data BooksView is Json { liters: Line, depots: Map<Text, Liters> }

fn show_books(caller: SignedIn<Text>, request: Request, id: Str) -> BooksView {
  database.read(request, state => {
    stored = state.traverse_for(caller, id)
    books = stored.traverse.books
    BooksView { liters: books.totals(), depots: books.depots }
  })
}
