// The routes by which editors release editions, and anyone reads them.
import error
import json { Json }
import server/http { Anyone, Created, Reply, Request, Response }
import server/verbs { Verbs }
import ./dictionary
import ./entries { MinSigners }
import ./paging { Page, Wanted }
import ./roles { Editor }
import ./state { database, Edition, State, Title }
import ./terms

pub fn add_routes(edit router: http.Router<Text>) {
  router.write("POST /editions", release)
  router.read("GET /editions", list)
  router.read("GET /editions/:number/entries", look_up)
}

data NewEdition is Json { title: Title, min_signers: MinSigners = 3 }
data Released is Json { number: Int, title: Text, min_signers: Int, released_at: Moment }

fn show(number: Int, edition: Edition) -> Released {
  Edition { title, min_signers, released_at } = edition
  Released { number, title, min_signers, released_at }
}

// Nothing is copied. Each observation remembers how it stood when each edition came out.
fn release(by: Editor, request: Request, body: NewEdition) -> Response {
  database.write(request, by.caller, (state, tx) => {
    roles.permit(tx, :editor)
    number = state.editions.size() + 1
    edition = Edition { title: body.title, min_signers: body.min_signers, released_at: tx.now }
    state.editions.insert(number, edition)
    Created(show(number, edition)).respond()
  })
}

fn list(_: Anyone, request: Request, wanted: Wanted) -> Page<Released> {
  database.read(request, state => {
    paging.of(state.editions.all().reversed().page(wanted.from, wanted.limit, show))
  })
}

data Lookup is http.Query { gloss: Text }

fn look_up(_: Anyone, request: Request, number: Int, query: Lookup) -> Response {
  gloss = terms.read("gloss", query.gloss)
  uncached(database.read(request, state => {
    error.found(dictionary.entry(state, find_edition(state, number), gloss))
  }))
}

fn find_edition(state: State, number: Int) -> dictionary.View {
  dictionary.open(state, number) else fail error.not_found("There's no such edition.")
}

// A cached copy would outlast a withdrawal.
fn uncached<T: Json>(body: T) -> Response {
  http.json_of(200, body).header("cache-control", "no-store")
}
