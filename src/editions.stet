// The routes by which editors release editions, and anyone reads them.
import error
import format
import json { Json }
import server/http { Anyone, Created, Later, Reply, Request, Response }
import server/verbs { Verbs }
import ./dictionary
import ./entries { MinSigners }
import ./inventory
import ./minimal_pairs
import ./paging { Page, Wanted }
import ./roles { Editor }
import ./search
import ./signs { Feature, Pattern, TypedForm }
import ./state { Edition, State, Title }
import ./storage
import ./terms

pub fn add_routes(edit router: http.Router<Text>) {
  router.write("POST /editions", release)
  router.read("GET /editions", list)
  router.read("GET /editions/:number/entries", find_entries)
  router.read("GET /editions/:number/pairs", find_pairs)
  router.read("GET /editions/:number/minimal-pairs", list_minimal_pairs)
  router.read("GET /editions/:number/inventory", list_inventory)
}

data NewEdition is Json { title: Title, min_signers: MinSigners = 3 }
data Released is Json { number: Int, title: Text, min_signers: Int, released_at: Moment }

fn show(number: Int, edition: Edition) -> Released {
  Edition { title, min_signers, released_at } = edition
  Released { number, title, min_signers, released_at }
}

// Nothing is copied. Each observation remembers how it stood when each edition came out.
fn release(by: Editor, request: Request, body: NewEdition) -> Response {
  storage.write(request, by.caller, (state, tx) => {
    roles.permit(tx, :editor)
    number = state.editions.size() + 1
    edition = Edition { title: body.title, min_signers: body.min_signers, released_at: tx.now }
    state.editions.insert(number, edition)
    Created(show(number, edition)).respond()
  })
}

fn list(_: Anyone, request: Request, query: Later<Wanted>) -> Page<Released> {
  wanted = paging.read_query(request, query)
  storage.read(request, state => {
    paging.of(state.editions.all().reversed().page(wanted.from, wanted.limit, show))
  })
}

data Filters is http.Query {
  gloss: Text?,
  handshape: Text?,
  location: Text?,
  movement: Text?,
  community: Text?,
  age_group: Text?,
  wanted: format.Flat<Wanted>,
}

fn Filters.query(self) -> search.Query {
  search.Query {
    gloss: terms.read_optional("gloss", @gloss),
    pattern: Pattern {
      handshape: terms.read_optional("handshape", @handshape) else "",
      location: terms.read_optional("location", @location) else "",
      movement: terms.read_optional("movement", @movement) else "",
    },
    community: terms.read_optional("community", @community),
    age_group: terms.read_optional("age_group", @age_group),
  }
}

fn find_entries(_: Anyone, request: Request, number: Int, sent: Later<Filters>) -> Response {
  // The reply is just what the search found, in the edition that the path names.
  claim before search.find_entries(view, _, _) { view.number == number }
  claim if succeeds {
    any search.find_entries(_, _, _) returned page { identical(result, uncached(page)) }
  }

  filters = paging.read_query(request, sent)
  query = filters.query()
  uncached(storage.read(request, state => {
    search.find_entries(find_edition(state, number), query, filters.wanted.value)
  }))
}

data PairsWith is http.Query {
  handshape: Text,
  location: Text,
  movement: Text,
  differs_in: Feature?,
  wanted: format.Flat<Wanted>,
}

fn find_pairs(_: Anyone, request: Request, number: Int, query: Later<PairsWith>) -> Response {
  claim before search.find_partners(view, _, _, _) { view.number == number }
  claim if succeeds {
    any search.find_partners(_, _, _, _) returned page { identical(result, uncached(page)) }
  }

  PairsWith { handshape, location, movement, differs_in, wanted } =
    paging.read_query(request, query)
  form = TypedForm { handshape, location, movement }.read()
  features = Feature.all.filter(feature => differs_in is none or differs_in == feature)
  uncached(storage.read(request, state => {
    search.find_partners(find_edition(state, number), form, features, wanted.value)
  }))
}

data Contrast is http.Query { filters: format.Flat<Filters>, differs_in: Feature? }

fn list_minimal_pairs(
  _: Anyone,
  request: Request,
  number: Int,
  query: Later<Contrast>,
) -> Response {
  claim before dictionary.View.confirmed_signs(view) { view.number == number }
  claim before minimal_pairs.find(confirmed, _, _, _) {
    any dictionary.View.confirmed_signs(_) returned all { identical(confirmed, all[..]) }
  }

  claim if succeeds {
    any minimal_pairs.find(_, _, _, _) returned page { identical(result, uncached(page)) }
  }

  contrast = paging.read_query(request, query)
  filters = contrast.filters.value
  filter = minimal_pairs.Filter { query: filters.query(), differs_in: contrast.differs_in }
  Wanted { from, limit } = filters.wanted.value
  after = paging.read_cursor<minimal_pairs.Place>(from)
  uncached(storage.read(request, state => {
    minimal_pairs.find(find_edition(state, number).confirmed_signs(), filter, after, limit)
  }))
}

data OfKind is http.Query { kind: inventory.Kind?, wanted: format.Flat<Wanted> }

fn list_inventory(_: Anyone, request: Request, number: Int, sent: Later<OfKind>) -> Response {
  claim before dictionary.View.confirmed_signs(view) { view.number == number }
  claim before inventory.find(confirmed, _, _, _) {
    any dictionary.View.confirmed_signs(_) returned all { identical(confirmed, all[..]) }
  }

  claim if succeeds {
    any inventory.find(_, _, _, _) returned page { identical(result, uncached(page)) }
  }

  query = paging.read_query(request, sent)
  Wanted { from, limit } = query.wanted.value
  after = paging.read_cursor<inventory.Place>(from)
  uncached(storage.read(request, state => {
    inventory.find(find_edition(state, number).confirmed_signs(), query.kind, after, limit)
  }))
}

fn find_edition(state: State, number: Int) -> dictionary.View {
  dictionary.open(state, number) else fail error.not_found("There's no such edition.")
}

// A cached copy would outlast a withdrawal.
fn uncached<T: Json>(body: T) -> Response {
  http.json_of(200, body).header("cache-control", "no-store")
}
