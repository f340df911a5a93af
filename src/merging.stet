// The routes that suggest which variants to merge, and by which editors merge and split them.
import error
import json { Json }
import server/http { Created, Later, Reply, Request, Response }
import server/verbs { Verbs }
import ./observations { ObservationKey, Observations }
import ./paging
import ./recording
import ./review { find_variant }
import ./roles { Editor, Researcher }
import ./signs { Feature, Form, TypedForm }
import ./storage

pub fn add_routes(edit router: http.Router<Text>) {
  router.read("GET /variants/:id/similar", suggest)
  router.write("POST /variants/:id/merge", merge)
  router.write("POST /variants/:id/split", split)
}

data NoFilters is http.Query {}
data Suggestion is Json { variant: Text, form: Form, differs_in: Feature }
data Suggestions is Json { items: List<Suggestion> }

// Lists the forms of the gloss's other variants that are one feature away from a form of this one.
fn suggest(_: Researcher, request: Request, id: Str, query: Later<NoFilters>) -> Suggestions {
  _ = paging.read_query(request, query)
  storage.read(request, state => {
    rows = find_variant(state, id)
    own_forms = Set.of(rows.map(row => row.1.sign.form))
    var seen = copy own_forms, items = List<Suggestion>()
    for other in state.observations.all_with_key(it => it.gloss, rows[0].1.sign.gloss).values() {
      form = other.sign.form
      if not seen.add(form) { continue }
      differs_in =
        own_forms.filter_map(own => signs.sole_difference(own, form)).first() else continue
      items.push(Suggestion { variant: other.standing.variant, form, differs_in })
    }

    Suggestions { items: items.sorted_by(item => item.form) }
  })
}

data Merge is Json { absorb: Text }

// Each observation keeps its review, so a merge approves nothing for publication.
fn merge(by: Editor, request: Request, id: Str, body: Merge) -> Response {
  if body.absorb == id { fail error.bad_request("A variant can't absorb itself.") }

  storage.write(request, by.caller, (state, tx) => {
    roles.permit(tx, :editor)
    (kept, absorbed) = (find_variant(state, id), find_variant(state, body.absorb))
    if kept[0].1.sign.gloss != absorbed[0].1.sign.gloss {
      fail error.conflict("Those variants have different glosses.", code: "different_gloss")
    }

    state.move_to(id, absorbed.map(row => row.0))
    http.empty(204)
  })
}

data Split is Json { form: TypedForm }
data NewVariant is Json { id: Text }

// Undoes a merge, by moving all the observations of one form to a new variant.
fn split(by: Editor, request: Request, id: Str, body: Split) -> Response {
  form = body.form.read()
  storage.write(request, by.caller, (state, tx) => {
    roles.permit(tx, :editor)
    rows = find_variant(state, id)
    moved = rows.filter(row => row.1.sign.form == form)
    if moved.is_empty() or moved.size == rows.size {
      fail error.conflict("The variant has to have that form and another.", code: "cannot_split")
    }

    variant = recording.new_variant(state)
    keys = moved.map(row => row.0)
    spec before = state.observations
    state.move_to(variant, keys)
    proof splitting_keeps_clusters(before, state.observations, keys, id, form, variant)
    Created(NewVariant { id: variant }).respond()
  })
}

// All of one sign's observations move, and to a variant that has no others.
proof fn splitting_keeps_clusters(
  before: Observations,
  after: Observations,
  moved: [ObservationKey],
  id: Str,
  form: Form,
  variant: Str,
) {
  require every key: ObservationKey {
    if before.row(key) is some(row) {
      row.standing.variant != variant
        and moved.has(key) == (row.standing.variant == id and row.sign.form == form)
    }
  }

  require every key: ObservationKey {
    if after.row(key) is some(now) {
      before.row(key) is some(was)
        and now.sign == was.sign
        and now.standing.variant == if moved.has(key) { variant } else { was.standing.variant }
    }
  }

  claim if observations.keeps_signs_together(before) { observations.keeps_signs_together(after) }
  claim if observations.keeps_glosses_apart(before) { observations.keeps_glosses_apart(after) }
}
