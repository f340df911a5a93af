// The route by which editors correct a misspelt gloss.
import error
import json { Json }
import server/http { Request, Response }
import server/verbs { Verbs }
import ./observations { ObservationKey }
import ./recording
import ./review { find_variant }
import ./roles { Editor }
import ./signs { Sign }
import ./state { State }
import ./storage
import ./terms { Term }

pub fn add_routes(edit router: http.Router<Text>) {
  router.write("PUT /variants/:id/gloss", put_gloss)
}

// Naming a variant in `join` is the editor's approval to merge the corrected one into it.
data Correction is Json { gloss: Text, join: Text? }

// The other variants of the new gloss that have one of the corrected variant's forms.
type SignExists { variants: List<Text> }

// An `error.Error` can't have ids in its message, so this sends the same shape.
fn SignExists.respond(self) -> Response {
  message = "These variants of that gloss already have one of its forms: {@variants.join(", ")}."
  http.json(409, json.object().put("error", "sign_exists").put("message", message).finish())
}

fn put_gloss(by: Editor, request: Request, id: Str, body: Correction) -> Response {
  claim before correct(_, corrected, _, joined) { corrected == id and joined == body.join }

  gloss = terms.read("gloss", body.gloss)
  if body.join == id { fail error.bad_request("A variant can't join itself.") }

  storage.write(request, by.caller, (state, tx) => {
    roles.permit(tx, :editor)
    correct(edit state, id, gloss, body.join) catch SignExists(clash) { return clash.respond() }
    http.empty(204)
  })
}

// Gives the gloss to all of a variant's observations, and moves them to `join` if there is one.
fn correct(edit state: State, id: Str, gloss: Term, join: Text? = none) {
  claim if fails { identical(state, old state) }
  claim if succeeds and observations.keeps_glosses_apart((old state).observations) {
    every key: ObservationKey {
      if (old state).observations.row(key)?.standing.variant == id {
        state.observations.row(key)?.sign.gloss == gloss
      }
    }
  }

  claim if observations.keeps_signs_together((old state).observations) {
    observations.keeps_signs_together(state.observations)
  }

  // The harm to rule out is that an example is lost, approved or otherwise rewritten, or is moved
  // anywhere but to the variant that was named.
  claim every key: ObservationKey {
    if succeeds and (old state).observations.row(key) is some(was) and was.standing.variant == id {
      state.observations.row(key) is some(now)
        and if join is some(joined) {
          now.is_same_example_as(was) and now.standing.variant == joined
        } else {
          now.is_respelling_of(was)
        }
    } else {
      state.observations.row(key) == (old state).observations.row(key)
    }
  }

  rows = find_variant(state, id)
  if join is some(joined) and find_variant(state, joined)[0].1.sign.gloss != gloss {
    fail error.conflict("The variant to join has another gloss.", code: "different_gloss")
  }

  keys = rows.map(row => row.0)

  // No observation of the variant is missed.
  prove every key: ObservationKey {
    keys.has(key) == (state.observations.row(key)?.standing.variant == id)
  }

  if rows[0].1.sign.gloss != gloss {
    // That sign would be in two variants, or else they'd be merged without an editor's approval.
    holders = rows.filter_map(row => {
      observations.variant_of(state.observations, Sign { gloss, form: row.1.sign.form })
    })

    others = holders.filter(holder => join != holder)
    if not others.is_empty() { fail SignExists { variants: Set.of(others).keys().sorted() } }
    recording.check_gloss_quota(state, gloss, added: rows.size)
    state.set_gloss(gloss, keys)
  }

  if join is some(joined) { state.move_to(joined, keys) }
}
