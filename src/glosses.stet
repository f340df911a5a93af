// The route by which editors correct a misspelt gloss.
import error
import json { Json }
import server/http { Request, Response }
import server/verbs { Verbs }
import ./observations { ObservationKey }
import ./recording
import ./review { find_variant }
import ./roles { Editor }
import ./room
import ./signs { Sign }
import ./state { State }
import ./terms { Term }

pub fn add_routes(edit router: http.Router<Text>) {
  router.write("PUT /variants/:id/gloss", put_gloss)
}

data Correction is Json { gloss: Text }

fn put_gloss(by: Editor, request: Request, id: Str, body: Correction) -> Response {
  gloss = terms.read("gloss", body.gloss)
  room.write(request, by.caller, (state, tx) => {
    roles.permit(tx, :editor)
    correct(edit state, id, gloss)
    http.empty(204)
  })
}

// Gives the gloss to all of a variant's observations.
fn correct(edit state: State, id: Str, gloss: Term) {
  claim if fails { identical(state, old state) }
  claim if succeeds and observations.keeps_glosses_apart((old state).observations) {
    every key: ObservationKey {
      if state.observations.row(key) is some(row) and row.standing.variant == id {
        row.sign.gloss == gloss
      }
    }
  }

  // The harm to rule out is that an example is lost, approved, moved or otherwise rewritten.
  claim every key: ObservationKey {
    if (old state).observations.row(key) is some(was) and was.standing.variant == id {
      state.observations.row(key) is some(now) and now.is_respelling_of(was)
    } else {
      state.observations.row(key) == (old state).observations.row(key)
    }
  }

  rows = find_variant(state, id)
  if rows[0].1.sign.gloss == gloss { return }

  // That sign would be in two variants, or else they'd be merged without an editor's approval.
  if rows.any(row => is_observed(state, Sign { gloss, form: row.1.sign.form })) {
    fail error.conflict("That gloss already has one of this variant's forms.", code: "sign_exists")
  }

  recording.check_gloss_room(state, gloss, added: rows.size)
  keys = rows.map(row => row.0)

  // No observation of the variant is missed.
  prove every key: ObservationKey {
    keys.has(key) == (state.observations.row(key)?.standing.variant == id)
  }

  state.set_gloss(gloss, keys)
}

fn is_observed(state: State, sign: Sign) -> Bool {
  observations.variant_of(state.observations, sign) is not none
}
