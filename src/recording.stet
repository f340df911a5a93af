// The routes by which researchers record observations, each of which is clustered as it arrives.
import codec
import error
import json { Json }
import server/http { Created, Reply, Request, Response }
import server/verbs { Verbs }
import ./observations { Note, Observation, ObservationKey }
import ./roles { Editor, Researcher }
import ./signers
import ./signs { Sign, TypedForm }
import ./state { State }
import ./storage
import ./terms

pub fn add_routes(edit router: http.Router<Text>) {
  router.write("POST /signers/:signer/observations", record)
  router.write("DELETE /signers/:signer/observations/:id", remove)
}

// This bounds how long other requests wait while a signer's examples are erased.
const max_per_signer = 10_000

// This keeps a decision on a variant, a merge or a correction small enough to be one change.
const max_per_gloss = 2_000

data NewObservation is Json { gloss: Text, form: TypedForm, note: Note = "" }

// This has only ids, since a write's response is stored for retries and would outlast a withdrawal.
data Recorded is Json { id: Text, variant: Text }

fn record(by: Researcher, request: Request, signer: Str, body: NewObservation) -> Response {
  sign = Sign { gloss: terms.read("gloss", body.gloss), form: body.form.read() }
  storage.write(request, by.caller, :recording, (state, tx) => {
    roles.permit(tx, :researcher)
    signers.check_consent(state, signer)
    if not state.profiles.has(signer) {
      fail error.conflict("Note the signer's community and age group first.", code: "no_profile")
    }

    check_quotas(state, signer, sign.gloss)
    id = new_id()
    variant = observations.variant_of(state.observations, sign) else new_variant(state)
    state.observations.insert((signer, id), Observation(sign, body.note, tx.now, variant))
    Created(Recorded { id, variant }).respond()
  })
}

// This takes an example out of released editions too, as when it was put down to the wrong signer.
fn remove(by: Editor, request: Request, signer: Str, id: Str) -> Response {
  storage.remove(request, by.caller, :by_editor, (state, tx) => {
    roles.permit(tx, :editor)
    if not state.has_example(signer, id) { fail error.not_found() }
    state.observations.remove((signer, id))
  })
}

fn check_quotas(state: State, signer: Str, gloss: Str) {
  if state.observations.count_under(signer) >= max_per_signer {
    fail error.conflict("A signer may have {max_per_signer} observations.", code: "signer_full")
  }

  check_gloss_quota(state, gloss, added: 1)
}

pub fn check_gloss_quota(state: State, gloss: Str, added: Size) {
  if state.observations.count_by(it => it.gloss, gloss) + added > max_per_gloss {
    fail error.conflict("A gloss may have {max_per_gloss} observations.", code: "gloss_full")
  }
}

// These ids are published. The store's own show when they were made, which would tell a reader
// which examples came from one sitting, and so from one signer.
fn new_id() -> Text { codec.hex(Random.bytes(16)) }

pub fn new_variant(state: State) -> Text {
  claim every key: ObservationKey { state.observations.row(key)?.standing.variant != result }

  id = new_id()
  if state.observations.count_by(it => it.variant, id) != 0 { panic("random ids don't repeat") }
  id
}
