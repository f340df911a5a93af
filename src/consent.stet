// The routes by which contributors see and control what's held about them, and by which an editor
// acts for one who can't log in.
import error
import json { Json }
import server/http { Later, Request, Response, SignedIn }
import server/verbs { Verbs }
import ./erasure
import ./paging { Page, Wanted }
import ./roles { Editor }
import ./signers { ProfileBody }
import ./signs { Form }
import ./state { State }
import ./storage

pub fn add_routes(edit router: http.Router<Text>) {
  router.read("GET /me", show)
  router.write("PUT /me/consent", give)
  router.write("DELETE /me/consent", withdraw)
  router.read("GET /me/observations", list_observations)
  router.write("DELETE /me/observations/:id", withdraw_observation)
  router.read("GET /signers/:signer/observations", list_for_signer)
  router.write("DELETE /signers/:signer/consent", withdraw_for_signer)
  router.background(erasure.erase_withdrawn)
}

data Me { id: Text, consented_at: Moment?, profile: ProfileBody? }
Me is Json { writes_null = true }

fn show(caller: SignedIn<Text>, request: Request) -> Me {
  storage.read(request, state => Me {
    id: caller.id,
    consented_at: state.consents.get(caller.id),
    profile: state.profiles.get(caller.id).map(signers.show_profile),
  })
}

fn give(caller: SignedIn<Text>, request: Request) -> Response {
  storage.write(request, caller, (state, tx) => {
    if not state.consents.has(tx.user_id) { state.consents.insert(tx.user_id, tx.now) }
    http.empty(204)
  })
}

fn withdraw(caller: SignedIn<Text>, request: Request) -> Response {
  storage.remove(request, caller, :own_data, (state, tx) => state.withdraw(tx.user_id))
}

// A withdrawal can't be undone, and ids look alike, so the editor names the signer too.
data Named is Json { name: Text }

fn withdraw_for_signer(by: Editor, request: Request, signer: Str, body: Named) -> Response {
  claim before State.withdraw(_, withdrawn, _) { withdrawn == signer }

  storage.remove(request, by.caller, :by_editor, (state, tx) => {
    roles.permit(tx, :editor)
    signers.check_consent(state, signer)
    if tx.members.get(signer)?.name != body.name {
      fail error.conflict("That isn't this signer's name.", code: "wrong_signer")
    }

    state.withdraw(signer)
  })
}

data OwnObservation is Json { id: Text, gloss: Text, form: Form, note: Text, recorded_at: Moment }

fn list_observations(
  caller: SignedIn<Text>,
  request: Request,
  query: Later<Wanted>,
) -> Page<OwnObservation> {
  wanted = paging.read_query(request, query)
  storage.read(request, state => observations_of(state, caller.id, wanted))
}

fn list_for_signer(
  _: Editor,
  request: Request,
  signer: Str,
  query: Later<Wanted>,
) -> Page<OwnObservation> {
  wanted = paging.read_query(request, query)
  storage.read(request, state => {
    signers.check_consent(state, signer)
    observations_of(state, signer, wanted)
  })
}

fn observations_of(state: State, signer: Str, wanted: Wanted) -> Page<OwnObservation> {
  own = state.observations.all().under(signer)
  paging.of(own.page(wanted.from, wanted.limit, ((_, id), observation) => OwnObservation {
    id,
    gloss: observation.sign.gloss,
    form: observation.sign.form,
    note: observation.note,
    recorded_at: observation.recorded_at,
  }))
}

fn withdraw_observation(caller: SignedIn<Text>, request: Request, id: Str) -> Response {
  storage.remove(request, caller, :own_data, (state, tx) => {
    if not state.has_example(tx.user_id, id) { fail error.not_found() }
    state.observations.remove((tx.user_id, id))
  })
}
