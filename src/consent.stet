// The routes by which contributors see and control what's held about them.
import json { Json }
import server/http { Request, Response, SignedIn }
import server/verbs { Verbs }
import ./signers { ProfileBody }
import ./state { database }

pub fn add_routes(edit router: http.Router<Text>) {
  router.read("GET /me", show)
  router.write("PUT /me/consent", give)
  router.write("DELETE /me/consent", withdraw)
}

data Me { id: Text, consented_at: Moment?, profile: ProfileBody? }
Me is Json { writes_null = true }

fn show(caller: SignedIn<Text>, request: Request) -> Me {
  database.read(request, state => Me {
    id: caller.id,
    consented_at: state.consents.get(caller.id),
    profile: state.profiles.get(caller.id).map(signers.show_profile),
  })
}

fn give(caller: SignedIn<Text>, request: Request) -> Response {
  database.write(request, caller, (state, tx) => {
    if not state.consents.has(tx.user_id) { state.consents.insert(tx.user_id, tx.now) }
    http.empty(204)
  })
}

fn withdraw(caller: SignedIn<Text>, request: Request) -> Response {
  database.write(request, caller, (state, tx) => {
    tx.allow_when_full()
    state.withdraw(tx.user_id)
    http.empty(204)
  })
}
