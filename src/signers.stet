// The routes by which researchers note who each consenting signer is.
import error
import json { Json }
import server/http { Later, Request, Response }
import server/verbs { Verbs }
import ./paging { Page, Wanted }
import ./roles { Researcher }
import ./state { database, Profile, State }
import ./storage
import ./terms

pub fn add_routes(edit router: http.Router<Text>) {
  router.read("GET /signers", list)
  router.write("PUT /signers/:signer", put_profile)
}

pub data ProfileBody is Json { code: Text, community: Text, age_group: Text }

pub fn show_profile(profile: Profile) -> ProfileBody {
  ProfileBody { code: profile.code, community: profile.community, age_group: profile.age_group }
}

// Staff get the same answer for an unknown id as for an account that doesn't consent.
pub fn check_consent(state: State, signer: Str) {
  if not state.consents.has(signer) or state.withdrawals.has(signer) {
    fail error.not_found("No such signer has consented.")
  }
}

data Signer { id: Text, name: Text?, profile: ProfileBody? }
Signer is Json { writes_null = true }

// Someone who hasn't consented isn't listed.
fn list(_: Researcher, request: Request, query: Later<Wanted>) -> Page<Signer> {
  wanted = paging.read_query(request, query)
  accounts = database.members()
  storage.read(request, state => {
    paging.of(state.consents.all().page(wanted.from, wanted.limit, (id, _) => Signer {
      id,
      name: accounts.get(id)?.name,
      profile: state.profiles.get(id).map(show_profile),
    }))
  })
}

fn put_profile(by: Researcher, request: Request, signer: Str, body: ProfileBody) -> Response {
  profile = Profile {
    code: terms.read("code", body.code),
    community: terms.read("community", body.community),
    age_group: terms.read("age_group", body.age_group),
  }

  storage.write(request, by.caller, (state, tx) => {
    roles.permit(tx, :researcher)
    check_consent(state, signer)

    // A correction changes the labels of editions that are already out.
    if state.profiles.get(signer) is some(noted) and noted != profile { roles.permit(tx, :editor) }
    if state.profiles.has_conflict(signer, profile) {
      fail error.conflict("Another account has that participant code.", code: "code_taken")
    }

    state.profiles.put(signer, profile)
    http.empty(204)
  })
}
