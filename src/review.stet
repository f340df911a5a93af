// The routes by which staff see the proposed variants, and editors decide on them.
import error
import format
import json { Json }
import server/http { Later, Request, Response }
import server/verbs { Verbs }
import ./observations { Observation, ObservationKey, Review, Standing }
import ./paging { Page, Wanted }
import ./roles { Editor, Researcher }
import ./signs { Form }
import ./state { State }
import ./storage
import ./terms

pub fn add_routes(edit router: http.Router<Text>) {
  router.read("GET /variants", list)
  router.read("GET /variants/:id", show)

  // There's room to list every observation that a variant may have.
  router.with(http.Options { max_body: 256 << 10 }, group => {
    group.write("POST /variants/:id/review", decide)
  })
}

// A variant lasts only as long as one of its observations does, so this is never empty.
pub fn find_variant(state: State, id: Str) -> List<(ObservationKey, Observation)> {
  claim if succeeds {
    result.size > 0 and every (key, row) in result {
      state.observations.row(key) == row and row.standing.variant == id
    }
  }

  claim if succeeds { result.all_distinct(row => row.0) }
  claim if succeeds {
    every key: ObservationKey {
      if state.observations.row(key) is some(row) and row.standing.variant == id {
        result.any(found => found.0 == key)
      }
    }
  }

  rows = state.observations.all_with_key(it => it.variant, id).to_list()
  if rows.is_empty() { fail error.not_found("There's no such variant.") }
  rows
}

data Queue is http.Query { review: Review = :pending, gloss: Text?, wanted: format.Flat<Wanted> }

// `observations` counts those with the review that was asked for.
data Queued is Json { id: Text, gloss: Text, observations: Int }

fn list(_: Researcher, request: Request, query: Later<Queue>) -> Page<Queued> {
  queue = paging.read_query(request, query)
  gloss = terms.read_optional("gloss", queue.gloss)
  Wanted { from, limit } = queue.wanted.value
  storage.read(request, state => {
    all = state.observations.all_by(it => it.review)
    rows = if gloss is some(word) {
      all.under((queue.review.name, word))
    } else {
      all.under(queue.review.name)
    }

    paging.of(rows.page(from, limit, (key, observation) => {
      // Each variant is listed at the first of its rows.
      place = observation.place_in_queue()
      if state.observations.all_with_key(it => it.review, place).limit(1).keys() != [key] {
        return none
      }

      Queued {
        id: observation.standing.variant,
        gloss: observation.sign.gloss,
        observations: state.observations.count_by(it => it.review, place),
      }
    }))
  })
}

data Detail is Json { id: Text, gloss: Text, signers: Int, observations: List<ObservationDetail> }

data ObservationDetail is Json {
  id: Text,
  signer: Text,
  community: Text,
  age_group: Text,
  form: Form,
  note: Text,
  review: Review,
}

fn show(_: Researcher, request: Request, id: Str) -> Detail {
  storage.read(request, state => {
    rows = find_variant(state, id)
    details = rows.map(((key, observation)) => detail(state, key, observation))
    signers = Set.of(details.map(each => each.signer)).size
    Detail { id, gloss: rows[0].1.sign.gloss, signers, observations: details }
  })
}

fn detail(state: State, key: ObservationKey, observation: Observation) -> ObservationDetail {
  (signer, id) = key
  profile = state.profile_of(signer)
  ObservationDetail {
    id,
    signer,
    community: profile.community,
    age_group: profile.age_group,
    form: observation.sign.form,
    note: observation.note,
    review: observation.standing.review,
  }
}

// The editor names the observations, so that one which arrives meanwhile isn't approved unseen.
data Decision is Json { review: Review, observations: List<Text> }

fn decide(by: Editor, request: Request, id: Str, decision: Decision) -> Response {
  named = Set.of(decision.observations)
  if named.is_empty() {
    fail error.bad_request("Name the observations that you reviewed.")
  }

  storage.write(request, by.caller, (state, tx) => {
    roles.permit(tx, :editor)
    keys = find_variant(state, id).map(row => row.0).filter(key => named.has(key.1))
    if keys.size != named.size {
      fail error.conflict("One of those observations isn't in this variant now.", code: "changed")
    }

    for key in keys {
      state.set_standing(key, Standing { variant: id, review: decision.review })
    }

    http.empty(204)
  })
}
