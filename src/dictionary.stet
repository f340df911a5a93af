// What readers see of an edition. It's worked out at each request from the observations that are
// held at that moment, so there's no copy for a withdrawal to miss.
import ./entries { Entry, Evidence, Example, MinSigners, Variant }
import ./signs { Pattern }
import ./state { Profile, State }

// An edition that has been released. Its state is private, so code that's given only a View can't
// reach a signer, a profile or an unpublished observation.
pub type View { state: read State, pub readonly number: Int, min_signers: MinSigners }
  claim @state.editions.row(@number) is some(edition) and edition.min_signers == @min_signers

pub fn open(state: State, number: Int) -> View? {
  claim (result is not none) == state.editions.has(number)
  claim if result is some(view) { view.number == number and identical(view.state, state) }

  View { state, number, min_signers: (try state.editions.get(number)).min_signers }
}

// Returns none if the edition has no example of this gloss.
pub fn View.entry(self, gloss: Str) -> Entry? {
  evidence = @evidence_for(gloss)
  if evidence.is_empty() { none } else { entries.entry(gloss, evidence, @min_signers) }
}

// Returns the first gloss after `after` that the edition shows with a form that matches.
pub fn View.next_gloss(self, pattern: Pattern, after: Str) -> Text? {
  for row in @state.observations.all_by(it => it.search).under(pattern).after((pattern, after)) {
    observation = row.value()
    if observation.standing_in(@number).review is :approved { return observation.sign.gloss }
  }

  none
}

fn View.evidence_for(self, gloss: Str) -> List<Evidence> {
  claim every each in result { @is_held_and_approved(gloss, each) }

  var evidence = List<Evidence>()
  for ((signer, id), observation) in @state.observations
      .all_with_key(it => it.gloss, gloss)
      .to_list() {
    invariant every each in evidence { @is_held_and_approved(gloss, each) }

    standing = observation.standing_in(@number)
    if standing.review is not :approved { continue }
    profile = @state.profile_of(signer)
    evidence.push(Evidence {
      example: Example { id, form: observation.sign.form, note: observation.note },
      variant: standing.variant,
      signer,
      community: profile.community,
      age_group: profile.age_group,
    })
  }

  // The table's order would put each signer's examples side by side.
  evidence.sort_by(each => each.example.id[..])
  evidence
}

spec fn View.is_held_and_approved(self, gloss: Str, each: Evidence) -> Bool {
  observation = @state.observations.row((each.signer, each.example.id)) else return false
  profile = @state.profiles.row(each.signer) else return false
  observation.standing_in(@number).review is :approved
    and observation.standing_in(@number).variant == each.variant
    and observation.sign.gloss == gloss
    and observation.sign.form == each.example.form
    and observation.note == each.example.note
    and profile.community == each.community
    and profile.age_group == each.age_group
}
