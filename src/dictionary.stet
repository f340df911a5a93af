// What readers see of an edition. It's worked out at each request from the observations that are
// held at that moment, so there's no copy for a withdrawal to miss.
part privacy, proofs/dictionary, specs/dictionary

import ./entries { ConfirmedForm, Entry, Evidence, Example, MinSigners, Variant }
import ./observations { ObservationKey }
import ./signs { Form, Pattern, Sign }
import ./terms { Term }
import ./state { Profile, State }

// An edition that has been released. Its state is private, so code that's given only a View can't
// reach a signer, a profile or an unpublished observation.
pub type View { state: read State, pub readonly number: Int, min_signers: MinSigners }
  claim @state.editions.row(@number) is some(edition) and edition.min_signers == @min_signers
  claim not @state.is_erasing()  // So every example that's held is one that hasn't been withdrawn.

pub fn open(state: State, number: Int) -> View? {
  require not state.is_erasing()
  claim (result is not none) == state.editions.has(number)
  claim if result is some(view) { view.number == number and identical(view.state, state) }

  View { state, number, min_signers: (try state.editions.get(number)).min_signers }
}

// Returns none if the edition has no example of this gloss.
pub fn View.entry(self, gloss: Str) -> Entry? {
  claim if result is some(entry) { entry.gloss == gloss and @is_true_entry(entry) }
  claim every key: ObservationKey {
    if @published(key, gloss) is some(shown) {
      result is some(entry) and entry.lists(shown.variant)
    }
  }

  evidence = @evidence_for(gloss)
  if evidence.is_empty() { return none }
  entry = entries.entry(gloss, evidence, @min_signers)

  // The evidence mirrors the tables, so a variant that it backs is true to them.
  prove every variant in entry.established { @is_true_variant(gloss, variant) } by {
    variant_is_true(self, gloss, evidence, variant)
  }

  // The same goes for the isolated ones.
  prove every variant in entry.isolated { @is_true_variant(gloss, variant) } by {
    variant_is_true(self, gloss, evidence, variant)
  }

  entry
}

// All that's published of a sign that enough different people have signed.
pub data ConfirmedSign {
  sign: Sign,
  variant: Text,
  signers: Int,
  communities: List<Text>,
  age_groups: List<Text>,
}

// Returns the edition's confirmed signs, in the order of their glosses and forms.
pub fn View.confirmed_signs(self) -> List<ConfirmedSign> {
  claim every each in result { @is_true_sign(each) }
  claim is_in_sign_order(result)
  claim every sign: Sign {
    if @confirms(sign.gloss, sign.form) { result.any(each => each.sign == sign) }
  }

  glosses = @glosses()
  var confirmed = List<ConfirmedSign>()
  for at, gloss in glosses {
    invariant every sign: Sign {
      if glosses[..at].has(sign.gloss) and @confirms(sign.gloss, sign.form) {
        confirmed.any(each => each.sign == sign)
      }
    }

    prove every each in confirmed { each.sign.gloss < gloss }
    confirmed.append(@confirmed_signs_of(gloss))
  }

  confirmed
}

// Returns the glosses of all the observations, as this edition spells them and in order, even those
// that it lacks.
fn View.glosses(self) -> List<Term> {
  claim result.strictly_sorted((a, b) => a < b)
  claim every key: ObservationKey {
    if @state.observations.row(key) is some(row) { result.has(row.gloss_in(@number)) }
  }

  var glosses = Set<Term>()
  for row in @state.observations.all() {
    invariant every key: ObservationKey {
      if @state.observations.row(key) is some(held) {
        _rest.rows_left().has(key) or glosses.has(held.gloss_in(@number))
      }
    }

    glosses.add(row.value().gloss_in(@number))
  }

  glosses.into_list().sorted()
}

fn View.confirmed_signs_of(self, gloss: Term) -> List<ConfirmedSign> {
  claim every each in result { each.sign.gloss == gloss and @is_true_sign(each) }
  claim is_in_sign_order(result)
  claim every form: Form {
    if @confirms(gloss, form) { result.any(each => each.sign.form == form) }
  }

  evidence = @evidence_for(gloss)
  forms = entries.confirmed_forms(evidence, @min_signers)
  prove every confirmed in forms { @is_true_form(gloss, confirmed) } by {
    form_is_true(self, gloss, evidence, confirmed)
  }

  prove every form: Form {
    if @confirms(gloss, form) { forms.any(each => each.form == form) }
  } by {
    form_counts_agree(self, gloss, evidence, form)
  }

  forms.map(confirmed => {
    first =
      evidence.first_where(each => each.example.form == confirmed.form) else panic("it has signers")
    ConfirmedForm { form, signers, communities, age_groups } = confirmed
    ConfirmedSign {
      sign: Sign { gloss, form },
      variant: first.variant,
      signers,
      communities,
      age_groups,
    }
  })
}

// Where a search finds its glosses. An edition shows an example either by the gloss that it has
// today, or by one that has since been corrected, and each has its own index. Only the first is by
// pattern, so one pass through the second serves all of a search's patterns.
pub type GlossSource = current(Pattern) | past(List<Pattern>)

// Between them, these have each gloss that an edition shows with a form that matches a pattern.
pub fn gloss_sources(patterns: [Pattern]) -> List<GlossSource> {
  patterns.map(pattern => GlossSource.current(pattern)) + [GlossSource.past(patterns)]
}

// Returns the source's first gloss after `after` that the edition shows with a form that matches.
pub fn View.next_gloss(self, source: GlossSource, after: Str) -> Text? {
  match source {
    :current(pattern) => @next_current_gloss(pattern, after)
    :past(patterns) => @next_past_gloss(patterns, after)
  }
}

fn View.next_current_gloss(self, pattern: Pattern, after: Str) -> Text? {
  for row in @state.observations.all_by(it => it.search).under(pattern).after((pattern, after)) {
    if row.read(it => it.is_shown_in(@number, it.sign.gloss)) { return row.value().sign.gloss }
  }

  none
}

fn View.next_past_gloss(self, patterns: [Pattern], after: Str) -> Text? {
  for row in @state.observations.all_by(it => it.past_gloss).after(after) {
    gloss = row.walk_key()
    is_found = row.read(it => {
      it.is_shown_in(@number, gloss) and patterns.any(pattern => pattern.matches(it.sign.form))
    })

    if is_found { return gloss }
  }

  none
}

fn View.evidence_for(self, gloss: Str) -> List<Evidence> {
  claim @is_all_evidence(gloss, result) and is_in_id_order(result)

  rows = @state.observations.all_with_key(it => it.gloss, gloss).to_list()
    + @state.observations.all_with_key(it => it.past_gloss, gloss).to_list()
  prove rows.all_distinct(row => row.0)
  var evidence = List<Evidence>()
  for at, ((signer, id), observation) in rows {
    invariant every each in evidence { @is_held_and_approved(gloss, each) }
    invariant every (key, _) in rows[..at] {
      @published(key, gloss) is none
        or evidence.any(each => each.signer == key.0 and each.example.id == key.1)
    }

    invariant evidence.all_distinct(each => (each.signer, each.example.id))
    invariant every each in evidence {
      rows[..at].any(row => row.0.0 == each.signer and row.0.1 == each.example.id)
    }

    if not observation.is_shown_in(@number, gloss) { continue }
    profile = @state.profile_of(signer)
    evidence.push(Evidence {
      example: Example { id, form: observation.sign.form, note: observation.note },
      variant: observation.standing_in(@number).variant,
      signer,
      community: profile.community,
      age_group: profile.age_group,
    })
  }

  // The table's order would put each signer's examples side by side.
  spec unsorted = evidence
  evidence.sort_by(each => each.example.id[..])
  proof permutation_distinct(unsorted, evidence, each => (each.signer, each.example.id))
  evidence
}
