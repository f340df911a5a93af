// What readers see of an edition. It's worked out at each request from the observations that are
// held at that moment, so there's no copy for a withdrawal to miss.
part privacy, proofs/dictionary

import ./entries { ConfirmedForm, Entry, Evidence, Example, MinSigners, Variant }
import ./observations { ObservationKey }
import ./signs { Form, Pattern, Sign }
import ./terms { Term }
import ./state { Profile, State }

// An edition that has been released. Its state is private, so code that's given only a View can't
// reach a signer, a profile or an unpublished observation.
pub type View { state: read State, pub readonly number: Int, min_signers: MinSigners }
  claim @state.editions.row(@number) is some(edition) and edition.min_signers == @min_signers
  claim not @state.is_erasing()  // So every example that's held is one that hasn't been withdrawn.

pub fn open(state: State, number: Int) -> View? {
  require not state.is_erasing()
  claim (result is not none) == state.editions.has(number)
  claim if result is some(view) { view.number == number and identical(view.state, state) }

  View { state, number, min_signers: (try state.editions.get(number)).min_signers }
}

// Returns none if the edition has no example of this gloss.
pub fn View.entry(self, gloss: Str) -> Entry? {
  claim if result is some(entry) { entry.gloss == gloss and @is_true_entry(entry) }
  claim every key: ObservationKey {
    if @published(key, gloss) is some(shown) {
      result is some(entry) and entry.lists(shown.variant)
    }
  }

  evidence = @evidence_for(gloss)
  if evidence.is_empty() { return none }
  entry = entries.entry(gloss, evidence, @min_signers)

  // The evidence mirrors the tables, so a variant that it backs is true to them.
  prove every variant in entry.established { @is_true_variant(gloss, variant) } by {
    variant_is_true(self, gloss, evidence, variant)
  }

  // The same goes for the isolated ones.
  prove every variant in entry.isolated { @is_true_variant(gloss, variant) } by {
    variant_is_true(self, gloss, evidence, variant)
  }

  entry
}

// All that's published of a sign that enough different people have signed.
pub data ConfirmedSign {
  sign: Sign,
  variant: Text,
  signers: Int,
  communities: List<Text>,
  age_groups: List<Text>,
}

// Returns the edition's confirmed signs, in the order of their glosses and forms.
pub fn View.confirmed_signs(self) -> List<ConfirmedSign> {
  claim every each in result { @is_true_sign(each) }
  claim is_in_sign_order(result)
  claim every sign: Sign {
    if @confirms(sign.gloss, sign.form) { result.any(each => each.sign == sign) }
  }

  glosses = @glosses()
  var confirmed = List<ConfirmedSign>()
  for at, gloss in glosses {
    invariant every sign: Sign {
      if glosses[..at].has(sign.gloss) and @confirms(sign.gloss, sign.form) {
        confirmed.any(each => each.sign == sign)
      }
    }

    prove every each in confirmed { each.sign.gloss < gloss }
    confirmed.append(@confirmed_signs_of(gloss))
  }

  confirmed
}

// Returns the glosses of all the observations, as this edition spells them and in order, even those
// that it lacks.
fn View.glosses(self) -> List<Term> {
  claim result.strictly_sorted((a, b) => a < b)
  claim every key: ObservationKey {
    if @state.observations.row(key) is some(row) { result.has(row.gloss_in(@number)) }
  }

  var glosses = Set<Term>()
  for row in @state.observations.all() {
    invariant every key: ObservationKey {
      if @state.observations.row(key) is some(held) {
        _rest.rows_left().has(key) or glosses.has(held.gloss_in(@number))
      }
    }

    glosses.add(row.value().gloss_in(@number))
  }

  glosses.into_list().sorted()
}

fn View.confirmed_signs_of(self, gloss: Term) -> List<ConfirmedSign> {
  claim every each in result { each.sign.gloss == gloss and @is_true_sign(each) }
  claim is_in_sign_order(result)
  claim every form: Form {
    if @confirms(gloss, form) { result.any(each => each.sign.form == form) }
  }

  evidence = @evidence_for(gloss)
  forms = entries.confirmed_forms(evidence, @min_signers)
  prove every confirmed in forms { @is_true_form(gloss, confirmed) } by {
    form_is_true(self, gloss, evidence, confirmed)
  }

  prove every form: Form {
    if @confirms(gloss, form) { forms.any(each => each.form == form) }
  } by {
    form_counts_agree(self, gloss, evidence, form)
  }

  forms.map(confirmed => {
    first =
      evidence.first_where(each => each.example.form == confirmed.form) else panic("it has signers")
    ConfirmedForm { form, signers, communities, age_groups } = confirmed
    ConfirmedSign {
      sign: Sign { gloss, form },
      variant: first.variant,
      signers,
      communities,
      age_groups,
    }
  })
}

// Returns the first gloss after `after` that the edition shows with a form that matches, in an
// example that still has that gloss.
pub fn View.next_gloss(self, pattern: Pattern, after: Str) -> Text? {
  for row in @state.observations.all_by(it => it.search).under(pattern).after((pattern, after)) {
    if row.read(it => it.is_shown_in(@number, it.sign.gloss)) { return row.value().sign.gloss }
  }

  none
}

// The same for any of the patterns, in an example whose gloss has since been corrected.
pub fn View.next_past_gloss(self, patterns: [Pattern], after: Str) -> Text? {
  for row in @state.observations.all_by(it => it.past_gloss).after(after) {
    gloss = row.walk_key()
    is_found = row.read(it => {
      it.is_shown_in(@number, gloss) and patterns.any(pattern => pattern.matches(it.sign.form))
    })

    if is_found { return gloss }
  }

  none
}

fn View.evidence_for(self, gloss: Str) -> List<Evidence> {
  claim @is_all_evidence(gloss, result) and is_in_id_order(result)

  rows = @state.observations.all_with_key(it => it.gloss, gloss).to_list()
    + @state.observations.all_with_key(it => it.past_gloss, gloss).to_list()
  prove rows.all_distinct(row => row.0)
  var evidence = List<Evidence>()
  for at, ((signer, id), observation) in rows {
    invariant every each in evidence { @is_held_and_approved(gloss, each) }
    invariant every (key, _) in rows[..at] {
      @published(key, gloss) is none
        or evidence.any(each => each.signer == key.0 and each.example.id == key.1)
    }

    invariant evidence.all_distinct(each => (each.signer, each.example.id))
    invariant every each in evidence {
      rows[..at].any(row => row.0.0 == each.signer and row.0.1 == each.example.id)
    }

    if not observation.is_shown_in(@number, gloss) { continue }
    profile = @state.profile_of(signer)
    evidence.push(Evidence {
      example: Example { id, form: observation.sign.form, note: observation.note },
      variant: observation.standing_in(@number).variant,
      signer,
      community: profile.community,
      age_group: profile.age_group,
    })
  }

  // The table's order would put each signer's examples side by side.
  spec unsorted = evidence
  evidence.sort_by(each => each.example.id[..])
  proof permutation_distinct(unsorted, evidence, each => (each.signer, each.example.id))
  evidence
}

// ## What the claims mean

pub data Published { variant: Text, example: Example }

// How the edition has to show this observation. It's none unless the observation is still held, and
// had this gloss and was approved when this edition came out.
pub spec fn View.published(self, key: ObservationKey, gloss: Str) -> Published? {
  observation = @state.observations.row(key) else return none
  standing = observation.standing_in(@number)
  if standing.review is not :approved or observation.gloss_in(@number) != gloss { return none }
  Published {
    variant: standing.variant,
    example: Example { id: key.1, form: observation.sign.form, note: observation.note },
  }
}

spec fn View.has_signed_variant(self, signer: Text, gloss: Str, variant: Str) -> Bool {
  any id: Text {
    @published((signer, id), gloss) is some(shown) and shown.variant == variant
  }
}

// The profiles of the people who have a published example of this variant, one for each person.
pub spec fn View.variant_signers(self, gloss: Str, variant: Str) -> [(Text, Profile)] {
  @state.profiles.entries().filter(row => @has_signed_variant(row.0, gloss, variant))
}

pub spec fn View.is_enough(self, signers: Int) -> Bool {
  @state.editions.row(@number) is some(edition) and signers >= edition.min_signers
}

spec fn View.variant_has_community(self, gloss: Str, variant: Str, label: Text) -> Bool {
  @is_enough(@variant_signers(gloss, variant).count(row => row.1.community == label))
}

spec fn View.variant_has_age_group(self, gloss: Str, variant: Str, label: Text) -> Bool {
  @is_enough(@variant_signers(gloss, variant).count(row => row.1.age_group == label))
}

// The profiles of the people who have a published example of this very form, one for each person.
pub spec fn View.form_signers(self, gloss: Str, form: Form) -> [(Text, Profile)] {
  @state.profiles.entries().filter(row => @has_signed_form(row.0, gloss, form))
}

spec fn View.has_signed_form(self, signer: Text, gloss: Str, form: Form) -> Bool {
  any id: Text {
    @published((signer, id), gloss) is some(shown) and shown.example.form == form
  }
}

pub spec fn View.confirms(self, gloss: Str, form: Form) -> Bool {
  @is_enough(@form_signers(gloss, form).size)
}

spec fn View.form_has_community(self, gloss: Str, form: Form, label: Text) -> Bool {
  @is_enough(@form_signers(gloss, form).count(row => row.1.community == label))
}

spec fn View.form_has_age_group(self, gloss: Str, form: Form, label: Text) -> Bool {
  @is_enough(@form_signers(gloss, form).count(row => row.1.age_group == label))
}

// Enough people signed this very form, and it says just what they support.
pub spec fn View.is_true_form(self, gloss: Str, confirmed: ConfirmedForm) -> Bool {
  opaque
  @confirms(gloss, confirmed.form)
    and confirmed.signers == @form_signers(gloss, confirmed.form).size
    and entries.is_ascending(confirmed.communities)
    and entries.is_ascending(confirmed.age_groups)
    and (every label: Text {
      confirmed.communities.has(label) == @form_has_community(gloss, confirmed.form, label)
    })
    and every label: Text {
      confirmed.age_groups.has(label) == @form_has_age_group(gloss, confirmed.form, label)
    }
}

// The same, and its variant is one in which the edition shows that sign.
pub spec fn View.is_true_sign(self, each: ConfirmedSign) -> Bool {
  opaque
  @is_true_form(each.sign.gloss, each.as_form()) and any key: ObservationKey {
    @published(key, each.sign.gloss) is some(shown)
      and shown.variant == each.variant
      and shown.example.form == each.sign.form
  }
}

pub spec fn ConfirmedSign.as_form(self) -> ConfirmedForm {
  ConfirmedForm {
    form: @sign.form,
    signers: @signers,
    communities: @communities,
    age_groups: @age_groups,
  }
}

pub spec fn is_in_sign_order(confirmed: [ConfirmedSign]) -> Bool {
  confirmed.strictly_sorted((a, b) => a.sign < b.sign)
}

// The variant lists each confirmed sign that it has an example of, and no other.
spec fn View.has_true_forms(self, gloss: Str, variant: Variant) -> Bool {
  opaque
  entries.has_headline_order(variant.forms)
    and (every confirmed in variant.forms {
      @is_true_form(gloss, confirmed)
        and variant.examples.any(example => example.form == confirmed.form)
    })
    and every example in variant.examples {
      if @confirms(gloss, example.form) {
        variant.forms.any(confirmed => confirmed.form == example.form)
      }
    }
}

// The variant has all of its published examples and no others, and says just what their signers
// support.
pub spec fn View.is_true_variant(self, gloss: Str, variant: Variant) -> Bool {
  opaque
  variant.examples.size > 0
    and (every example: Example {
      variant.examples.has(example) == any signer: Text {
        @published((signer, example.id), gloss) == Published { variant: variant.id, example }
      }
    })
    and variant.signers == @variant_signers(gloss, variant.id).size
    and @has_true_forms(gloss, variant)
    and (every label: Text {
      variant.communities.has(label) == @variant_has_community(gloss, variant.id, label)
    })
    and every label: Text {
      variant.age_groups.has(label) == @variant_has_age_group(gloss, variant.id, label)
    }
}

pub spec fn View.is_true_entry(self, entry: Entry) -> Bool {
  (every variant in entry.established {
    @is_true_variant(entry.gloss, variant) and @is_enough(variant.signers)
  })
    and every variant in entry.isolated {
      @is_true_variant(entry.gloss, variant) and not @is_enough(variant.signers)
    }
}

spec fn View.is_held_and_approved(self, gloss: Str, each: Evidence) -> Bool {
  profile = @state.profiles.row(each.signer) else return false
  @published((each.signer, each.example.id), gloss)
      == Published { variant: each.variant, example: each.example }
    and profile.community == each.community
    and profile.age_group == each.age_group
}

spec fn View.is_all_evidence(self, gloss: Str, evidence: [Evidence]) -> Bool {
  (every each in evidence { @is_held_and_approved(gloss, each) }) and every key: ObservationKey {
    @published(key, gloss) is none
      or evidence.any(each => each.signer == key.0 and each.example.id == key.1)
  }
}

spec fn is_in_id_order(evidence: [Evidence]) -> Bool {
  evidence.all_distinct(each => (each.signer, each.example.id))
    and evidence.sorted((a, b) => a.example.id < b.example.id)
}

// The harm to rule out is a label, or the word "established", that rests on fewer than three people
// who consent today, whatever threshold an edition has.
pub proof fn variant_rests_on_three(view: View, entry: Entry, variant: Variant) {
  require view.state.holds_only_consented(), view.is_true_entry(entry)
  require entry.established.has(variant) or entry.isolated.has(variant)
  claim if entry.established.has(variant) {
    view.three_signed_variant(entry.gloss, variant.id, _ => true)
  }

  claim every label in variant.communities {
    view.three_signed_variant(entry.gloss, variant.id, profile => profile.community == label)
  }

  claim every label in variant.age_groups {
    view.three_signed_variant(entry.gloss, variant.id, profile => profile.age_group == label)
  }

  prove view.is_true_variant(entry.gloss, variant)

  find_three(view, signer => view.has_signed_variant(signer, entry.gloss, variant.id), _ => true)
  prove every label in variant.communities {
    view.three_signed_variant(entry.gloss, variant.id, profile => profile.community == label)
  } by {
    find_three(
      view,
      signer => view.has_signed_variant(signer, entry.gloss, variant.id),
      profile => profile.community == label,
    )
  }

  prove every label in variant.age_groups {
    view.three_signed_variant(entry.gloss, variant.id, profile => profile.age_group == label)
  } by {
    find_three(
      view,
      signer => view.has_signed_variant(signer, entry.gloss, variant.id),
      profile => profile.age_group == label,
    )
  }
}

// The harm to rule out is a confirmed sign, or a label on one, that rests on fewer than three
// people who consent today and signed that very form, as when a merge pools two forms.
pub proof fn form_rests_on_three(view: View, gloss: Str, confirmed: ConfirmedForm) {
  require view.state.holds_only_consented(), view.is_true_form(gloss, confirmed)
  claim view.three_signed_form(gloss, confirmed.form, _ => true)
  claim every label in confirmed.communities {
    view.three_signed_form(gloss, confirmed.form, profile => profile.community == label)
  }

  claim every label in confirmed.age_groups {
    view.three_signed_form(gloss, confirmed.form, profile => profile.age_group == label)
  }

  find_three(view, signer => view.has_signed_form(signer, gloss, confirmed.form), _ => true)
  prove every label in confirmed.communities {
    view.three_signed_form(gloss, confirmed.form, profile => profile.community == label)
  } by {
    find_three(
      view,
      signer => view.has_signed_form(signer, gloss, confirmed.form),
      profile => profile.community == label,
    )
  }

  prove every label in confirmed.age_groups {
    view.three_signed_form(gloss, confirmed.form, profile => profile.age_group == label)
  } by {
    find_three(
      view,
      signer => view.has_signed_form(signer, gloss, confirmed.form),
      profile => profile.age_group == label,
    )
  }
}

spec fn View.three_signed_variant(
  self,
  gloss: Str,
  variant: Str,
  fits: fn(Profile) -> Bool,
) -> Bool {
  @three_consent(signer => @has_signed_variant(signer, gloss, variant), fits)
}

spec fn View.three_signed_form(self, gloss: Str, form: Form, fits: fn(Profile) -> Bool) -> Bool {
  @three_consent(signer => @has_signed_form(signer, gloss, form), fits)
}

// Three different people who consent today have signed it, and have a profile that fits.
spec fn View.three_consent(self, has_signed: fn(Text) -> Bool, fits: fn(Profile) -> Bool) -> Bool {
  any a: Text {
    @backs(a, has_signed, fits) and any b: Text {
      @backs(b, has_signed, fits)
        and any c: Text { @backs(c, has_signed, fits) and a != b and a != c and b != c }
    }
  }
}

spec fn View.backs(
  self,
  signer: Text,
  has_signed: fn(Text) -> Bool,
  fits: fn(Profile) -> Bool,
) -> Bool {
  @state.consents.row(signer) is not none
    and @state.profiles.row(signer) is some(profile)
    and fits(profile)
    and has_signed(signer)
}
