// What the claims about an edition mean, in terms of the stored tables. A variant and a form have
// the same rules, and differ in whose examples count.
part of dictionary

pub data Published { variant: Text, example: Example }

// How the edition has to show this observation. It's none unless the observation is still held, and
// had this gloss and was approved when this edition came out.
pub spec fn View.published(self, key: ObservationKey, gloss: Str) -> Published? {
  observation = @state.observations.row(key) else return none
  standing = observation.standing_in(@number)
  if standing.review is not :approved or observation.gloss_in(@number) != gloss { return none }
  Published {
    variant: standing.variant,
    example: Example { id: key.1, form: observation.sign.form, note: observation.note },
  }
}

pub spec fn View.is_enough(self, signers: Int) -> Bool {
  @state.editions.row(@number) is some(edition) and signers >= edition.min_signers
}

// ## A variant, and its entry

spec fn View.has_signed_variant(self, signer: Text, gloss: Str, variant: Str) -> Bool {
  any id: Text {
    @published((signer, id), gloss) is some(shown) and shown.variant == variant
  }
}

// The profiles of the people who have a published example of this variant, one for each person.
pub spec fn View.variant_signers(self, gloss: Str, variant: Str) -> [(Text, Profile)] {
  @state.profiles.entries().filter(row => @has_signed_variant(row.0, gloss, variant))
}

spec fn View.variant_has_community(self, gloss: Str, variant: Str, label: Text) -> Bool {
  @is_enough(@variant_signers(gloss, variant).count(row => row.1.community == label))
}

spec fn View.variant_has_age_group(self, gloss: Str, variant: Str, label: Text) -> Bool {
  @is_enough(@variant_signers(gloss, variant).count(row => row.1.age_group == label))
}

// The variant has all of its published examples and no others, and says just what their signers
// support.
pub spec fn View.is_true_variant(self, gloss: Str, variant: Variant) -> Bool {
  opaque
  variant.examples.size > 0
    and (every example: Example {
      variant.examples.has(example) == any signer: Text {
        @published((signer, example.id), gloss) == Published { variant: variant.id, example }
      }
    })
    and variant.signers == @variant_signers(gloss, variant.id).size
    and @has_true_forms(gloss, variant)
    and (every label: Text {
      variant.communities.has(label) == @variant_has_community(gloss, variant.id, label)
    })
    and every label: Text {
      variant.age_groups.has(label) == @variant_has_age_group(gloss, variant.id, label)
    }
}

// The variant lists each confirmed sign that it has an example of, and no other.
spec fn View.has_true_forms(self, gloss: Str, variant: Variant) -> Bool {
  opaque
  entries.has_headline_order(variant.forms)
    and (every confirmed in variant.forms {
      @is_true_form(gloss, confirmed)
        and variant.examples.any(example => example.form == confirmed.form)
    })
    and every example in variant.examples {
      if @confirms(gloss, example.form) {
        variant.forms.any(confirmed => confirmed.form == example.form)
      }
    }
}

pub spec fn View.is_true_entry(self, entry: Entry) -> Bool {
  (every variant in entry.established {
    @is_true_variant(entry.gloss, variant) and @is_enough(variant.signers)
  })
    and every variant in entry.isolated {
      @is_true_variant(entry.gloss, variant) and not @is_enough(variant.signers)
    }
}

// ## A form, and its confirmed sign

spec fn View.has_signed_form(self, signer: Text, gloss: Str, form: Form) -> Bool {
  any id: Text {
    @published((signer, id), gloss) is some(shown) and shown.example.form == form
  }
}

// The profiles of the people who have a published example of this very form, one for each person.
pub spec fn View.form_signers(self, gloss: Str, form: Form) -> [(Text, Profile)] {
  @state.profiles.entries().filter(row => @has_signed_form(row.0, gloss, form))
}

spec fn View.form_has_community(self, gloss: Str, form: Form, label: Text) -> Bool {
  @is_enough(@form_signers(gloss, form).count(row => row.1.community == label))
}

spec fn View.form_has_age_group(self, gloss: Str, form: Form, label: Text) -> Bool {
  @is_enough(@form_signers(gloss, form).count(row => row.1.age_group == label))
}

pub spec fn View.confirms(self, gloss: Str, form: Form) -> Bool {
  @is_enough(@form_signers(gloss, form).size)
}

// Enough people signed this very form, and it says just what they support.
pub spec fn View.is_true_form(self, gloss: Str, confirmed: ConfirmedForm) -> Bool {
  opaque
  @confirms(gloss, confirmed.form)
    and confirmed.signers == @form_signers(gloss, confirmed.form).size
    and entries.is_ascending(confirmed.communities)
    and entries.is_ascending(confirmed.age_groups)
    and (every label: Text {
      confirmed.communities.has(label) == @form_has_community(gloss, confirmed.form, label)
    })
    and every label: Text {
      confirmed.age_groups.has(label) == @form_has_age_group(gloss, confirmed.form, label)
    }
}

// The same, and its variant is one in which the edition shows that sign.
pub spec fn View.is_true_sign(self, each: ConfirmedSign) -> Bool {
  opaque
  @is_true_form(each.sign.gloss, each.as_form()) and any key: ObservationKey {
    @published(key, each.sign.gloss) is some(shown)
      and shown.variant == each.variant
      and shown.example.form == each.sign.form
  }
}

pub spec fn ConfirmedSign.as_form(self) -> ConfirmedForm {
  ConfirmedForm {
    form: @sign.form,
    signers: @signers,
    communities: @communities,
    age_groups: @age_groups,
  }
}

pub spec fn is_in_sign_order(confirmed: [ConfirmedSign]) -> Bool {
  confirmed.strictly_sorted((a, b) => a.sign < b.sign)
}

// ## The evidence for a gloss

spec fn View.is_held_and_approved(self, gloss: Str, each: Evidence) -> Bool {
  profile = @state.profiles.row(each.signer) else return false
  @published((each.signer, each.example.id), gloss)
      == Published { variant: each.variant, example: each.example }
    and profile.community == each.community
    and profile.age_group == each.age_group
}

spec fn View.is_all_evidence(self, gloss: Str, evidence: [Evidence]) -> Bool {
  (every each in evidence { @is_held_and_approved(gloss, each) }) and every key: ObservationKey {
    @published(key, gloss) is none
      or evidence.any(each => each.signer == key.0 and each.example.id == key.1)
  }
}

spec fn is_in_id_order(evidence: [Evidence]) -> Bool {
  evidence.all_distinct(each => (each.signer, each.example.id))
    and evidence.sorted((a, b) => a.example.id < b.example.id)
}

// ## Three people stand behind each

spec fn View.three_signed_variant(
  self,
  gloss: Str,
  variant: Str,
  fits: fn(Profile) -> Bool,
) -> Bool {
  @three_consent(signer => @has_signed_variant(signer, gloss, variant), fits)
}

spec fn View.three_signed_form(self, gloss: Str, form: Form, fits: fn(Profile) -> Bool) -> Bool {
  @three_consent(signer => @has_signed_form(signer, gloss, form), fits)
}

// Three different people who consent today have signed it, and have a profile that fits.
spec fn View.three_consent(self, has_signed: fn(Text) -> Bool, fits: fn(Profile) -> Bool) -> Bool {
  any a: Text {
    @backs(a, has_signed, fits) and any b: Text {
      @backs(b, has_signed, fits)
        and any c: Text { @backs(c, has_signed, fits) and a != b and a != c and b != c }
    }
  }
}

spec fn View.backs(
  self,
  signer: Text,
  has_signed: fn(Text) -> Bool,
  fits: fn(Profile) -> Bool,
) -> Bool {
  @state.consents.row(signer) is not none
    and @state.profiles.row(signer) is some(profile)
    and fits(profile)
    and has_signed(signer)
}

// The harm to rule out is a label, or the word "established", that rests on fewer than three people
// who consent today, whatever threshold an edition has.
pub proof fn variant_rests_on_three(view: View, entry: Entry, variant: Variant) {
  require view.state.holds_only_consented(), view.is_true_entry(entry)
  require entry.established.has(variant) or entry.isolated.has(variant)
  claim if entry.established.has(variant) {
    view.three_signed_variant(entry.gloss, variant.id, _ => true)
  }

  claim every label in variant.communities {
    view.three_signed_variant(entry.gloss, variant.id, profile => profile.community == label)
  }

  claim every label in variant.age_groups {
    view.three_signed_variant(entry.gloss, variant.id, profile => profile.age_group == label)
  }

  prove view.is_true_variant(entry.gloss, variant)

  find_three(view, signer => view.has_signed_variant(signer, entry.gloss, variant.id), _ => true)
  prove every label in variant.communities {
    view.three_signed_variant(entry.gloss, variant.id, profile => profile.community == label)
  } by {
    find_three(
      view,
      signer => view.has_signed_variant(signer, entry.gloss, variant.id),
      profile => profile.community == label,
    )
  }

  prove every label in variant.age_groups {
    view.three_signed_variant(entry.gloss, variant.id, profile => profile.age_group == label)
  } by {
    find_three(
      view,
      signer => view.has_signed_variant(signer, entry.gloss, variant.id),
      profile => profile.age_group == label,
    )
  }
}

// The harm to rule out is a confirmed sign, or a label on one, that rests on fewer than three
// people who consent today and signed that very form, as when a merge pools two forms.
pub proof fn form_rests_on_three(view: View, gloss: Str, confirmed: ConfirmedForm) {
  require view.state.holds_only_consented(), view.is_true_form(gloss, confirmed)
  claim view.three_signed_form(gloss, confirmed.form, _ => true)
  claim every label in confirmed.communities {
    view.three_signed_form(gloss, confirmed.form, profile => profile.community == label)
  }

  claim every label in confirmed.age_groups {
    view.three_signed_form(gloss, confirmed.form, profile => profile.age_group == label)
  }

  find_three(view, signer => view.has_signed_form(signer, gloss, confirmed.form), _ => true)
  prove every label in confirmed.communities {
    view.three_signed_form(gloss, confirmed.form, profile => profile.community == label)
  } by {
    find_three(
      view,
      signer => view.has_signed_form(signer, gloss, confirmed.form),
      profile => profile.community == label,
    )
  }

  prove every label in confirmed.age_groups {
    view.three_signed_form(gloss, confirmed.form, profile => profile.age_group == label)
  } by {
    find_three(
      view,
      signer => view.has_signed_form(signer, gloss, confirmed.form),
      profile => profile.age_group == label,
    )
  }
}
