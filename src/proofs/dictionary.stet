// The lemmas that take an entry's claims from its list of evidence to the stored tables.
part of dictionary

proof fn variant_is_true(view: View, gloss: Str, evidence: [Evidence], variant: Variant) {
  require view.is_all_evidence(gloss, evidence)
  require entries.is_backed(variant, evidence, view.min_signers)
  require entries.has_its_forms(variant, evidence, view.min_signers)
  claim view.is_true_variant(gloss, variant)

  listed_forms_are_true(view, gloss, evidence, variant)
  own = evidence.filter(each => each.variant == variant.id)
  variant_counts_agree(view, gloss, evidence, variant.id)
  prove every example: Example {
    variant.examples.has(example) == any signer: Text {
      view.published((signer, example.id), gloss) == Published { variant: variant.id, example }
    }
  }
}

proof fn listed_forms_are_true(view: View, gloss: Str, evidence: [Evidence], variant: Variant) {
  require view.is_all_evidence(gloss, evidence)
  require entries.has_its_forms(variant, evidence, view.min_signers)
  claim view.has_true_forms(gloss, variant)

  prove every confirmed in variant.forms { view.is_true_form(gloss, confirmed) } by {
    form_is_true(view, gloss, evidence, confirmed)
  }

  prove every example in variant.examples {
    entries.signers_of_form(evidence, example.form) == view.form_signers(gloss, example.form).size
  } by {
    form_counts_agree(view, gloss, evidence, example.form)
  }
}

proof fn form_is_true(view: View, gloss: Str, evidence: [Evidence], confirmed: ConfirmedForm) {
  require view.is_all_evidence(gloss, evidence)
  require entries.is_confirmed(confirmed, evidence, view.min_signers)
  claim view.is_true_form(gloss, confirmed)

  form_counts_agree(view, gloss, evidence, confirmed.form)
}

// Counting the different signers in the evidence is the same as counting rows of the profiles
// table.
proof fn variant_counts_agree(view: View, gloss: Str, evidence: [Evidence], id: Text) {
  require view.is_all_evidence(gloss, evidence)
  claim entries.signers_in(evidence.filter(each => each.variant == id))
    == view.variant_signers(gloss, id).size
  claim every label: Text {
    entries.signers_in(
      evidence.filter(each => each.variant == id).filter(each => each.community == label)
    ) == view.variant_signers(gloss, id).count(row => row.1.community == label)
  }

  claim every label: Text {
    entries.signers_in(
      evidence.filter(each => each.variant == id).filter(each => each.age_group == label)
    ) == view.variant_signers(gloss, id).count(row => row.1.age_group == label)
  }

  own = evidence.filter(each => each.variant == id)
  roll = view.state.profiles.entries()
  people = view.variant_signers(gloss, id)

  // These are just the people who signed this variant's evidence, and each is listed once.
  prove every signer: Text {
    view.has_signed_variant(signer, gloss, id) == own.any(each => each.signer == signer)
  }

  prove roll.all_distinct(row => row.0)
  counts_match(own, people)
}

// The same, for one form.
proof fn form_counts_agree(view: View, gloss: Str, evidence: [Evidence], form: Form) {
  require view.is_all_evidence(gloss, evidence)
  claim entries.signers_of_form(evidence, form) == view.form_signers(gloss, form).size
  claim every label: Text {
    entries.signers_in(
      evidence.filter(each => each.example.form == form).filter(each => each.community == label)
    ) == view.form_signers(gloss, form).count(row => row.1.community == label)
  }

  claim every label: Text {
    entries.signers_in(
      evidence.filter(each => each.example.form == form).filter(each => each.age_group == label)
    ) == view.form_signers(gloss, form).count(row => row.1.age_group == label)
  }

  own = evidence.filter(each => each.example.form == form)
  prove every signer: Text {
    view.has_signed_form(signer, gloss, form) == own.any(each => each.signer == signer)
  }

  prove view.state.profiles.entries().all_distinct(row => row.0)
  counts_match(own, view.form_signers(gloss, form))
}

// `people` has the profile of each signer of `own` once, and no other.
proof fn counts_match(own: [Evidence], people: [(Text, Profile)]) {
  require people.all_distinct(row => row.0)
  require every each in own { people.any(row => row.0 == each.signer) }
  require every row in people { own.any(each => each.signer == row.0) }
  require every row in people {
    every each in own {
      if each.signer == row.0 {
        each.community == row.1.community and each.age_group == row.1.age_group
      }
    }
  }

  claim entries.signers_in(own) == people.size
  claim every label: Text {
    entries.signers_in(own.filter(each => each.community == label))
      == people.count(row => row.1.community == label)
  }

  claim every label: Text {
    entries.signers_in(own.filter(each => each.age_group == label))
      == people.count(row => row.1.age_group == label)
  }

  prove entries.signers_in(own) == people.size by { counts_profiles(own, people, _ => true) }
  prove every label: Text {
    entries.signers_in(own.filter(each => each.community == label))
      == people.count(row => row.1.community == label)
  } by {
    counts_profiles(
      own.filter(each => each.community == label),
      people,
      row => row.1.community == label,
    )
  }

  prove every label: Text {
    entries.signers_in(own.filter(each => each.age_group == label))
      == people.count(row => row.1.age_group == label)
  } by {
    counts_profiles(
      own.filter(each => each.age_group == label),
      people,
      row => row.1.age_group == label,
    )
  }
}

proof fn counts_profiles(
  evidence: [Evidence],
  people: [(Text, Profile)],
  counts: fn((Text, Profile)) -> Bool,
) {
  require people.all_distinct(row => row.0)
  require every each in evidence { people.any(row => row.0 == each.signer) }
  require every row in people { counts(row) == evidence.any(each => each.signer == row.0) }
  claim entries.signers_in(evidence) == people.count(counts)

  entries.counts_people(evidence, people.map(row => row.0))
}

proof fn find_three(view: View, has_signed: fn(Text) -> Bool, fits: fn(Profile) -> Bool) {
  spec signers = view.state.profiles.entries().filter(row => has_signed(row.0))

  require view.state.holds_only_consented()

  claim if signers.count(row => fits(row.1)) >= 3 { view.three_consent(has_signed, fits) }

  prove view.state.profiles.entries().all_distinct(row => row.0)
  prove signers.all_distinct(row => row.0)

  people = signers.filter(row => fits(row.1))
  prove every row in people { view.backs(row.0, has_signed, fits) }
  prove people.all_distinct(row => row.0)
  if people.size >= 3 {
    (a, b, c) = (people[0].0, people[1].0, people[2].0)
    prove a != b and a != c and b != c
    prove view.backs(a, has_signed, fits)
      and view.backs(b, has_signed, fits)
      and view.backs(c, has_signed, fits)
  }
}
