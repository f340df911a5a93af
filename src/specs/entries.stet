// What the claims about an entry mean, in terms of its list of evidence.
part of entries

pub spec fn Entry.lists(self, id: Str) -> Bool {
  @established.any(variant => variant.id == id) or @isolated.any(variant => variant.id == id)
}

// An example adds to the count only if no earlier one is by the same signer.
pub spec fn signers_in(evidence: [Evidence]) -> Int {
  last = evidence.last() else return 0
  earlier = evidence[..evidence.size - 1]
  signers_in(earlier) + if earlier.any(each => each.signer == last.signer) { 0 } else { 1 }
}

// The variant says just what its own evidence supports.
pub spec fn is_backed(variant: Variant, evidence: [Evidence], min_signers: Int) -> Bool {
  opaque
  own = evidence.filter(each => each.variant == variant.id)
  own.size > 0
    and variant.examples == own.map(each => each.example)
    and variant.signers == signers_in(own)
    and (every label: Text {
      variant.communities.has(label)
        == (signers_in(own.filter(each => each.community == label)) >= min_signers)
    })
    and every label: Text {
      variant.age_groups.has(label)
        == (signers_in(own.filter(each => each.age_group == label)) >= min_signers)
    }
}

// Enough different people signed this very form, and it says just what they support.
pub spec fn is_confirmed(confirmed: ConfirmedForm, evidence: [Evidence], min_signers: Int) -> Bool {
  describes(confirmed, evidence.filter(each => each.example.form == confirmed.form), min_signers)
}

pub spec fn describes(confirmed: ConfirmedForm, own: [Evidence], min_signers: Int) -> Bool {
  opaque
  confirmed.signers == signers_in(own)
    and confirmed.signers >= min_signers
    and is_ascending(confirmed.communities)
    and is_ascending(confirmed.age_groups)
    and (every label: Text {
      confirmed.communities.has(label)
        == (signers_in(own.filter(each => each.community == label)) >= min_signers)
    })
    and every label: Text {
      confirmed.age_groups.has(label)
        == (signers_in(own.filter(each => each.age_group == label)) >= min_signers)
    }
}

pub spec fn signers_of_form(evidence: [Evidence], form: Form) -> Int {
  signers_in(evidence.filter(each => each.example.form == form))
}

pub spec fn are_all_confirmed(
  forms: [ConfirmedForm],
  evidence: [Evidence],
  min_signers: Int,
) -> Bool {
  (every confirmed in forms { is_confirmed(confirmed, evidence, min_signers) })
    and every form: Form {
      if signers_of_form(evidence, form) >= min_signers {
        forms.any(confirmed => confirmed.form == form)
      }
    }
}

pub spec fn has_headline_order(forms: [ConfirmedForm]) -> Bool {
  forms.strictly_sorted(
    (a, b) => a.signers > b.signers or (a.signers == b.signers and a.form < b.form)
  )
}

// The variant lists each confirmed form that it has an example of, and no other.
pub spec fn has_its_forms(variant: Variant, evidence: [Evidence], min_signers: Int) -> Bool {
  opaque
  has_headline_order(variant.forms)
    and (every confirmed in variant.forms {
      is_confirmed(confirmed, evidence, min_signers)
        and variant.examples.any(example => example.form == confirmed.form)
    })
    and every example in variant.examples {
      if signers_of_form(evidence, example.form) >= min_signers {
        variant.forms.any(confirmed => confirmed.form == example.form)
      }
    }
}

spec fn support_for(evidence: [Evidence], kind: LabelKind, label: Text) -> Int {
  signers_in(evidence.filter(each => each.label(kind) == label))
}

pub spec fn is_ascending(texts: [Text]) -> Bool { texts.strictly_sorted((a, b) => a < b) }

// The two lists have the same examples, and each variant and each confirmed form has as many
// signers and the same labels. They may differ in any other way in who signed each example, and in
// those people's profiles.
pub spec fn look_alike(one: [Evidence], other: [Evidence], min_signers: Int) -> Bool {
  one.size == other.size
    and (every i in 0..one.size {
      one[i].example == other[i].example and one[i].variant == other[i].variant
    })
    and (every id: Text {
      same_support(
        one.filter(each => each.variant == id),
        other.filter(each => each.variant == id),
        min_signers,
      )
    })
    and confirm_alike(one, other, min_signers)
}

pub spec fn confirm_alike(one: [Evidence], other: [Evidence], min_signers: Int) -> Bool {
  every form: Form {
    if signers_of_form(one, form) >= min_signers or signers_of_form(other, form) >= min_signers {
      same_support(
        one.filter(each => each.example.form == form),
        other.filter(each => each.example.form == form),
        min_signers,
      )
    }
  }
}

pub spec fn same_support(a: [Evidence], b: [Evidence], min_signers: Int) -> Bool {
  signers_in(a) == signers_in(b)
    and (every label: Text {
      (signers_in(a.filter(each => each.community == label)) >= min_signers)
        == (signers_in(b.filter(each => each.community == label)) >= min_signers)
    })
    and every label: Text {
      (signers_in(a.filter(each => each.age_group == label)) >= min_signers)
        == (signers_in(b.filter(each => each.age_group == label)) >= min_signers)
    }
}

// An entry tells nothing of its signers but their number and the labels that they support.
pub proof fn entry_hides_signers(
  gloss: Str,
  one: [Evidence],
  other: [Evidence],
  min_signers: MinSigners,
) {
  require look_alike(one, other, min_signers)
  claim entry(gloss, one, min_signers) == entry(gloss, other, min_signers)

  prove one.map(each => each.variant) == other.map(each => each.variant)

  ids = variant_ids(one)
  a = describe_all(ids, one, min_signers)
  b = describe_all(ids, other, min_signers)
  prove every i in 0..ids.size { a[i] == b[i] } by {
    same_variant(a[i], b[i], one, other, min_signers)
  }
}
