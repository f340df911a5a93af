// Proves that an entry, and the list of confirmed signs, depend on nothing but what they're meant
// to publish. Nothing calls this code.
part of dictionary

// The two stores may differ in anything else, so an entry tells nothing more of who signed, of
// their profiles, or of what's unpublished.
pub proof fn entry_hides_the_rest(one: View, other: View, gloss: Str) {
  require one.has_distinct_ids(), other.has_distinct_ids(), one.publishes_as(other, gloss)
  claim if one.entry(gloss) returns first and other.entry(gloss) returns second { first == second }

  if one.evidence_for(gloss) returns a and other.evidence_for(gloss) returns b {
    evidence_looks_alike(one, other, gloss, a, b)
    entries.entry_hides_signers(gloss, a, b, one.min_signers)
  }
}

// The minimal pairs and the inventory are worked out from this list alone.
pub proof fn confirmed_signs_hide_the_rest(one: View, other: View) {
  require one.state.publishes_signs_together(), other.state.publishes_signs_together()
  require every gloss: Text { one.publishes_as(other, gloss) }
  claim if one.confirmed_signs() returns first and other.confirmed_signs() returns second {
    first == second
  }

  if one.confirmed_signs() returns a and other.confirmed_signs() returns b {
    // Each list has all of the other's signs, and there's one way to put them in order.
    prove every each in a { b.has(each) } by { also_confirmed(one, other, each, b) }
    prove every each in b { a.has(each) } by { also_confirmed(other, one, each, a) }
    same_members_sorted(a, b, (x, y) => x.sign < y.sign)
  }
}

// The editions publish the same examples of the gloss, and each variant and each confirmed sign
// has as many signers and the same labels.
spec fn View.publishes_as(self, other: View, gloss: Str) -> Bool {
  @min_signers == other.min_signers
    and (every shown: Published { @shows(gloss, shown) == other.shows(gloss, shown) })
    and @confirms_as(other, gloss)
    and (every id: Text {
      @variant_signers(gloss, id).size == other.variant_signers(gloss, id).size
    })
    and every id: Text {
      every label: Text {
        @variant_has_community(gloss, id, label) == other.variant_has_community(gloss, id, label)
          and @variant_has_age_group(gloss, id, label)
            == other.variant_has_age_group(gloss, id, label)
      }
    }
}

// This asks nothing of a form that neither edition confirms, so its count stays hidden.
spec fn View.confirms_as(self, other: View, gloss: Str) -> Bool {
  every form: Form {
    if @confirms(gloss, form) or other.confirms(gloss, form) {
      @form_signers(gloss, form).size == other.form_signers(gloss, form).size
        and every label: Text {
          @form_has_community(gloss, form, label) == other.form_has_community(gloss, form, label)
            and @form_has_age_group(gloss, form, label)
              == other.form_has_age_group(gloss, form, label)
        }
    }
  }
}

spec fn View.shows(self, gloss: Str, shown: Published) -> Bool {
  any signer: Text { @published((signer, shown.example.id), gloss) == shown }
}

// Ids are drawn at random, so no two signers' observations have the same one.
spec fn View.has_distinct_ids(self) -> Bool {
  every one: ObservationKey {
    every other: ObservationKey {
      if @state.observations.row(one) is not none
          and @state.observations.row(other) is not none
          and one.1 == other.1 {
        one.0 == other.0
      }
    }
  }
}

// ## Lemmas

proof fn listed_in_order(view: View, gloss: Str, evidence: [Evidence]) {
  require view.has_distinct_ids(), view.is_all_evidence(gloss, evidence)
  require is_in_id_order(evidence)
  claim as_published(evidence).strictly_sorted((a, b) => a.example.id < b.example.id)
  claim every shown: Published {
    as_published(evidence).has(shown) == view.shows(gloss, shown)
  }
}

spec fn as_published(evidence: [Evidence]) -> [Published] {
  evidence.map(each => Published { variant: each.variant, example: each.example })
}

proof fn evidence_looks_alike(one: View, other: View, gloss: Str, a: [Evidence], b: [Evidence]) {
  require one.has_distinct_ids(), other.has_distinct_ids(), one.publishes_as(other, gloss)
  require one.is_all_evidence(gloss, a), is_in_id_order(a)
  require other.is_all_evidence(gloss, b), is_in_id_order(b)
  claim entries.look_alike(a, b, one.min_signers)

  evidence_confirms_alike(one, other, gloss, a, b)
  listed_in_order(one, gloss, a)
  listed_in_order(other, gloss, b)
  same_members_sorted(as_published(a), as_published(b), (x, y) => x.example.id < y.example.id)
  prove a.size == b.size
  prove every i in 0..a.size {
    as_published(a)[i] == as_published(b)[i]
      and a[i].example == b[i].example
      and a[i].variant == b[i].variant
  }

  prove every id: Text {
    entries.same_support(
      a.filter(each => each.variant == id),
      b.filter(each => each.variant == id),
      one.min_signers,
    )
  } by {
    variant_counts_agree(one, gloss, a, id)
    variant_counts_agree(other, gloss, b, id)
  }
}

proof fn evidence_confirms_alike(one: View, other: View, gloss: Str, a: [Evidence], b: [Evidence]) {
  require one.min_signers == other.min_signers, one.confirms_as(other, gloss)
  require one.is_all_evidence(gloss, a), other.is_all_evidence(gloss, b)
  claim entries.confirm_alike(a, b, one.min_signers)

  prove every form: Form {
    if entries.signers_of_form(a, form) >= one.min_signers
        or entries.signers_of_form(b, form) >= one.min_signers {
      entries.same_support(
        a.filter(each => each.example.form == form),
        b.filter(each => each.example.form == form),
        one.min_signers,
      )
    }
  } by {
    form_counts_agree(one, gloss, a, form)
    form_counts_agree(other, gloss, b, form)
  }
}

proof fn also_confirmed(one: View, other: View, listed: ConfirmedSign, others: [ConfirmedSign]) {
  require other.state.publishes_signs_together(), one.publishes_as(other, listed.sign.gloss)
  require one.is_true_sign(listed), every each in others { other.is_true_sign(each) }
  require if other.confirms(listed.sign.gloss, listed.sign.form) {
    others.any(each => each.sign == listed.sign)
  }

  claim others.has(listed)

  gloss = listed.sign.gloss
  prove one.is_true_form(gloss, listed.as_form())
  prove other.confirms(gloss, listed.sign.form)
  if others.first_where(each => each.sign == listed.sign) is some(twin) {
    prove other.is_true_form(gloss, twin.as_form())
    prove every label: Text { listed.communities.has(label) == twin.communities.has(label) }
    prove every label: Text { listed.age_groups.has(label) == twin.age_groups.has(label) }
    same_members_sorted(listed.communities, twin.communities, (x, y) => x < y)
    same_members_sorted(listed.age_groups, twin.age_groups, (x, y) => x < y)
    prove every key: ObservationKey {
      if one.published(key, gloss) is some(shown) {
        one.shows(gloss, shown) and other.shows(gloss, shown)
      }
    }

    prove listed.variant == twin.variant
  }
}
