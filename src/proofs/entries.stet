// Lemmas about counting signers, and about what an entry leaves out.
part of entries

// To count signers, go through a list that has everyone once, and count those who took part. This
// rules out the harm that one or two people, recorded many times, pass for a community.
pub proof fn counts_people(evidence: [Evidence], people: [Text]) {
  require people.all_distinct(person => person)
  require every each in evidence { people.has(each.signer) }
  claim signers_in(evidence) == people.count(person => evidence.any(each => each.signer == person))

  if evidence.last() is some(last) {
    earlier = evidence[..evidence.size - 1]
    counts_people(earlier, people)
  }
}

proof fn same_variant(
  a: Variant,
  b: Variant,
  one: [Evidence],
  other: [Evidence],
  min_signers: Int,
) {
  require look_alike(one, other, min_signers), a.id == b.id
  require is_backed(a, one, min_signers), is_backed(b, other, min_signers)
  require has_its_forms(a, one, min_signers), has_its_forms(b, other, min_signers)
  require is_ascending(a.communities), is_ascending(b.communities)
  require is_ascending(a.age_groups), is_ascending(b.age_groups)
  claim a == b

  same_examples(one, other, a.id)
  prove every label: Text { a.communities.has(label) == b.communities.has(label) }
  prove every label: Text { a.age_groups.has(label) == b.age_groups.has(label) }
  same_members_sorted(a.communities, b.communities, (x, y) => x < y)
  same_members_sorted(a.age_groups, b.age_groups, (x, y) => x < y)

  prove every form in a.forms { b.forms.has(form) } by {
    also_listed(form, a, b, one, other, min_signers)
  }

  prove every form in b.forms { a.forms.has(form) } by {
    also_listed(form, b, a, other, one, min_signers)
  }

  same_members_sorted(
    a.forms,
    b.forms,
    (x, y) => x.signers > y.signers or (x.signers == y.signers and x.form < y.form),
  )
}

proof fn also_listed(
  listed: ConfirmedForm,
  a: Variant,
  b: Variant,
  one: [Evidence],
  other: [Evidence],
  min_signers: Int,
) {
  require confirm_alike(one, other, min_signers), a.examples == b.examples, a.forms.has(listed)
  require has_its_forms(a, one, min_signers), has_its_forms(b, other, min_signers)
  claim b.forms.has(listed)

  prove is_confirmed(listed, one, min_signers)

  if b.forms.first_where(each => each.form == listed.form) is some(twin) {
    prove is_confirmed(twin, other, min_signers)
    prove every label: Text { listed.communities.has(label) == twin.communities.has(label) }
    prove every label: Text { listed.age_groups.has(label) == twin.age_groups.has(label) }
    same_members_sorted(listed.communities, twin.communities, (x, y) => x < y)
    same_members_sorted(listed.age_groups, twin.age_groups, (x, y) => x < y)
  }
}

proof fn same_examples(one: [Evidence], other: [Evidence], id: Text) {
  require one.size == other.size
  require every i in 0..one.size {
    one[i].example == other[i].example and one[i].variant == other[i].variant
  }

  claim one.filter(each => each.variant == id).map(each => each.example)
    == other.filter(each => each.variant == id).map(each => each.example)

  if one.size > 0 {
    same_examples(one[..one.size - 1], other[..one.size - 1], id)
  }
}
