// Works out a dictionary entry from the examples that may be published: which of its variants are
// established, and which labels and forms have enough signers behind them.
part proofs/entries, specs/entries

import json { Json }
import ./signs { Form }

// How many different signers it takes to establish a variant or a label, or to confirm a sign.
pub type MinSigners = Int where 3 <= it <= 1_000

// An example, and what's known of its signer. It has no JSON form, so no route can send it.
pub data Evidence {
  example: Example,
  variant: Text,
  signer: Text,
  community: Text,
  age_group: Text,
}

// An entry is made of the four types below. An example has no community or age group, since that
// would be a label with one signer behind it.
pub data Example { id: Text, form: Form, note: Text }

// A form that enough different people signed for one gloss, with the labels that they support.
pub data ConfirmedForm { form: Form, signers: Int, communities: List<Text>, age_groups: List<Text> }

pub data Variant {
  id: Text,
  signers: Int,
  communities: List<Text>,
  age_groups: List<Text>,
  forms: List<ConfirmedForm>,  // The most signers come first.
  examples: List<Example>,
}

pub data Entry { gloss: Text, established: List<Variant>, isolated: List<Variant> }
pub Entry is Json

// In each list, the variants with the most signers come first.
pub fn entry(gloss: Str, evidence: [Evidence], min_signers: MinSigners) -> Entry {
  claim result.gloss == gloss
  claim every variant in result.established {
    variant.signers >= min_signers and is_backed(variant, evidence, min_signers)
  }

  claim every variant in result.isolated {
    variant.signers < min_signers and is_backed(variant, evidence, min_signers)
  }

  claim every variant in result.established { has_its_forms(variant, evidence, min_signers) }
  claim every variant in result.isolated { has_its_forms(variant, evidence, min_signers) }

  // No variant is left out.
  claim every each in evidence { result.lists(each.variant) }

  variants = describe_all(variant_ids(evidence), evidence, min_signers)
  prove every each in evidence { variants.any(variant => variant.id == each.variant) }
  arrange(gloss, variants, min_signers)
}

fn variant_ids(evidence: [Evidence]) -> List<Text> {
  Set.of(evidence.map(each => each.variant)).into_list()
}

// This isn't given the evidence, so the order can't tell a reader anything about a signer.
fn arrange(gloss: Str, take variants: List<Variant>, min_signers: MinSigners) -> Entry {
  variants.sort_by(variant => (-variant.signers, variant.id[..]))
  Entry {
    gloss,
    established: variants.filter(variant => variant.signers >= min_signers),
    isolated: variants.filter(variant => variant.signers < min_signers),
  }
}

fn describe_all(ids: [Text], evidence: [Evidence], min_signers: MinSigners) -> List<Variant> {
  proved require every id in ids { evidence.any(each => each.variant == id) }
  claim result.size == ids.size
  claim every i, variant in result {
    variant.id == ids[i]
      and is_backed(variant, evidence, min_signers)
      and has_its_forms(variant, evidence, min_signers)
      and is_ascending(variant.communities)
      and is_ascending(variant.age_groups)
  }

  forms = most_signed_first(confirmed_forms(evidence, min_signers))
  ids.map(id => describe(id, evidence, forms, min_signers))
}

fn most_signed_first(forms: [ConfirmedForm]) -> List<ConfirmedForm> {
  proved require forms.strictly_sorted((a, b) => a.form < b.form)
  claim is_permutation(result, forms) and has_headline_order(result)

  // The sort is stable, so ties stay in the order of their forms.
  forms.sorted_by(confirmed => -confirmed.signers)
}

fn describe(
  id: Str,
  evidence: [Evidence],
  forms: [ConfirmedForm],
  min_signers: MinSigners,
) -> Variant {
  proved require evidence.any(each => each.variant == id)
  proved require are_all_confirmed(forms, evidence, min_signers) and has_headline_order(forms)
  claim has_its_forms(result, evidence, min_signers)
  claim result.id == id and is_backed(result, evidence, min_signers)
  claim is_ascending(result.communities) and is_ascending(result.age_groups)

  own = evidence.filter(each => each.variant == id)
  Variant {
    id,
    signers: count_signers(own),
    communities: supported_labels(own, :community, min_signers),
    age_groups: supported_labels(own, :age_group, min_signers),
    forms: forms.filter(confirmed => own.any(each => each.example.form == confirmed.form)),
    examples: own.map(each => each.example),
  }
}

// Returns one gloss's confirmed signs, in the order of their forms. Variants play no part in this,
// so a merge doesn't pool signers.
pub fn confirmed_forms(evidence: [Evidence], min_signers: MinSigners) -> List<ConfirmedForm> {
  claim are_all_confirmed(result, evidence, min_signers)
  claim result.strictly_sorted((a, b) => a.form < b.form)

  by_form = evidence.group_by(each => each.example.form)
  prove every form, own in by_form { own == evidence.filter(each => each.example.form == form) }
  prove every form: Form { by_form.has(form) or signers_of_form(evidence, form) == 0 } by {
    if not by_form.has(form) { filter_none(evidence, each => each.example.form == form) }
  }

  forms = by_form.keys().sorted()
  prove forms.strictly_sorted((a, b) => a < b)
  prove every form: Form { forms.has(form) == by_form.has(form) }
  var confirmed = List<ConfirmedForm>()
  for at, form in forms {
    invariant every each in confirmed { is_confirmed(each, evidence, min_signers) }
    invariant every each in confirmed { forms[..at].has(each.form) }
    invariant confirmed.strictly_sorted((a, b) => a.form < b.form)
    invariant every done in forms[..at] {
      signers_of_form(evidence, done) < min_signers or confirmed.any(each => each.form == done)
    }

    if confirm(form, by_form[form], min_signers) is some(found) {
      prove is_confirmed(found, evidence, min_signers)
      confirmed.push(found)
    }
  }

  confirmed
}

// `own` is the evidence of this form.
fn confirm(form: Form, own: [Evidence], min_signers: MinSigners) -> ConfirmedForm? {
  claim (result is none) == (signers_in(own) < min_signers)
  claim if result is some(confirmed) {
    confirmed.form == form and describes(confirmed, own, min_signers)
  }

  signers = count_signers(own)
  if signers < min_signers { return none }
  ConfirmedForm {
    form,
    signers,
    communities: supported_labels(own, :community, min_signers),
    age_groups: supported_labels(own, :age_group, min_signers),
  }
}

type LabelKind = community | age_group

fn Evidence.label(self, kind: LabelKind) -> Str {
  match kind {
    :community => @community
    :age_group => @age_group
  }
}

fn supported_labels(evidence: [Evidence], kind: LabelKind, min_signers: MinSigners) -> List<Text> {
  claim every label: Text {
    result.has(label) == (support_for(evidence, kind, label) >= min_signers)
  }

  claim is_ascending(result)

  var backers = Map<Text, Set<Str>>()
  for at, each in evidence {
    invariant every label: Text {
      (backers.get(label)?.size else 0) == support_for(evidence[..at], kind, label)
    }

    invariant every label: Text {
      every signer: Text {
        (backers.get(label) is some(signers) and signers.has(signer))
          == evidence[..at].any(done => done.label(kind) == label and done.signer == signer)
      }
    }

    backers.get_or_insert(each.label(kind), Set()).add(each.signer)
  }

  labels = backers.keys()
  prove every label: Text { labels.has(label) == backers.has(label) }
  prove labels.all_distinct(label => label)
  supported = labels.filter(label => backers[label].size >= min_signers)
  prove supported.all_distinct(label => label)
  supported.sorted()
}

fn count_signers(evidence: [Evidence]) -> Size {
  claim result == signers_in(evidence)

  var signers = Set<Text>()
  for at, example in evidence {
    invariant every signer: Text {
      signers.has(signer) == evidence[..at].any(each => each.signer == signer)
    }

    signers.add(example.signer)
  }

  signers.size
}
