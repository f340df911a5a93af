// Searching an edition. This sees only published entries, so no search can reveal anything else.
part proofs/search

import json { Json }
import ./dictionary { View }
import ./entries { Entry, Variant }
import ./observations { ObservationKey }
import ./paging { Page, Wanted }
import ./signs { Feature, Form, Pattern }
import ./terms { Term }

pub data Query { gloss: Term?, pattern: Pattern, community: Term?, age_group: Term? }

// A page ends early once this many published examples have been read for it, so that one request
// can't make a huge response. The unpublished ones aren't counted, or a cursor would tell of them.
const examples_per_page = 5_000

// Returns the entries that have a variant which fits, each with just those variants.
pub fn find_entries(view: View, query: Query, wanted: Wanted) -> Page<Entry> {
  claim every entry in result.items { view.is_true_entry(entry) and query.is_met_by(entry) }

  // Looking up a gloss misses nothing, unless a label narrows it.
  claim if query.gloss is some(gloss) and query.community is none and query.age_group is none {
    every key: ObservationKey {
      if view.published(key, gloss) is some(shown) and query.pattern.matches(shown.example.form) {
        result.items.any(entry => entry.gloss == gloss and entry.lists(shown.variant))
      }
    }
  }

  if query.gloss is some(gloss) {
    entry = view.entry(gloss) else return Page { items: [], next: none }

    // The variant of each published example has that example, so the search can't pass it over.
    prove every key: ObservationKey {
      if view.published(key, gloss) is some(shown) {
        (entry.established + entry.isolated).any(variant => {
          variant.id == shown.variant and variant.examples.has(shown.example)
        })
      }
    }

    return Page { items: query.narrow(entry), next: none }
  }

  collect(view, [query.pattern], wanted, entry => query.narrow(entry))
}

// A published sign that makes a pair with the form that was asked about.
pub data Partner {
  gloss: Text,
  variant: Text,
  is_established: Bool,
  form: Form,
  differs_in: Feature,
}

pub Partner is Json

// Returns the signs that differ from `form` in one of `features`, and in nothing else.
pub fn find_partners(view: View, form: Form, features: [Feature], wanted: Wanted) -> Page<Partner> {
  claim every partner in result.items {
    is_published(view, partner)
      and signs.sole_difference(form, partner.form) == partner.differs_in
      and features.has(partner.differs_in)
  }

  prove every entry: Entry {
    every partner: Partner {
      if view.is_true_entry(entry) and is_from(entry, partner) { is_published(view, partner) }
    }
  } by {
    true_entries_give_true_partners(view, entry, partner)
  }

  patterns = features.map(feature => form.with_any(feature))
  collect(view, patterns, wanted, entry => {
    partners_in_entry(entry, form).filter(partner => features.has(partner.differs_in))
  })
}

fn partners_in_entry(entry: Entry, form: Form) -> List<Partner> {
  claim every partner in result {
    signs.sole_difference(form, partner.form) == partner.differs_in and is_from(entry, partner)
  }

  // No pair in the entry is left out.
  claim every variant in entry.established + entry.isolated {
    every example in variant.examples {
      signs.sole_difference(form, example.form) is none
        or result.any(partner => partner.variant == variant.id and partner.form == example.form)
    }
  }

  entry.established.flat_map(
    variant => partners_in_variant(entry.gloss, variant, is_established: true, form)
  )
    + entry.isolated.flat_map(
      variant => partners_in_variant(entry.gloss, variant, is_established: false, form)
    )
}

fn partners_in_variant(
  gloss: Str,
  variant: Variant,
  is_established: Bool,
  form: Form,
) -> List<Partner> {
  claim every partner in result {
    partner.gloss == gloss
      and partner.variant == variant.id
      and partner.is_established == is_established
      and variant.examples.any(example => example.form == partner.form)
      and signs.sole_difference(form, partner.form) == partner.differs_in
  }

  claim every example in variant.examples {
    signs.sole_difference(form, example.form) is none
      or result.any(partner => partner.form == example.form)
  }

  forms = Set.of(variant.examples.map(example => example.form)).keys().sorted()
  prove every example in variant.examples { forms.has(example.form) }
  forms.filter_map(other => {
    differs_in = try signs.sole_difference(form, other)
    Partner { gloss, variant: variant.id, is_established, form: other, differs_in }
  })
}

// Goes through the entries that have a form which matches one of the patterns, in the order of
// their glosses, and gathers what `items_in` finds in each. A cursor is the last gloss that was
// read.
fn collect<T: Copy + Owned + Equal>(
  view: View,
  patterns: [Pattern],
  wanted: Wanted,
  items_in: fn(Entry) -> List<T>,
) -> Page<T> {
  claim every item in result.items {
    any entry: Entry { view.is_true_entry(entry) and items_in(entry).has(item) }
  }

  // Finding a source's next gloss may mean passing many examples that are only in other editions,
  // so each is kept until it has been read.
  sources = dictionary.gloss_sources(patterns)
  var upcoming = sources.map(source => view.next_gloss(source, wanted.from))
  var items = List<T>(), last = copy wanted.from, examples_read = 0
  loop {
    gloss = upcoming.filter_map(next => next).min() else return Page { items, next: none }
    if items.size >= wanted.limit or examples_read >= examples_per_page {
      return Page { items, next: last }
    }

    entry = view.entry(gloss) else panic("an example of it was just found")
    examples_read += count_examples(entry.established) + count_examples(entry.isolated)
    items.append(items_in(entry))
    for at, source in sources {
      if upcoming[at] == gloss { upcoming[at] = view.next_gloss(source, gloss) }
    }

    last = gloss
  }
}

fn count_examples(variants: [Variant]) -> Int { variants.sum(variant => variant.examples.size) }

// Returns the entry with only the variants that fit, or nothing if none does.
fn Query.narrow(self, entry: Entry) -> List<Entry> {
  claim result.size <= 1
  claim result.is_empty()
    == not (entry.established + entry.isolated).any(variant => @accepts(variant))
  claim every narrowed in result {
    narrowed.gloss == entry.gloss
      and narrowed.established == entry.established.filter(variant => @accepts(variant))
      and narrowed.isolated == entry.isolated.filter(variant => @accepts(variant))
  }

  established = entry.established.filter(variant => @fits(variant))
  isolated = entry.isolated.filter(variant => @fits(variant))
  if established.is_empty() and isolated.is_empty() { return [] }
  [Entry { gloss: entry.gloss, established, isolated }]
}

fn Query.fits(self, variant: Variant) -> Bool {
  claim result == @accepts(variant)

  if @community is some(label) and not variant.communities.has(label) { return false }
  if @age_group is some(label) and not variant.age_groups.has(label) { return false }
  variant.examples.any(example => @pattern.matches(example.form))
}

// ## What the claims mean

spec fn Query.accepts(self, variant: Variant) -> Bool {
  (if @community is some(label) { variant.communities.has(label) })
    and (if @age_group is some(label) { variant.age_groups.has(label) })
    and any example in variant.examples {
      allows(@pattern.handshape, example.form.handshape)
        and allows(@pattern.location, example.form.location)
        and allows(@pattern.movement, example.form.movement)
    }
}

pub spec fn allows(wanted: Str, value: Str) -> Bool { wanted.size == 0 or wanted == value }

spec fn Query.is_met_by(self, entry: Entry) -> Bool {
  (if @gloss is some(gloss) { entry.gloss == gloss })
    and entry.established.size + entry.isolated.size > 0
    and (every variant in entry.established { @accepts(variant) })
    and every variant in entry.isolated { @accepts(variant) }
}

// The partner is the sign of an example that's held and was approved for this edition, and it's
// called established exactly when enough people have signed its variant.
spec fn is_published(view: View, partner: Partner) -> Bool {
  partner.is_established
      == view.is_enough(view.variant_signers(partner.gloss, partner.variant).size)
    and any key: ObservationKey {
      view.published(key, partner.gloss) is some(shown)
        and shown.variant == partner.variant
        and shown.example.form == partner.form
    }
}

spec fn is_from(entry: Entry, partner: Partner) -> Bool {
  variants = if partner.is_established { entry.established } else { entry.isolated }
  partner.gloss == entry.gloss and any variant in variants {
    variant.id == partner.variant and variant.examples.any(example => example.form == partner.form)
  }
}
