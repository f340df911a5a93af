// Searching an edition. This sees only published entries, so no search can reveal anything else.
import json { Json }
import ./dictionary { View }
import ./entries { Entry, Variant }
import ./paging { Page, Wanted }
import ./signs { Feature, Form, Pattern }
import ./terms { Term }

pub data Query { gloss: Term?, pattern: Pattern, community: Term?, age_group: Term? }

// A page ends early once this many examples have been read for it, so that one request can't take
// long or make a huge response.
const examples_per_page = 5_000

// Returns the entries that have a variant which fits, each with just those variants.
pub fn find_entries(view: View, query: Query, wanted: Wanted) -> Page<Entry> {
  if query.gloss is some(gloss) {
    entry = view.entry(gloss) else return Page { items: [], next: none }
    return Page { items: query.narrow(entry), next: none }
  }

  collect(view, [query.pattern], wanted, entry => query.narrow(entry))
}

// A published sign that makes a pair with the form that was asked about.
pub data Partner {
  gloss: Text,
  variant: Text,
  is_established: Bool,
  form: Form,
  differs_in: Feature,
}

pub Partner is Json

// Returns the signs that differ from `form` in one of `features`, and in nothing else.
pub fn find_partners(view: View, form: Form, features: [Feature], wanted: Wanted) -> Page<Partner> {
  patterns = features.map(feature => form.with_any(feature))
  collect(view, patterns, wanted, entry => {
    partners_in(entry, form).filter(partner => features.has(partner.differs_in))
  })
}

fn partners_in(entry: Entry, form: Form) -> List<Partner> {
  claim every partner in result {
    signs.sole_difference(form, partner.form) == partner.differs_in
  }

  var partners = List<Partner>()
  for at, variant in entry.established + entry.isolated {
    is_established = at < entry.established.size
    for other in Set.of(variant.examples.map(example => example.form)).keys().sorted() {
      differs_in = signs.sole_difference(form, other) else continue
      partners.push(Partner {
        gloss: entry.gloss,
        variant: variant.id,
        is_established,
        form: other,
        differs_in,
      })
    }
  }

  partners
}

// Goes through the entries that have a form which matches one of the patterns, in the order of
// their glosses, and gathers what `items_in` finds in each. A cursor is the last gloss that was
// read.
fn collect<T: Copy + Owned>(
  view: View,
  patterns: [Pattern],
  wanted: Wanted,
  items_in: fn(Entry) -> List<T>,
) -> Page<T> {
  var items = List<T>(), last = copy wanted.from, examples_read = 0
  loop {
    upcoming = patterns.filter_map(pattern => view.next_gloss(pattern, last))
    gloss = upcoming.min() else return Page { items, next: none }
    if items.size >= wanted.limit or examples_read >= examples_per_page {
      return Page { items, next: last }
    }

    entry = view.entry(gloss) else panic("next_gloss found an example of it")
    examples_read += count_examples(entry.established) + count_examples(entry.isolated)
    items.append(items_in(entry))
    last = gloss
  }
}

fn count_examples(variants: [Variant]) -> Int { variants.sum(variant => variant.examples.size) }

// Returns the entry with only the variants that fit, or nothing if none does.
fn Query.narrow(self, entry: Entry) -> List<Entry> {
  established = entry.established.filter(variant => @fits(variant))
  isolated = entry.isolated.filter(variant => @fits(variant))
  if established.is_empty() and isolated.is_empty() { return [] }
  [Entry { gloss: entry.gloss, established, isolated }]
}

fn Query.fits(self, variant: Variant) -> Bool {
  if @community is some(label) and not variant.communities.has(label) { return false }
  if @age_group is some(label) and not variant.age_groups.has(label) { return false }
  variant.examples.any(example => @pattern.matches(example.form))
}
