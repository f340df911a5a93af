// An edition's minimal pairs. This sees only its confirmed signs, so it can reveal nothing else.
part proofs/minimal_pairs

import codec
import json { Json }
import ./dictionary { ConfirmedSign }
import ./paging { Page, PageSize }
import ./search { Query }
import ./signs { Feature, Form, Pattern, Sign }
import ./terms { Term }

pub data Side { gloss: Term, variant: Text, form: Form, signers: Int }

pub data Pair {
  differs_in: Feature,
  a: Side,
  b: Side,
  communities: List<Text>,
  age_groups: List<Text>,
}

pub Pair is Json

// Where a pair comes in the list.
pub data Place { a: Sign, b: Sign }
pub Place is Json, Ordered

fn Pair.place(self) -> Place {
  Place { a: Sign { gloss: @a.gloss, form: @a.form }, b: Sign { gloss: @b.gloss, form: @b.form } }
}

pub data Filter { query: Query, differs_in: Feature? }

// Returns the first pairs after that place which fit the filter.
pub fn find(
  confirmed: [ConfirmedSign],
  filter: Filter,
  after: Place?,
  limit: PageSize,
) -> Page<Pair> {
  proved require dictionary.is_in_sign_order(confirmed)
  claim result.items.size <= limit
  claim are_true(result.items, confirmed, filter, after) and is_in_order(result.items)

  // A pair that's due is left out only if it comes after a full page that has a cursor.
  claim every a in confirmed {
    every b in confirmed {
      if is_due(a, b, filter, after) and not lists(result.items, a, b) {
        result.next is not none and result.items.size == limit and comes_after(a, b, result.items)
      }
    }
  }

  // The next page starts just after this one's last pair.
  claim if result.next is some(cursor) {
    result.items.last() is some(last) and cursor == paging.cursor_at(last.place())
  }

  found = gather(confirmed, filter, after, limit)
  proof cut_comes_after(found, min(limit, found.size))
  paging.first_page(found, limit, pair => pair.place())
}

// Stops once it has more than `limit`, so that the page knows whether there's another.
fn gather(
  confirmed: [ConfirmedSign],
  filter: Filter,
  after: Place?,
  limit: PageSize,
) -> List<Pair> {
  proved require dictionary.is_in_sign_order(confirmed)
  claim are_true(result, confirmed, filter, after) and is_in_order(result)
  claim every a in confirmed {
    every b in confirmed {
      if is_due(a, b, filter, after) and not lists(result, a, b) {
        result.size > limit and comes_after(a, b, result)
      }
    }
  }

  alike = group_alike(confirmed)
  var found = List<Pair>()
  for at, a in confirmed {
    invariant are_true(found, confirmed, filter, after)
    invariant every pair in found {
      every later in confirmed[at..] { pair.place().a < later.sign }
    }

    // No pair of an earlier sign has been skipped.
    invariant every done in confirmed[..at] {
      every b in confirmed {
        if is_due(done, b, filter, after) { lists(found, done, b) }
      }
    }

    if found.size > limit { break }
    found.append(pairs_from(a, confirmed, alike, filter, after))
  }

  found
}

// Returns the pairs that have this sign as their `a`.
fn pairs_from(
  a: ConfirmedSign,
  confirmed: [ConfirmedSign],
  alike: Alike,
  filter: Filter,
  after: Place?,
) -> List<Pair> {
  proved require dictionary.is_in_sign_order(confirmed)
    and confirmed.has(a)
    and has_all(alike, confirmed)
  claim are_true(result, confirmed, filter, after) and is_in_order(result)
  claim every pair in result { pair.place().a == a.sign }
  claim every b in confirmed {
    if is_due(a, b, filter, after) { lists(result, a, b) }
  }

  if after is some(last) and a.sign < last.a { return [] }
  partners = positions_paired_with(a, confirmed, alike, filter)
  due = partners.filter(at => if after is some(last) {
    Place { a: a.sign, b: confirmed[at].sign } > last
  } else {
    true
  })

  prove due.strictly_sorted((i, j) => i < j)
  prove every at, b in confirmed { due.has(at) == is_due(a, b, filter, after) }
  due.map(at => pair_of(a, confirmed[at]))
}

// For each pattern that leaves one feature open, the positions of the signs that match it. Two
// signs can only be a pair if they share such a list, which saves trying every two.
type Alike = Map<Pattern, List<Int>>

fn group_alike(confirmed: [ConfirmedSign]) -> Alike {
  claim has_all(result, confirmed)

  var alike = Alike()
  for at, each in confirmed {
    invariant has_all(alike, confirmed[..at])

    for feature in Feature.all {
      alike.get_or_insert(each.sign.form.with_any(feature), []).push(at)
    }
  }

  alike
}

// Returns the positions of the signs that are listed with `a` as their `b`, in order.
fn positions_paired_with(
  a: ConfirmedSign,
  confirmed: [ConfirmedSign],
  alike: Alike,
  filter: Filter,
) -> List<Int> {
  proved require has_all(alike, confirmed)
  claim result.strictly_sorted((i, j) => i < j)
  claim every at in result { 0 <= at < confirmed.size }
  claim every at, b in confirmed { result.has(at) == is_listed(a, b, filter) }

  var partners =
    Feature.all.flat_map(feature => positions_paired_by(feature, a, confirmed, alike, filter))
  prove every at, b in confirmed { partners.has(at) == is_listed(a, b, filter) }
  spec unsorted = partners
  partners.sort()
  partners.dedup()  // None is there twice, but this saves proving that of `alike`.
  prove every at: Int { partners.has(at) == unsorted.has(at) }
  partners
}

// The same for one feature, in any order.
fn positions_paired_by(
  feature: Feature,
  a: ConfirmedSign,
  confirmed: [ConfirmedSign],
  alike: Alike,
  filter: Filter,
) -> List<Int> {
  proved require has_all(alike, confirmed)
  claim every at in result { 0 <= at < confirmed.size }
  claim every at, b in confirmed {
    result.has(at)
      == (is_listed(a, b, filter) and signs.sole_difference(a.sign.form, b.sign.form) == feature)
  }

  if filter.differs_in is some(wanted) and wanted != feature { return [] }
  if not has_labels(a, filter.query) { return [] }
  a_fits = fits(a.sign, filter.query)
  alike[a.sign.form.with_any(feature)].filter(at => {
    b = confirmed[at]
    a.sign.gloss < b.sign.gloss
      and (a_fits or fits(b.sign, filter.query))
      and signs.sole_difference(a.sign.form, b.sign.form) == feature
      and has_labels(b, filter.query)
  })
}

fn fits(sign: Sign, query: Query) -> Bool {
  claim result == is_asked_for(sign, query)

  (query.gloss is none or query.gloss == sign.gloss) and query.pattern.matches(sign.form)
}

fn has_labels(each: ConfirmedSign, query: Query) -> Bool {
  if query.community is some(label) and not each.communities.has(label) { return false }
  if query.age_group is some(label) and not each.age_groups.has(label) { return false }
  true
}

fn pair_of(a: ConfirmedSign, b: ConfirmedSign) -> Pair {
  claim shows(result, a, b)

  Pair {
    differs_in: signs.sole_difference(a.sign.form, b.sign.form) else panic("they're a pair"),
    a: side_of(a),
    b: side_of(b),
    communities: a.communities.filter(label => b.communities.has(label)),
    age_groups: a.age_groups.filter(label => b.age_groups.has(label)),
  }
}

fn side_of(each: ConfirmedSign) -> Side {
  Side {
    gloss: each.sign.gloss,
    variant: each.variant,
    form: each.sign.form,
    signers: each.signers,
  }
}

// ## What the claims mean

// These two are a minimal pair, in this order, and it fits the filter.
pub spec fn is_listed(a: ConfirmedSign, b: ConfirmedSign, filter: Filter) -> Bool {
  feature = signs.sole_difference(a.sign.form, b.sign.form) else return false
  query = filter.query
  a.sign.gloss < b.sign.gloss
    and (if filter.differs_in is some(wanted) { feature == wanted })
    and (is_asked_for(a.sign, query) or is_asked_for(b.sign, query))
    and (if query.community is some(label) {
      a.communities.has(label) and b.communities.has(label)
    })
    and if query.age_group is some(label) { a.age_groups.has(label) and b.age_groups.has(label) }
}

spec fn is_asked_for(sign: Sign, query: Query) -> Bool {
  (if query.gloss is some(gloss) { sign.gloss == gloss })
    and search.allows(query.pattern.handshape, sign.form.handshape)
    and search.allows(query.pattern.location, sign.form.location)
    and search.allows(query.pattern.movement, sign.form.movement)
}

pub spec fn is_due(a: ConfirmedSign, b: ConfirmedSign, filter: Filter, after: Place?) -> Bool {
  is_listed(a, b, filter) and if after is some(last) { last < Place { a: a.sign, b: b.sign } }
}

// The pair has each sign's own variant and count, and just the labels that both have.
spec fn shows(pair: Pair, a: ConfirmedSign, b: ConfirmedSign) -> Bool {
  pair.place() == Place { a: a.sign, b: b.sign }
    and pair.a.variant == a.variant
    and pair.a.signers == a.signers
    and pair.b.variant == b.variant
    and pair.b.signers == b.signers
    and signs.sole_difference(a.sign.form, b.sign.form) == pair.differs_in
    and (every label: Text {
      pair.communities.has(label) == (a.communities.has(label) and b.communities.has(label))
    })
    and every label: Text {
      pair.age_groups.has(label) == (a.age_groups.has(label) and b.age_groups.has(label))
    }
}

spec fn are_true(pairs: [Pair], confirmed: [ConfirmedSign], filter: Filter, after: Place?) -> Bool {
  every pair in pairs {
    any a in confirmed {
      any b in confirmed { is_due(a, b, filter, after) and shows(pair, a, b) }
    }
  }
}

// So none is there twice.
spec fn is_in_order(pairs: [Pair]) -> Bool {
  pairs.strictly_sorted((x, y) => x.place() < y.place())
}

spec fn lists(pairs: [Pair], a: ConfirmedSign, b: ConfirmedSign) -> Bool {
  pairs.any(pair => pair.place() == Place { a: a.sign, b: b.sign })
}

spec fn comes_after(a: ConfirmedSign, b: ConfirmedSign, pairs: [Pair]) -> Bool {
  every pair in pairs { pair.place() < Place { a: a.sign, b: b.sign } }
}

// Each sign is in the list of each of its patterns.
spec fn has_all(alike: Alike, confirmed: [ConfirmedSign]) -> Bool {
  every at, each in confirmed {
    every feature: Feature {
      alike.get(each.sign.form.with_any(feature)) is some(positions) and positions.has(at)
    }
  }
}
