// An edition's minimal pairs. This sees only its confirmed signs, so it can reveal nothing else.
import json { Json }
import ./dictionary { ConfirmedSign }
import ./paging { Page, PageSize }
import ./search { Query }
import ./signs { Feature, Form, Pattern, Sign }
import ./terms { Term }

pub data Side { gloss: Term, variant: Text, form: Form, signers: Int }

pub data Pair {
  differs_in: Feature,
  a: Side,
  b: Side,
  communities: List<Text>,
  age_groups: List<Text>,
}

pub Pair is Json

// Where a pair comes in the list.
pub data Place { a: Sign, b: Sign }
pub Place is Json, Ordered

fn Pair.place(self) -> Place {
  Place { a: Sign { gloss: @a.gloss, form: @a.form }, b: Sign { gloss: @b.gloss, form: @b.form } }
}

pub data Filter { query: Query, differs_in: Feature? }

// Returns the first pairs after that place which fit the filter. `confirmed` has to be in order.
pub fn find(
  confirmed: [ConfirmedSign],
  filter: Filter,
  after: Place?,
  limit: PageSize,
) -> Page<Pair> {
  alike = group_alike(confirmed)
  var found = List<Pair>()
  for a in confirmed {
    if found.size > limit { break }
    if after is some(last) and a.sign < last.a { continue }
    for at in partners_of(a, confirmed, alike, filter) {
      b = confirmed[at]
      if after is some(last) and Place { a: a.sign, b: b.sign } <= last { continue }
      found.push(pair_of(a, b))
    }
  }

  paging.first_page(found, limit, pair => pair.place())
}

// For each pattern that leaves one feature open, the positions of the signs that match it. Two
// signs can only be a pair if they share such a list, which saves trying every two.
type Alike = Map<Pattern, List<Int>>

fn group_alike(confirmed: [ConfirmedSign]) -> Alike {
  var alike = Alike()
  for at, each in confirmed {
    for feature in Feature.all {
      alike.get_or_insert(each.sign.form.with_any(feature), []).push(at)
    }
  }

  alike
}

// Returns the positions of the signs that are listed with `a` as their `b`, in order.
fn partners_of(
  a: ConfirmedSign,
  confirmed: [ConfirmedSign],
  alike: Alike,
  filter: Filter,
) -> List<Int> {
  if not has_labels(a, filter.query) { return [] }
  a_fits = fits(a.sign, filter.query)
  var partners = List<Int>()
  for feature in Feature.all {
    if filter.differs_in is some(wanted) and wanted != feature { continue }
    for at in alike[a.sign.form.with_any(feature)] {
      b = confirmed[at]
      if a.sign.gloss < b.sign.gloss
          and (a_fits or fits(b.sign, filter.query))
          and signs.sole_difference(a.sign.form, b.sign.form) == feature
          and has_labels(b, filter.query) {
        partners.push(at)
      }
    }
  }

  partners.sorted()
}

fn fits(sign: Sign, query: Query) -> Bool {
  (query.gloss is none or query.gloss == sign.gloss) and query.pattern.matches(sign.form)
}

fn has_labels(each: ConfirmedSign, query: Query) -> Bool {
  if query.community is some(label) and not each.communities.has(label) { return false }
  if query.age_group is some(label) and not each.age_groups.has(label) { return false }
  true
}

fn pair_of(a: ConfirmedSign, b: ConfirmedSign) -> Pair {
  Pair {
    differs_in: signs.sole_difference(a.sign.form, b.sign.form) else panic("they're a pair"),
    a: side_of(a),
    b: side_of(b),
    communities: a.communities.filter(label => b.communities.has(label)),
    age_groups: a.age_groups.filter(label => b.age_groups.has(label)),
  }
}

fn side_of(each: ConfirmedSign) -> Side {
  Side {
    gloss: each.sign.gloss,
    variant: each.variant,
    form: each.sign.form,
    signers: each.signers,
  }
}
