// The values that an edition's confirmed signs have. This sees only those signs, so it can reveal
// nothing else.
import json { Json }
import ./dictionary { ConfirmedSign }
import ./paging { Page, PageSize }
import ./signs { Feature, Sign }

// The list goes in this order.
pub type Kind = handshape | location | movement | community | age_group
pub Kind is Json

pub data Item { kind: Kind, value: Text, signs: Int, pairs: Int }
pub Item is Json

// Where an item comes in the list.
pub data Place { kind_number: Int, value: Text }
pub Place is Json, Ordered

fn Item.place(self) -> Place { Place { kind_number: Int(@kind), value: @value } }

// Returns the first items after that place, of one kind or of all.
pub fn find(
  confirmed: [ConfirmedSign],
  wanted: Kind?,
  after: Place?,
  limit: PageSize,
) -> Page<Item> {
  claim result.items.size <= limit
  claim every item in result.items {
    any each in confirmed { has_value(each, item.kind, item.value) }
  }

  kinds = Kind.all.filter(kind => wanted is none or wanted == kind)
  var items = kinds.flat_map(kind => items_of(kind, confirmed))
  if after is some(last) { items.retain(item => item.place() > last) }
  paging.first_page(items.sorted_by(item => item.place()), limit, item => item.place())
}

fn items_of(kind: Kind, confirmed: [ConfirmedSign]) -> List<Item> {
  claim every item in result {
    item.kind == kind and any each in confirmed { has_value(each, kind, item.value) }
  }

  match kind {
    :handshape => feature_items(kind, confirmed, :handshape)
    :location => feature_items(kind, confirmed, :location)
    :movement => feature_items(kind, confirmed, :movement)
    :community => label_items(kind, confirmed, each => each.communities)
    :age_group => label_items(kind, confirmed, each => each.age_groups)
  }
}

// A pair that differs in this feature has a value on just one side, so it counts once for each.
fn feature_items(kind: Kind, confirmed: [ConfirmedSign], feature: Feature) -> List<Item> {
  claim every item in result {
    item.kind == kind and any each in confirmed { each.sign.form.value_of(feature) == item.value }
  }

  signs = confirmed.map(each => each.sign)
  partners = count_partners(signs, feature)
  var items = Map<Text, Item>()
  for at, sign in signs {
    invariant every _, item in items {
      item.kind == kind and any each in confirmed { each.sign.form.value_of(feature) == item.value }
    }

    value = sign.form.value_of(feature)
    edit item = items.get_or_insert(value, Item { kind, value, signs: 0, pairs: 0 })
    item.signs += 1
    item.pairs += partners[at]
  }

  items.values()
}

// A label's pairs are those among the signs that have it, and each is met from both of its sides.
fn label_items(
  kind: Kind,
  confirmed: [ConfirmedSign],
  labels_of: fn(ConfirmedSign) -> List<Text>,
) -> List<Item> {
  claim every item in result {
    item.kind == kind and any each in confirmed { labels_of(each).has(item.value) }
  }

  var labelled = Map<Text, List<Sign>>()
  for each in confirmed {
    for label in labels_of(each) {
      invariant every value, _ in labelled { confirmed.any(one => labels_of(one).has(value)) }

      labelled.get_or_insert(label, []).push(each.sign)
    }
  }

  labelled.map((value, signs) => {
    sides = Feature.all.sum(feature => count_partners(signs, feature).sum())
    Item { kind, value, signs: signs.size, pairs: sides / 2 }
  })
}

// Counts, for each of these different signs, the others that make a minimal pair with it by this
// feature. There may be millions of pairs, so this doesn't visit them.
fn count_partners(signs: [Sign], feature: Feature) -> List<Int> {
  alike = count_sharing(signs, sign => sign.form.with_any(feature))
  same_form = count_sharing(signs, sign => sign.form)
  same_gloss = count_sharing(signs, sign => (sign.gloss, sign.form.with_any(feature)))

  // Only the sign itself has both its form and its gloss, so it's taken away twice.
  List.filled_by(signs.size, at => alike[at] - same_form[at] - same_gloss[at] + 1)
}

// Counts, for each sign, the signs that have the same key. That includes itself.
fn count_sharing<K: Key + Copy + Owned>(signs: [Sign], key_of: fn(Sign) -> K) -> List<Int> {
  keys = signs.map(sign => key_of(sign))
  var counts = Map<K, Int>()
  for key in keys { counts.increment(key) }
  keys.map(key => counts[key])
}

// ## What the claims mean

spec fn has_value(each: ConfirmedSign, kind: Kind, value: Text) -> Bool {
  match kind {
    :handshape => each.sign.form.handshape == value
    :location => each.sign.form.location == value
    :movement => each.sign.form.movement == value
    :community => each.communities.has(value)
    :age_group => each.age_groups.has(value)
  }
}
