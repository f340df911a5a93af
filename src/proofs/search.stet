// The lemma that takes a partner from its entry to the stored tables.
part of search

proof fn true_entries_give_true_partners(view: View, entry: Entry, partner: Partner) {
  require view.is_true_entry(entry), is_from(entry, partner)
  claim is_published(view, partner)

  variants = if partner.is_established { entry.established } else { entry.isolated }
  if variants.first_where(
    variant => variant.id == partner.variant
      and variant.examples.any(example => example.form == partner.form)
  ) is some(variant) {
    prove view.is_true_variant(entry.gloss, variant)
    if variant.examples.first_where(example => example.form == partner.form) is some(example) {
      prove variant.examples.has(example)
    }
  }
}
