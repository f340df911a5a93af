// One signer's example of one sign. Nothing else that's stored has its words: variants and
// editions are worked out from these rows, so removing one removes it everywhere.
import json { Json }
import server/store
import ./signs { Form, Pattern, Sign }
import ./terms { Term }

pub type Note = Text where it.size <= 1_000

pub type Review = pending | approved | rejected
pub Review is Json

// What editors decide about an observation. A variant is the observations that share its id.
pub data Standing { variant: Text, review: Review }

// How an observation stood in the editions up to `last_edition` that no earlier Past covers.
pub data Past { last_edition: Int, standing: Standing }

// The same, for a gloss that has since been corrected.
pub data PastGloss { last_edition: Int, gloss: Term }

// `sign` and `standing` are how it will go into the next edition.
pub data Observation {
  sign: Sign,
  note: Note,
  recorded_at: Moment,
  standing: Standing,
  past: List<Past> = [],
  past_glosses: List<PastGloss> = [],
}

pub fn Observation.new(
  take sign: Sign,
  take note: Note,
  recorded_at: Moment,
  variant: Str,
) -> Observation {
  Observation { sign, note, recorded_at, standing: Standing { variant, review: :pending } }
}

pub fn Observation.standing_in(self, edition: Int) -> read Standing {
  // So an observation that no editor has touched is pending in every edition.
  claim if @past.all(past => past.last_edition < edition) { result == @standing }

  @past.first_where(past => edition <= past.last_edition)?.standing else @standing
}

// `released` is the number of the latest edition, or 0 before the first.
pub fn Observation.with_standing(self, take standing: Standing, released: Int) -> Observation {
  claim result.standing == old standing
  claim result.sign == @sign and result.note == @note and result.past_glosses == @past_glosses
  claim every edition: Int {
    if edition <= released { result.standing_in(edition) == @standing_in(edition) }
  }

  claim every past in result.past { past.last_edition == released or @past.has(past) }

  var past = copy @past
  if not past.any(each => each.last_edition >= released) {
    past.push(Past { last_edition: released, standing: @standing })
  }

  Observation { ..self, standing, past }
}

pub fn Observation.gloss_in(self, edition: Int) -> read Term {
  claim if @past_glosses.all(past => past.last_edition < edition) { result == @sign.gloss }
  claim result == @sign.gloss or @past_glosses.any(past => past.gloss == result)

  @past_glosses.first_where(past => edition <= past.last_edition)?.gloss else @sign.gloss
}

// `released` is as for `with_standing`.
pub fn Observation.with_gloss(self, gloss: Term, released: Int) -> Observation {
  claim result.sign.gloss == gloss and result.is_respelling_of(self)
  claim every edition: Int {
    if edition <= released { result.gloss_in(edition) == @gloss_in(edition) }
  }

  claim every past in result.past_glosses {
    past.last_edition == released or @past_glosses.has(past)
  }

  if gloss == @sign.gloss { return self }
  var past_glosses = copy @past_glosses
  if not past_glosses.any(each => each.last_edition >= released) {
    past_glosses.push(PastGloss { last_edition: released, gloss: @sign.gloss })
  }

  Observation { ..self, sign: Sign { ..@sign, gloss }, past_glosses }
}

pub fn Observation.is_shown_in(self, edition: Int, gloss: Str) -> Bool {
  @standing_in(edition).review is :approved and @gloss_in(edition) == gloss
}

fn Observation.was_ever_approved(self) -> Bool {
  @standing.review is :approved or @past.any(past => past.standing.review is :approved)
}

pub fn Observation.place_in_queue(self) -> (Text, Text, Text) {
  (@standing.review.name, @sign.gloss, @standing.variant)
}

// The signer's id, and then the observation's.
pub type ObservationKey = (Text, Text)

pub data ObservationIndexes {
  sign: store.Index<Sign>,
  gloss: store.Index<Text>,
  variant: store.Index<Text>,
  review: store.Index<(Text, Text, Text)>,
  // Each pattern that the form matches, and then the gloss. It has only what an edition may show.
  search: store.Index<(Pattern, Text)>,
  // Each other gloss that an edition may show it by. These get one key each, and not a key for each
  // pattern, since they pile up with every correction, and erasing an example removes them all.
  past_gloss: store.Index<Text>,
}

pub ObservationIndexes is store.Indexes<ObservationKey, Observation> {
  fn add_keys(edit self, _key: ObservationKey, observation: Observation) {
    @sign.add(observation.sign)
    @gloss.add(observation.sign.gloss)
    @variant.add(observation.standing.variant)
    @review.add(observation.place_in_queue())
    if not observation.was_ever_approved() { return }

    Sign { gloss, form: Form { handshape, location, movement } } = observation.sign
    @search.add((Pattern {}, gloss))
    @search.add((Pattern { handshape }, gloss))
    @search.add((Pattern { location }, gloss))
    @search.add((Pattern { movement }, gloss))
    @search.add((Pattern { handshape, location }, gloss))
    @search.add((Pattern { handshape, movement }, gloss))
    @search.add((Pattern { location, movement }, gloss))
    @search.add((Pattern { handshape, location, movement }, gloss))
    add_past_glosses(edit @past_gloss, observation)
  }
}

fn add_past_glosses(edit index: store.Index<Text>, observation: Observation) {
  claim every gloss: Text {
    index.has(gloss)
      == ((old index).has(gloss)
        or (gloss != observation.sign.gloss
          and observation.past_glosses.any(past => past.gloss == gloss)))
  }

  for past in observation.past_glosses {
    if past.gloss != observation.sign.gloss { index.add(past.gloss) }
  }
}

pub type Observations = store.Table<ObservationKey, Observation, store.InMemory, ObservationIndexes>

// Returns the variant that holds this very sign, if it has been observed.
pub fn variant_of(table: Observations, sign: Sign) -> Text? {
  // The rule on clustering calls this too, so only these claims would notice a mistake in it.
  claim if result is some(variant) {
    any key: ObservationKey {
      table.row(key) is some(row) and row.sign == sign and row.standing.variant == variant
    }
  }

  claim if result is none {
    every key: ObservationKey { table.row(key)?.sign != sign }
  }

  table.all_with_key(it => it.sign, sign).limit(1).values().first()?.standing.variant
}

// The two differ in nothing but their glosses and variants.
pub spec fn Observation.is_same_example_as(self, was: Observation) -> Bool {
  @sign.form == was.sign.form
    and @note == was.note
    and @recorded_at == was.recorded_at
    and @standing.review == was.standing.review
}

// The two differ in nothing but their glosses.
pub spec fn Observation.is_respelling_of(self, was: Observation) -> Bool {
  @is_same_example_as(was) and @standing == was.standing and @past == was.past
}

// All the observations of one sign are in one variant, so its signers are counted together.
pub spec fn keeps_signs_together(table: Observations) -> Bool {
  every one: ObservationKey {
    every other: ObservationKey {
      if table.row(one) is some(a) and table.row(other) is some(b) and a.sign == b.sign {
        a.standing.variant == b.standing.variant
      }
    }
  }
}

// All the observations in one variant have one gloss.
pub spec fn keeps_glosses_apart(table: Observations) -> Bool {
  every one: ObservationKey {
    every other: ObservationKey {
      if table.row(one) is some(a)
          and table.row(other) is some(b)
          and a.sign.gloss != b.sign.gloss {
        a.standing.variant != b.standing.variant
      }
    }
  }
}
