// One signer's example of one sign. Nothing else that's stored has its words: variants and
// editions are worked out from these rows, so removing one removes it everywhere.
import server/store
import ./signs { Sign }

pub type Note = Text where it.size <= 1_000

// A variant is the observations that share its id.
pub data Observation { sign: Sign, note: Note, recorded_at: Moment, variant: Text }

// The signer's id, and then the observation's.
pub type ObservationKey = (Text, Text)

pub data ObservationIndexes {
  sign: store.Index<Sign>,
  gloss: store.Index<Text>,
  variant: store.Index<Text>,
}

pub ObservationIndexes is store.Indexes<ObservationKey, Observation> {
  fn add_keys(edit self, _key: ObservationKey, observation: Observation) {
    @sign.add(observation.sign)
    @gloss.add(observation.sign.gloss)
    @variant.add(observation.variant)
  }
}

pub type Observations = store.Table<ObservationKey, Observation, store.InMemory, ObservationIndexes>

// Returns the variant that holds this very sign, if it has been observed.
pub fn variant_of(table: Observations, sign: Sign) -> Text? {
  table.all_with_key(it => it.sign, sign).limit(1).values().first()?.variant
}
