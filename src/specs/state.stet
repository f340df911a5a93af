// What's true of the whole store. `State.rules` proves that every change keeps it so.
part of state

// Each observation's signer has a profile, and each signer with a profile consents.
pub spec fn State.holds_only_consented(self) -> Bool {
  (every key: ObservationKey {
    @observations.row(key) is none or @profiles.row(key.0) is not none
  })
    and every signer: Text {
      @profiles.row(signer) is none or @consents.row(signer) is not none
    }
}

// The table's size is the latest edition's number, and no observation's past is about a later one.
spec fn State.numbers_editions(self) -> Bool {
  (every number: Int {
    (@editions.row(number) is not none) == (1 <= number <= @editions.size())
  })
    and every key: ObservationKey {
      if @observations.row(key) is some(row) {
        (every past in row.past { past.last_edition <= @editions.size() })
          and every past in row.past_glosses { past.last_edition <= @editions.size() }
      }
    }
}

// A new edition has each observation as the editors last left it, and not as it once was.
spec fn State.releases_latest_since(self, before: State) -> Bool {
  every number: Int {
    if before.editions.row(number) is none and @editions.row(number) is not none {
      every key: ObservationKey {
        if @observations.row(key) is some(row) {
          row.standing_in(number) == row.standing and row.gloss_in(number) == row.sign.gloss
        }
      }
    }
  }
}

// The harm to rule out is that an edition which is out shows an example that it didn't show before,
// shows one differently, or drops one that's still held.
spec fn State.keeps_editions_of(self, before: State) -> Bool {
  every number: Int {
    if before.editions.row(number) is some(edition) {
      @editions.row(number) == edition and every key: ObservationKey {
        if @observations.row(key) is some(now) {
          if before.observations.row(key) is some(was) {
            now.standing_in(number) == was.standing_in(number)
              and now.gloss_in(number) == was.gloss_in(number)
              and now.sign.form == was.sign.form
              and now.note == was.note
          } else {
            now.standing_in(number).review is :pending
          }
        }
      }
    }
  }
}

// In each edition that's out, all the examples of one sign are in one variant.
pub spec fn State.publishes_signs_together(self) -> Bool {
  every number: Int {
    every one: ObservationKey {
      every other: ObservationKey {
        if @editions.row(number) is not none
            and @observations.row(one) is some(a)
            and @observations.row(other) is some(b)
            and a.gloss_in(number) == b.gloss_in(number)
            and a.sign.form == b.sign.form
            and a.standing_in(number).review is :approved
            and b.standing_in(number).review is :approved {
          a.standing_in(number).variant == b.standing_in(number).variant
        }
      }
    }
  }
}

// Every change keeps that true, since `State.rules` proves the rest of what this requires.
pub proof fn editions_keep_signs_together(before: State, after: State) {
  require before.publishes_signs_together(), observations.keeps_signs_together(after.observations)
  require after.keeps_editions_of(before), after.releases_latest_since(before)
  claim after.publishes_signs_together()
}

pub proof fn a_new_store_is_valid() {
  claim State {}.publishes_signs_together()
  claim State {}.holds_only_consented() and State {}.numbers_editions()
  claim observations.keeps_signs_together(State {}.observations)
  claim observations.keeps_glosses_apart(State {}.observations)
}
