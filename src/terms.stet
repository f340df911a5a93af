// The words that researchers describe things with. The service compares them exactly, so each is
// put in one spelling as it comes in.
import error
import unicode

// A gloss, a feature, a community, an age group or a participant code, in its stored spelling.
pub type Term = Text where 1 <= it.size <= 120

// Case, spacing, invisible characters and the way that an accent was typed make no difference.
// Returns none for a text that's blank, too long or has a control character.
pub fn normalize(typed: Str) -> Term? {
  // Invisible characters are dropped first, since one could keep a letter apart from its accent.
  // Those that are control characters stay, to be refused below.
  var visible = ""
  for char in typed.chars {
    if char.is_unsafe_to_print() or not unicode.is_default_ignorable(char) {
      visible.push_char(char)
    }
  }

  words = unicode.name_key(visible).char_list().split_where(char => char.is_space())
  var spelling = ""
  for word in words {
    if word.is_empty() { continue }
    if not spelling.is_empty() { spelling.push(' ') }
    for char in word {
      if char.is_unsafe_to_print() { return none }
      spelling.push_char(char)
    }
  }

  Term.of(spelling)
}

// Reads a request's field, or fails with a 400 that names it.
pub fn read(field: Str, typed: Str) -> Term {
  error.check_field(field, normalize(typed), "must be 1 to 120 bytes, without control characters")
}

pub fn read_optional(field: Str, typed: Text?) -> Term? { read(field, try typed) }

expect normalize("  Puerto \t\u{a0}CABEZAS ") == "puerto cabezas"
expect normalize("Leo\u{301}n") == normalize("LEÓN")
expect normalize("año") != normalize("ano")
expect normalize(" \u{a0}") is none
expect normalize("a\u{0}b") is none
expect normalize("a".repeat(120)) is not none
expect normalize("a".repeat(121)) is none

test "a term that the service shows can be typed back in" (typed: Text) {
  if normalize(typed) is some(term) { expect normalize(term) == term }
}

test "a character that can't be seen never makes a different term, wherever it is" {
  ranges = unicode.property_ranges("Default_Ignorable_Code_Point") else panic("Unicode has it")
  word = "Leo\u{301}n  Viejo".char_list()
  for range in ranges.chunks(2) {
    for code in range[0]..=range[1] {
      unseen = Char.of(u32(code)) else panic("none is a surrogate")
      expect normalize("{unseen}") is none

      // The marks that change the direction of text are refused, as control characters are.
      for at in 0..=word.size {
        typed = (word[..at] + [unseen] + word[at..]).map(char => "{char}").join("")
        expect normalize(typed) == if unseen.is_unsafe_to_print() { none } else { "león viejo" }
      }
    }
  }
}
