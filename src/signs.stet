// How a sign is described.
import json { Json }
import ./terms { Term }

// What the hands do.
pub data Form { handshape: Term, location: Term, movement: Term }
pub Form is Json, Ordered

// A form, and the word that stands for its meaning.
pub data Sign { gloss: Term, form: Form }
pub Sign is Json, Ordered

pub type Feature = handshape | location | movement
pub Feature is Json

pub fn Form.value_of(self, feature: Feature) -> Str {
  match feature {
    :handshape => @handshape
    :location => @location
    :movement => @movement
  }
}

// Returns the feature that two forms differ in, if there's exactly one.
pub fn sole_difference(a: Form, b: Form) -> Feature? {
  claim (result is not none)
    == (a != b
      and (a == Form { ..b, handshape: a.handshape }
        or a == Form { ..b, location: a.location }
        or a == Form { ..b, movement: a.movement }))
  claim if result == :handshape { a.handshape != b.handshape }
  claim if result == :location { a.location != b.location }
  claim if result == :movement { a.movement != b.movement }

  match (a.handshape == b.handshape, a.location == b.location, a.movement == b.movement) {
    (false, true, true) => :handshape
    (true, false, true) => :location
    (true, true, false) => :movement
    else => none
  }
}

// The forms that have the given features. "" stands for any value, since no term is empty.
pub data Pattern { handshape: Text = "", location: Text = "", movement: Text = "" }
pub Pattern is Ordered

pub fn Pattern.matches(self, form: Form) -> Bool {
  (@handshape == "" or @handshape == form.handshape)
    and (@location == "" or @location == form.location)
    and (@movement == "" or @movement == form.movement)
}

// Every form that differs from this one in just that feature matches the pattern.
pub fn Form.with_any(self, feature: Feature) -> Pattern {
  claim every other: Form {
    if sole_difference(self, other) == feature { result.matches(other) }
  }

  match feature {
    :handshape => Pattern { location: @location, movement: @movement }
    :location => Pattern { handshape: @handshape, movement: @movement }
    :movement => Pattern { handshape: @handshape, location: @location }
  }
}

// A form as a request has it.
pub data TypedForm { handshape: Text, location: Text, movement: Text }
pub TypedForm is Json

pub fn TypedForm.read(self) -> Form {
  Form {
    handshape: terms.read("handshape", @handshape),
    location: terms.read("location", @location),
    movement: terms.read("movement", @movement),
  }
}
