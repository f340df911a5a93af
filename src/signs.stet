// How a sign is described.
import json { Json }
import ./terms { Term }

// What the hands do.
pub data Form { handshape: Term, location: Term, movement: Term }
pub Form is Json, Ordered

// A form, and the word that stands for its meaning.
pub data Sign { gloss: Term, form: Form }
pub Sign is Ordered

// A form as a request has it.
pub data TypedForm { handshape: Text, location: Text, movement: Text }
pub TypedForm is Json

pub fn TypedForm.read(self) -> Form {
  Form {
    handshape: terms.read("handshape", @handshape),
    location: terms.read("location", @location),
    movement: terms.read("movement", @movement),
  }
}
