// Who may do what. Each role includes the ones before it.
import error
import json { Json }
import server/saved_state { Tx }
import server/verbs

// An account stores its role's rank, so a rank has to keep its meaning.
pub table Role | rank: Int {
  contributor  | 0
  researcher   | 1
  editor       | 2
  admin        | 3
}

pub Role is Json

// The callers of staff routes.
pub type Researcher = verbs.HasRole<Text, 1>
pub type Editor = verbs.HasRole<Text, 2>

pub fn acts_as(tx: Tx, role: Role) -> Bool {
  claim result == (tx.role >= role.rank)

  tx.role >= role.rank
}

// A route's caller is admitted before its change begins. This asks again inside the change, where
// the rules' proofs can see it.
pub fn permit(tx: Tx, role: Role) {
  if not acts_as(tx, role) { fail error.forbidden("That takes the role of {role}.") }
}
