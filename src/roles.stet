// Who may do what. Each role includes the ones before it.
import error
import json { Json }
import server/saved_state { Tx }
import server/verbs

// An account stores its role's rank, so a rank has to keep its meaning.
pub table Role | rank: Int {
  contributor  | 0
  researcher   | 1
  editor       | 2
  admin        | 3
}

pub Role is Json

pub fn with_rank(rank: Int) -> Role {
  Role.all.first_where(role => role.rank == rank) else panic("an account has one of these ranks")
}

// The callers of staff routes.
pub type Researcher = verbs.HasRole<Text, 1>
pub type Editor = verbs.HasRole<Text, 2>

pub fn acts_as(tx: Tx, role: Role) -> Bool {
  // The rules and the routes both call this, so only these would notice a mistake in the ranks.
  claim if role is :researcher { result == (tx.role >= 1) }
  claim if role is :editor { result == (tx.role >= 2) }
  claim if role is :admin { result == (tx.role >= 3) }

  tx.role >= role.rank
}

// A route's caller is admitted before its change begins. This asks again inside the change, where
// the rules' proofs can see it.
pub fn permit(tx: Tx, role: Role) {
  if not acts_as(tx, role) { fail error.forbidden("That takes the role of {role}.") }
}

// Whether someone besides the caller is an admin. Members have no index by role, so this passes
// over the rest, `batch_size` at a time.
pub fn has_other_admin(tx: Tx, batch_size: Int = 1_000) -> Bool {
  var from = ""
  loop {
    batch = tx.members.list(from, batch_size)
    if batch.items.any(member => member.role == Role.admin.rank and member.id != tx.user_id) {
      return true
    }

    from = batch.next else return false
  }
}
