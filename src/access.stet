// Who may do what. Everyone who is signed in works for the one laboratory, and may read all of its
// records.
import json { Json }
import server/saved_state { Tx }
import server/verbs

const officer_rank = 1
const admin_rank = 2

// Each role may also do all that the lower ones may. Accounts store the rank, so don't renumber.
pub table Role | rank: Int {
  technician   | 0
  officer      | officer_rank
  admin        | admin_rank
}

pub Role is Json

pub fn Role.of_rank(rank: Int) -> Role {
  Role.all.first_where(role => role.rank == rank) else panic("every account is given a Role's rank")
}

// The caller of a route that's for officers.
pub type Officer = verbs.HasRole<Text, officer_rank>

// The name of the member who is making a change.
pub fn author(tx: Tx) -> Text {
  (tx.members.get(tx.user_id) else panic("the caller is a member")).name
}
