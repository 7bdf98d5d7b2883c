// Who may see and do what. Queries and mutations get their rows from these functions, and don't
// test the user themselves. Whatever only a mechanic may do is an export that takes `Staff`.
import ./roles { Role }

// An admin can do all that a mechanic can.
pub fn is_mechanic(rank: Int) -> Bool { rank >= Role.mechanic.rank() }

pub fn is_admin(rank: Int) -> Bool { rank >= Role.admin.rank() }
