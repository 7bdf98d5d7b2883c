// Who may see and do what. Every signed-in user sees the whole board, and a driver's mutations only
// look up their own id. Whatever only a mechanic may do is an export that takes `Staff`.
import calls
import server/backend { User }
import server/members { Member }
import server/private_rows
import ./roles { Role }
import ./state { Contact, State }

// An admin can do all that a mechanic can.
pub fn is_mechanic(rank: Int) -> Bool { rank >= Role.mechanic.rank() }

pub fn is_admin(rank: Int) -> Bool { rank >= Role.admin.rank() }

pub fn check_may_report(user_id: Str, rank: Int, driver_id: Str) {
  if user_id != driver_id and not is_mechanic(rank) {
    fail calls.forbidden("Only a mechanic can report for another driver.")
  }
}

// Someone who is only invited has no password yet.
pub fn hears_of_overdue(member: Member) -> Bool {
  is_mechanic(member.role) and not member.disabled and not member.invited
}

// This is the only function that can look inside a saved Contact, as main.stet claims.
pub fn contact(db: State, user: User, driver_id: Str) -> Contact {
  claim succeeds == (user.id == driver_id or user.role >= Role.mechanic.rank())

  if user.id != driver_id and not is_mechanic(user.role) {
    fail calls.forbidden("Only a mechanic can see another driver's details.")
  }

  stored = db.contacts.get(driver_id) else return Contact {}
  stored.read(private_rows.read_as(driver_id))?.contact
    else panic("it's saved under its owner's id")
}
