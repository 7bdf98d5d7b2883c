// What staff and admins do to other people's accounts. Each can change those of a lower rank, and
// admins can also demote or disable each other. Nobody can change their own, so an admin is always
// left.
//
// Nothing here sets a password or an address, since whoever can do that can sign in as anyone, and
// read what's private to them. People choose their own passwords, by a link that's mailed to them.
import calls
import server/backend { After, Now, Staff, Tx }
import server/members
import server/password_reset
import ../share/parties { Hold }
import ./account
import ./account { UserName }
import ./account_mail
import ./moves
import ./roles
import ./roles { Role }
import ./state { database, State }

// If the role went to whoever joined first, a stranger could take over a new server. If no admin
// can sign in, a new ADMIN_EMAIL adds another, who can then disable the old ones.
pub fn add_first_admin() {
  members.add_admin_from_env_with(
    "ADMIN_EMAIL",
    "ADMIN_PASSWORD",
    database,
    Role.admin.rank(),
    (draft, admin) => { draft.state.names.insert(admin.id, "Admin") },
  )
}

// What would be lost if someone were disabled. A driver who is out stays on the watch, but can no
// longer make their `own_report`.
pub type Loss = no_trip | trip | trip_and_convoy | own_report

fn loss_of(db: State, id: Str) -> Loss {
  (_, convoy) = db.place_of(id) else {
    if db.waiting.has(id) { return :trip }
    return if db.is_out(id) { :own_report } else { :no_trip }
  }

  if convoy.without(id) is none { :trip_and_convoy } else { :trip }
}

pub data Person {
  key id: Text,
  name: Text,
  email: Text,
  role: Role,
  is_invited: Bool,
  is_disabled: Bool,
  may_change: Bool,
  loss: Loss,
  hold: Hold?,  // They can't be disabled until a mechanic says whether they left.
}

export query list(staff: Staff, now: Now) -> List<Person> {
  today = database.state().today(now)
  database.members().list().items.map(member => Person {
    id: member.id,
    name: account.name_of(database.state(), member.id),
    email: member.name,
    role: roles.with_rank(member.role),
    is_invited: member.invited,
    is_disabled: member.disabled,
    may_change: member.role < staff.role
      or (member.role == staff.role and staff.role >= Role.admin.rank() and member.id != staff.id),
    loss: loss_of(database.state(), member.id),
    hold: database.state().hold_on(member.id, today),
  })
}

// Adds a member, and mails them a link. Until they've used it, inviting them again sends a new one.
// Checking the mail settings needs a port, which a transaction can't use. So this returns `After`,
// and Invitation's `save` is the transaction.
export mutation invite(_: Staff, name: UserName, email: Text, role: Role) -> After<Invitation, ()> {
  account_mail.check_can_send()
  After(Invitation { name, email, role })
}

data Invitation { name: UserName, email: Text, role: Role }

Invitation is backend.Change {
  fn save(self, staff: Staff, edit db: State, edit tx: Tx) {
    if @role is not :driver { roles.check_at_least(staff.role, :admin) }
    member = password_reset.invite(edit tx, @email, members.as_staff(staff), database)
    members.set_role(edit tx, member.id, @role.rank(), members.as_staff(staff), database)
    db.names.put(member.id, @name)
  }
}

// Removes someone who hasn't accepted, which ends their link and frees their address.
export mutation withdraw(staff: Staff, edit db: State, edit tx: Tx, id: Text) {
  members.withdraw_invitation(edit tx, id, members.as_staff(staff), database)
  db.names.remove(id)
}

export mutation set_role(staff: Staff, edit _db: State, edit tx: Tx, id: Text, role: Role) {
  roles.check_at_least(staff.role, :admin)
  members.set_role(edit tx, id, role.rank(), members.as_staff(staff), database)
}

// For someone who has left. They're signed out and can't sign in. Their trip goes, so that nobody
// counts on their company, and their other rows stay. `told` is the loss that whoever is disabling
// them was warned of, so a call that names none can't delete a trip.
export mutation set_disabled(
  staff: Staff,
  edit db: State,
  edit tx: Tx,
  id: Text,
  is_disabled: Bool,
  told: Loss = :no_trip,
) {
  claim identical(db.convoys, old db.convoys) or moves.only_takes_out(old db, db, id)

  // Nothing is lost that they weren't warned of.
  claim if succeeds and (old db).is_valid() and told is :no_trip { db.has_same_trips(old db) }
  claim if succeeds and told is not :trip_and_convoy {
    every convoy_id: Text {
      if (old db.convoys).row(convoy_id) is not none { db.convoys.row(convoy_id) is not none }
    }
  }

  if is_disabled {
    members.disable(edit tx, id, members.as_staff(staff), database)
  } else {
    members.enable(edit tx, id, members.as_staff(staff), database)
  }

  if tx.members.get(id)?.disabled == true {
    moves.check_not_held(db, tx.now, id)
    if loss_of(db, id) != told {
      fail calls.invalid(
        "Their trip or convoy has changed since you were asked. Have another look."
      )
    }

    moves.remove_trip(edit db, id)
  }
}
