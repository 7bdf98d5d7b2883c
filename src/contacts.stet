// How to reach a driver in an emergency. Only they and the mechanics see it.
import calls { Edit }
import server/backend { Tx, User }
import server/private_rows { Private }
import ./access
import ./state { Contact, DriverFile, State }

export query mine(user: User, db: State) -> Contact { access.contact(db, user, user.id) }

export query of_driver(user: User, db: State, driver_id: Text) -> Contact {
  access.contact(db, user, driver_id)
}

export mutation update(user: User, edit db: State, edit tx: Tx, change: Edit<Contact>) -> Contact {
  contact = change.over(access.contact(db, user, user.id))
  db.contacts.put(tx.user_id, Private(tx.user_id, DriverFile { contact }))
  contact
}
