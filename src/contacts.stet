// How to reach a driver in an emergency. Only they and the mechanics see it.
import calls { Edit }
import error
import server/backend { Tx, User }
import server/private_rows { Private }
import ./access
import ./roles { Role }
import ./state { Contact, DriverFile, State }

export query mine(user: User, db: State) -> Contact { access.contact(db, user, user.id) }

export query of_driver(user: User, db: State, driver_id: Text) -> Contact {
  access.contact(db, user, driver_id)
}

export mutation update(user: User, edit db: State, edit tx: Tx, change: Edit<Contact>) -> Contact {
  contact = change.over(access.contact(db, user, user.id))
  db.contacts.put(tx.user_id, Private(tx.user_id, DriverFile { contact }))
  contact
}

type Outcome = replied(Contact) | refused(calls.CallError) | failed(error.Error)

// Changing a driver's details makes no difference to what another driver gets from this file's
// exports, even in a refusal. Nothing calls this, but `stet prove` proves it.
pub fn keeps_details_secret(
  edit db: State,
  tx: Tx,
  user: User,
  asked_id: Text,
  change: Edit<Contact>,
  owner_id: Text,
  other_details: Contact,
) -> ProofOnly<Bool> fails nothing {
  claim result

  if user.id == owner_id or user.role >= Role.mechanic.rank() { return proof_only(true) }
  before = replies(db, tx, user, asked_id, change)
  db.contacts.put(owner_id, Private(owner_id, DriverFile { contact: other_details }))
  after = replies(db, tx, user, asked_id, change)
  proof_only(identical(before, after))
}

fn replies(
  db: State,
  tx: Tx,
  user: User,
  asked_id: Text,
  change: Edit<Contact>,
) -> (Outcome, Outcome, Outcome) {
  var draft = copy db, draft_tx = copy tx
  (
    outcome(() => mine(user, db)),
    outcome(() => of_driver(user, db, asked_id)),
    // allow(lost-edit): only its reply matters here.
    outcome(() => update(user, edit draft, edit draft_tx, change)),
  )
}

fn outcome(call: fn() -> Contact fails calls.CallError | error.Error) -> Outcome {
  :replied(call() catch failure {
    match failure {
      calls.CallError(refusal) => return :refused(refusal)
      error.Error(problem) => return :failed(problem)
    }
  })
}
