// The rules about people's names and contact details.
part of state

fn check_people_rules(before: State, after: State, edit tx: Tx) {
  only_own_name = after.names.all_changes(before.names, (id, _, _) => id == tx.user_id)
  kept_names =
    tx.keeps_rule("only a mechanic sets someone else's name", only_own_name or is_by_mechanic(tx))
  proved require kept_names

  only_own_contact = after.contacts.all_changes(before.contacts, (id, _, now) => {
    id == tx.user_id and (now is none or now?.owner == id)
  })

  kept_contacts = tx.keeps_rule("only a driver changes their contact details", only_own_contact)
  proved require kept_contacts
}
