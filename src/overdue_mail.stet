// Tells the mechanics and admins of each driver who becomes overdue.
import error
import json { Json }
import logging
import smtp
import time { Date }
import server/jobs
import server/mail
import server/saved_state { Tx }
import ../share/days { long_day_label }
import ../share/wording { vehicle_label }
import ./access
import ./account
import ./departures
import ./mail_settings { Mailer }
import ./state { Crossing, State, database }

// One mail, to one reader.
data Notice { reader_id: Text, departure_id: Text, driver_id: Text, due: Date }

Notice is Json { is_saved = true }

data Notices {}

Notices is jobs.Queue {
  name = "overdue"
  Value = Notice
}

// A driver's row can't hold the moment at which they'll be overdue, since the time zone may change.
pub fn keep_looking() {
  jobs.every(database, "look for overdue drivers", 5m, queue_notices)
}

// The mails are queued in the change that notes them, so a crash can't come between the two.
fn queue_notices(edit db: State, edit tx: Tx) {
  for driver_id in db.crossings.all_by(it => it.due).before(db.today(tx.now)).keys() {
    var crossing = db.crossings.get(driver_id) else panic("it's in the index")
    due = crossing.progress.due
    if crossing.mailed.has(due) { continue }
    for reader in tx.members.list().items.filter(access.hears_of_overdue) {
      notice = Notice { reader_id: reader.id, departure_id: crossing.departure_id, driver_id, due }
      Notices {}.add(edit tx, reader.id, notice)
    }

    crossing.mailed.push(due)
    db.crossings.put(driver_id, crossing)
  }
}

// Sends the queued mails until the server stops. Without the settings, they stay queued.
pub fn keep_sending() {
  mailer = mail_settings.mailer() catch e {
    logging.warn("nobody will be mailed about overdue drivers, since mail can't be sent: {e}")
    return
  }

  Notices {}.run_calls(database, :one_peer, job => send(mailer, job.value), options: jobs.Options {
    give_up: :not_ever,
  })
}

// If this fails, it's called again later.
fn send(mailer: Mailer, notice: Notice) {
  reader = database.members().get(notice.reader_id) else return
  if not access.hears_of_overdue(reader) { return }
  address =
    smtp.Address.parse_international(reader.name) else fail error.other("that's no email address")
  (subject, text) = wording(database.state(), notice)
  message = smtp.Mail {
    sender: smtp.Mailbox { name: "", address: mailer.sender },
    to: [smtp.Mailbox { name: "", address }],
    subject,
    text,
  }

  with mail.Transport = mailer.relay { jobs.require_sent(mail.try_send("", message)) }
}

fn wording(db: State, notice: Notice) -> (Text, Text) {
  departure = departures.logged(db, notice.departure_id)
  name = account.name_of(db, notice.driver_id)
  lines: List<Text> = [
    "{name} hasn't reported in.",
    "",
    "Vehicle: {vehicle_label(departure.trip_of(notice.driver_id).plan.vehicle)}",
    "Track: {departure.route_label()}",
    "Left: {long_day_label(departure.day())}",
    "Due: {long_day_label(notice.due)}",
    "",
    "Nobody has called for help. See \"Out on the track\" in Workshop for the latest.",
  ]

  // A subject with a line break in it could never be sent.
  subject = if name.has_controls() { "A driver is overdue" } else { "{name} is overdue" }
  (subject, "{lines.join("\n")}\n")
}
