// The mail that tells a player that a print is waiting for them.
import error
import json { Json }
import smtp
import server/backend { Tx, User }
import server/jobs
import server/mail
import ./access
import ./mail_settings { Mailer }
import ./print { Turn }
import ./state { State, database }

// A club that's playing together at the same time gets no mail.
const delay = 15m

data Reminder { print_id: Text, member_id: Text, turn_number: Int }
Reminder is Json { is_saved = true }

data Reminders {}

Reminders is jobs.Queue {
  name = "reminders"
  Value = Reminder
}

export query is_wanted(user: User, db: State) -> Bool { not db.unreminded.has(user.id) }

export mutation set_wanted(user: User, edit db: State, wanted: Bool) {
  if wanted { db.unreminded.remove(user.id) } else { db.unreminded.put(user.id, true) }
}

// Call this in the change that gives someone a turn.
pub fn schedule(edit tx: Tx, print_id: Str, turn: Turn) {
  reminder = Reminder { print_id, member_id: turn.member_id, turn_number: turn.number }
  Reminders {}.add(edit tx, turn.member_id, reminder)
}

// Sends them until the server stops. account_mail logs what's wrong with the settings.
pub fn send_all() {
  (mailer, site_url) = (mail_settings.mailer(), mail_settings.site_url()) catch _ { return }
  Reminders {}.run_calls(database, :one_peer, job => send(mailer, site_url, job))
}

// Everything is looked up as the mail is due, since the turn may have been taken by then.
fn send(mailer: Mailer, site_url: Href, job: jobs.Job<Reminder>) {
  time_left = job.added_at + delay - Clock.now()
  if time_left > 0s { fail jobs.again_in(time_left) }

  Reminder { print_id, member_id, turn_number } = job.value
  db = database.state()
  title = access.title_for_reminder(db, member_id, print_id, turn_number) else return
  member = database.members().get(member_id) else return
  if member.disabled or db.unreminded.has(member_id) { return }

  address =
    smtp.Address.parse_international(member.name) else fail jobs.give_up(error.other("bad address"))
  link: Href = "{site_url}/prints/{print_id}"
  settings: Href = "{site_url}/account"
  message = smtp.Mail {
    sender: smtp.Mailbox { name: "One Block, Many Colors", address: mailer.sender },
    to: [smtp.Mailbox { name: "", address }],
    subject: "It's your turn at the press",
    text: "The block for \"{title}\" is waiting for you.\n\n{link}\n\nTo stop these emails, go to {settings}\n",
  }

  with mail.Transport = mailer.relay {
    jobs.require_sent(mail.try_send(job.idempotency_key, message))
  }
}
