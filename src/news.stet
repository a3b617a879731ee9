// The email that tells people of a request or an answer. It never has a reason or a reply in it,
// since a mailbox may be shared.
import error
import json { Json }
import smtp
import server/backend { Tx }
import server/jobs
import server/mail
import ./mail_settings
import ./roles { Role }
import ./state { database }

data Letter { member_id: Text, subject: Text, text: Text }
Letter is Json { is_saved = true }

data Outbox {}

Outbox is jobs.Queue {
  name = "news"
  Value = Letter
}

// The letter is saved with the change that it reports. Nobody is told what they did themselves.
pub fn tell(edit tx: Tx, member_id: Str, subject: Str, lines: [Text]) {
  if member_id == tx.user_id { return }
  Outbox {}.add(edit tx, member_id, Letter { member_id, subject, text: lines.join("\n") })
}

pub fn tell_secretaries(edit tx: Tx, subject: Str, lines: [Text]) {
  secretaries = tx.members.list().items.filter(it => it.role == Role.secretary.rank())
  for secretary in secretaries { tell(edit tx, secretary.id, subject, lines) }
}

// Runs until the server stops.
pub fn send_letters() { Outbox {}.run_calls(database, :one_peer, send) }

fn send(job: jobs.Job<Letter>) {
  member = database.members().get(job.value.member_id) else return
  if member.disabled { return }
  mailer = mail_settings.mailer()
  address =
    smtp.Address.parse_international(member.name) else fail jobs.give_up(error.other("bad address"))
  email = smtp.Mail {
    sender: smtp.Mailbox { name: "", address: mailer.sender },
    to: [smtp.Mailbox { name: "", address }],
    subject: job.value.subject,
    text: "{job.value.text}\n\n{mail_settings.site_url()}\n",
  }

  with mail.Transport = mailer.relay {
    jobs.require_sent(mail.try_send(job.idempotency_key, email))
  }
}
