// The email that tells people of a request, an answer or a changed makeup. It never has a reason or
// a reply in it, since a mailbox may be shared.
import error
import json { Json }
import smtp
import time
import server/backend { Tx }
import server/jobs
import server/mail
import ../share/season { Rehearsal }
import ../share/values { Status }
import ./mail_settings
import ./reading
import ./roles { Role }
import ./state { database, State }

// When and where a rehearsal is held.
pub data Meeting { date: time.Date, starts: time.TimeOfDay, ends: time.TimeOfDay, place: Text }
pub Meeting is Json

pub fn Meeting.of(rehearsal: Rehearsal) -> Meeting {
  Rehearsal { date, starts, ends, place, .. } = rehearsal
  Meeting { date, starts, ends, place }
}

// What a singer is told about their own plans. Each case has the id of a rehearsal, a piece or a
// stretch.
pub type Fact =
  | request(Text, Status)
  | makeup(Text, is_booked: Bool)
  | sit_out(Text, is_out: Bool)
  | expected(Text, Meeting)
  | called_off(Text)
  | stretch(Text, Status)
  | away_through(Text, time.Date)

pub Fact is Json

fn Fact.is_true(self, db: State, now: Moment, singer_id: Str) -> Bool {
  match self {
    :request(id, status) => db.absences.get((singer_id, id))?.status == status
      and not (status is :declined and is_away(db, singer_id, id))
    :makeup(id, true) =>
      db.makeups.has((singer_id, id)) and call_to(db, now, singer_id, id) is not none
    :makeup(id, false) => not db.makeups.has((singer_id, id))
    :sit_out(id, is_out) => db.sit_outs.has((singer_id, id)) == is_out
    :expected(id, meeting) => call_to(db, now, singer_id, id) == meeting
      and db.absences.get((singer_id, id))?.status is not some(:excused)
      and not is_away(db, singer_id, id)
    :called_off(id) => call_to(db, now, singer_id, id) is none
    :stretch(id, status) => db.stretches.get((singer_id, id))?.status == status
    :away_through(id, last) => db.stretches.get((singer_id, id)) is some(it)
      and it.status is :excused
      and it.days.last == last
  }
}

// Whether the rehearsal is in their granted time away.
fn is_away(db: State, singer_id: Str, id: Str) -> Bool {
  db.rehearsals.get(id) is some(it) and db.has_stretch_on(singer_id, it.date, :excused)
}

// Returns none unless the singer is called to that rehearsal.
fn call_to(db: State, now: Moment, singer_id: Str, id: Str) -> Meeting? {
  rehearsal = reading.rehearsal(id, try db.rehearsals.get(id), db.choir.local_time(now))
  if (try reading.singer(db, singer_id)).is_called(rehearsal) {
    Meeting.of(rehearsal)
  } else {
    none
  }
}

// A letter that has to be tried again can arrive after later ones. So each line has the fact that
// it reports, and is left out once that has stopped being true.
pub data Line { words: Text, fact: Fact }
pub Line is Json

// `text` is sent however late it is.
data Letter { member_id: Text, subject: Text, text: Text = "", lines: List<Line> = [] }
Letter is Json { is_saved = true }

data Outbox {}

Outbox is jobs.Queue {
  name = "news"
  Value = Letter
}

// The letter is saved with the change that it reports. Nobody is told what they did themselves.
fn post(edit tx: Tx, take letter: Letter) {
  if letter.member_id != tx.user_id { Outbox {}.add(edit tx, letter.member_id, letter) }
}

pub fn tell(edit tx: Tx, singer_id: Str, subject: Str, lines: [Line]) {
  post(edit tx, Letter { member_id: singer_id, subject, lines })
}

pub fn tell_secretaries(edit tx: Tx, subject: Str, text: Str) {
  secretaries = tx.members.list().items.filter(it => it.role == Role.secretary.rank())
  for it in secretaries { post(edit tx, Letter { member_id: it.id, subject, text }) }
}

// Runs until the server stops. Each person's letters go one at a time, so that none is overtaken
// while the relay has it.
pub fn send_letters() {
  Outbox {}.run_calls(database, :one_peer, send, options: jobs.Options {
    max_concurrent_per_owner: 1,
  })
}

fn send(job: jobs.Job<Letter>) {
  letter = job.value
  member = database.members().get(letter.member_id) else return
  db = database.state()
  still_true = letter.lines.filter(it => it.fact.is_true(db, Clock.now(), member.id))
  text = letter.text + still_true.map(it => copy it.words).join("\n")
  if member.disabled or text.is_empty() { return }

  mailer = mail_settings.mailer()
  address =
    smtp.Address.parse_international(member.name) else fail jobs.give_up(error.other("bad address"))
  email = smtp.Mail {
    sender: smtp.Mailbox { name: "", address: mailer.sender },
    to: [smtp.Mailbox { name: "", address }],
    subject: letter.subject,
    text: "{text}\n\n{mail_settings.site_url()}\n",
  }

  // There's no key, since a mailbox may hide a second try that has other lines.
  with mail.Transport = mailer.relay { jobs.require_sent(mail.try_send("", email)) }
}
