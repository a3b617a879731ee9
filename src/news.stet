// The email that tells people of a request, an answer or a changed makeup. It never has a reason or
// a reply in it, since a mailbox may be shared.
import error
import json { Json }
import smtp
import time
import server/backend { Tx }
import server/jobs
import server/mail
import ../share/season { Rehearsal }
import ../share/values { Status }
import ./mail_settings
import ./news_wording { Reader }
import ./reading
import ./roles
import ./roles { Role }
import ./state { database, State }

// When and where a rehearsal is held.
pub data Meeting { date: time.Date, starts: time.TimeOfDay, ends: time.TimeOfDay, place: Text }
pub Meeting is Json

pub fn Meeting.of(rehearsal: Rehearsal) -> Meeting {
  Rehearsal { date, starts, ends, place, .. } = rehearsal
  Meeting { date, starts, ends, place }
}

// What a singer is told about their own plans, or a secretary about a singer's request. Each case
// has the id of a rehearsal, a piece or a stretch.
pub type Fact =
  | request(Text, Status)
  | makeup(Text, is_booked: Bool)
  | sit_out(Text, is_out: Bool)
  | expected(Text, Meeting)
  | called_off(Text)
  | stretch(Text, Status)
  | away_through(Text, time.Date)
  | asks(singer_id: Text, ids: List<Text>)
  | asks_away(singer_id: Text, id: Text)

pub Fact is Json

// A letter that has to be tried again can arrive after later changes. So a line has no words until
// it's sent. `as_queued` is its rehearsal as it stood when the line was queued, for one that may
// have been moved or deleted by then.
pub data Line { fact: Fact, as_queued: Meeting? = none }

pub Line is Json {
  as_queued as "was"
  removed = ["words"]
}

// Only a letter from an earlier release has `subject` and `text`.
data Letter { member_id: Text, subject: Text = "", text: Text = "", lines: List<Line> = [] }
Letter is Json { is_saved = true }

data Outbox {}

Outbox is jobs.Queue {
  name = "news"
  Value = Letter
}

// ## Who is told

// The letter is saved with the change that it reports. Nobody is told what they did themselves.
fn post(edit tx: Tx, take letter: Letter) {
  if letter.member_id != tx.user_id { Outbox {}.add(edit tx, letter.member_id, letter) }
}

pub fn tell(edit tx: Tx, singer_id: Str, facts: [Fact], as_queued: Meeting? = none) {
  post(edit tx, Letter { member_id: singer_id, lines: facts.map(fact => Line { fact, as_queued }) })
}

pub fn tell_secretaries(edit tx: Tx, fact: Fact) {
  secretaries = tx.members.list().items.filter(it => it.role == Role.secretary.rank())
  for it in secretaries { tell(edit tx, it.id, [copy fact]) }
}

// Tells each singer who has a makeup at that rehearsal, if the change matters to them. Call this
// once the change is saved.
pub fn tell_of_change(db: State, edit tx: Tx, before: Rehearsal) {
  id = before.id
  saved = db.rehearsals.get(id) else panic("a rehearsal that was changed exists")
  after = reading.rehearsal(id, saved, db.choir.local_time(tx.now))
  if before.has_begun and after.has_begun { return }
  for (singer_id, _) in db.makeups.all_with_key(it => it.subject, id).keys() {
    singer = reading.singer(db, singer_id) else continue

    // `singer` shows time away only where they're called now, so it can't speak for `before`.
    if db.has_stretch_on(singer_id, before.date, :excused) { continue }
    fact: Fact = match (singer.is_expected(before), singer.is_expected(after)) {
      (false, false) => continue
      (true, true) if Meeting.of(before) == Meeting.of(after) => continue
      (_, true) => :expected(id, Meeting.of(after))
      (true, false) => :called_off(id)
    }

    tell(edit tx, singer_id, [fact], as_queued: Meeting.of(after))
  }
}

// ## Sending

// Runs until the server stops. Each person's letters go one at a time, so that none is overtaken
// while the relay has it.
pub fn send_letters() {
  Outbox {}.run_calls(database, :one_peer, send, options: jobs.Options {
    max_concurrent_per_owner: 1,
  })
}

fn send(job: jobs.Job<Letter>) {
  letter = job.value
  member = database.members().get(letter.member_id) else return
  reader = Reader { id: member.id, role: roles.with_rank(member.role), now: Clock.now() }
  worded = reader.email_for(database.state(), letter.lines)
  text = letter.text + (worded?.text else "")
  if member.disabled or text.is_empty() { return }

  mailer = mail_settings.mailer()
  address =
    smtp.Address.parse_international(member.name) else fail jobs.give_up(error.other("bad address"))
  email = smtp.Mail {
    sender: smtp.Mailbox { name: "", address: mailer.sender },
    to: [smtp.Mailbox { name: "", address }],
    subject: worded?.subject else letter.subject,
    text: "{text}\n\n{mail_settings.site_url()}\n",
  }

  // There's no key, since a mailbox may hide a second try that has other lines.
  with mail.Transport = mailer.relay { jobs.require_sent(mail.try_send("", email)) }
}
