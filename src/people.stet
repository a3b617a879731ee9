// What the secretary does to people's accounts. Secretaries can demote or disable each other, but
// not themselves, so one is always left.
//
// Nothing here sets a password or an address, since whoever can do that can sign in as anyone, and
// read what's private to them. People choose their own passwords, by a link that's mailed to them.
import calls { Edit }
import time
import zone { LocalTime }
import server/backend { After, Staff, Tx }
import server/members
import server/password_reset
import ../share/values { Voice }
import ../share/voices { Cutoff }
import ./absences
import ./account { UserName }
import ./account_mail
import ./facts
import ./roles
import ./roles { Role }
import ./state { database, Seat, State }

// If the role went to whoever joined first, a stranger could take over a new server. If no
// secretary can sign in, a new ADMIN_EMAIL adds another, who can then disable the old ones.
pub fn add_first_secretary() {
  members.add_admin_from_env_with(
    "ADMIN_EMAIL",
    "ADMIN_PASSWORD",
    database,
    Role.secretary.rank(),
    (draft, member) => {
      draft.state.people.insert(member.id, state.Person { name: "Secretary" })
    },
  )
}

// `singing_since` says what a blank `since` means. `voice_from` backdates the voice, and is only
// for the save that it comes with.
pub data Profile {
  name: UserName,
  role: Role,
  voice: Voice?,
  since: time.Date?,
  voice_from: time.Date? = none,
}

// `last_since` is the profile's `since`, but it outlasts their part.
pub data Person {
  key id: Text,
  email: Text,
  profile: Profile,
  last_since: time.Date?,
  is_invited: Bool,
  is_disabled: Bool,
  is_me: Bool,
}

fn profile_of(saved: state.Person, rank: Int) -> Profile {
  Profile {
    name: saved.name,
    role: roles.with_rank(rank),
    voice: saved.seat?.voice,
    since: saved.seat?.since,
  }
}

// A blank date means today for a first part, and in an edit that changes neither role nor voice,
// where clearing it is itself the change. Otherwise it keeps the date that they have or had.
// `before_edit` is none for an invitation. The hints in person_forms.stet have to agree with this.
fn Profile.singing_since(
  self,
  saved: state.Person,
  before_edit: Profile?,
  today: time.Date,
) -> time.Date {
  if @since is some(given) { return given }
  if before_edit is some(was) and (was.role, was.voice) == (@role, @voice) { return today }
  saved.latest_seat()?.since else today
}

fn Profile.seat(self, since: time.Date) -> Seat? {
  match (@role, @voice) {
    (:singer | :secretary, some(voice)) => Seat { voice, since }
    (:singer, none) => fail calls.invalid("Choose the part that they sing.", field: "voice")
    else => none
  }
}

fn Profile.applied_to(
  self,
  saved: state.Person,
  since: time.Date,
  clock: LocalTime,
) -> state.Person {
  // The new voice is for the rehearsals from the date that's given, or else for those that haven't
  // begun. The others keep the voice that they had, or the lack of one, unless it's a first part.
  claim if succeeds {
    every it: state.Rehearsal {
      if (if @voice_from is some(date) { date <= it.date } else { not it.has_begun(clock) }) {
        result.voice_at(it.date, it.starts) == result.seat?.voice
      } else if saved.has_had_part() {
        result.voice_at(it.date, it.starts) == saved.voice_at(it.date, it.starts)
      }
    }
  }

  cutoff = match @voice_from {
    none => Cutoff { date: clock.date, time: clock.time }
    some(date) if date <= clock.date => Cutoff { date }
    some(_) => fail calls.invalid("That date can't be after today.", field: "voice_from")
  }

  var person = state.Person { ..copy saved, name: @name }
  person.take_seat(@seat(since), cutoff)
  person
}

fn Profile.save(self, edit db: State, id: Str, before_edit: Profile?, clock: LocalTime) {
  // With no new date, nobody becomes expected at a rehearsal that has begun, or stops being. A
  // first part is left out, since it counts from the start of its day. So is an edit that clears
  // the date and keeps the role and voice, since that makes today the new date.
  spec is_same_part = before_edit is some(was) and was.role == @role and was.voice == @voice
  claim if succeeds
      and (old db).people.row(id)?.latest_seat() is some(seat)
      and ((@since is none and not is_same_part) or @since == some(seat.since))
      and @voice_from is none {
    facts.keeps_the_past(db, old db, clock)
  }

  saved = db.people.get(id) else state.Person { name: @name }
  since = @singing_since(saved, before_edit, clock.date)
  db.people.put(id, @applied_to(saved, since, clock))
}

fn saved_person(db: State, id: Str) -> state.Person {
  db.people.get(id) else fail calls.not_found("That person is no longer listed.")
}

export query list(staff: Staff) -> List<Person> {
  database.members().list().items.filter_map(member => {
    saved = try database.state().people.get(member.id)
    Person {
      id: member.id,
      email: member.name,
      profile: profile_of(saved, member.role),
      last_since: saved.latest_seat()?.since,
      is_invited: member.invited,
      is_disabled: member.disabled,
      is_me: member.id == staff.id,
    }
  })
}

// Adds a member, and mails them a link. Until they've used it, inviting them again sends a new one.
// Checking the mail settings needs a port, which a transaction can't use. So this returns `After`,
// and Invitation's `save` is the transaction.
export mutation invite(_: Staff, email: Text, profile: Profile) -> After<Invitation, ()> {
  account_mail.check_can_send()
  After(Invitation { email, profile })
}

data Invitation { email: Text, profile: Profile }

Invitation is backend.Change {
  fn save(self, staff: Staff, edit db: State, edit tx: Tx) {
    member = password_reset.invite(edit tx, @email, members.as_staff(staff), database)
    members.set_role(edit tx, member.id, @profile.role.rank(), members.as_staff(staff), database)
    clock = db.choir.local_time(tx.now)
    @profile.save(edit db, member.id, before_edit: none, clock: clock)
  }
}

// Removes someone who hasn't accepted, which ends their link and frees their address.
export mutation withdraw(staff: Staff, edit db: State, edit tx: Tx, id: Text) {
  members.withdraw_invitation(edit tx, id, members.as_staff(staff), database)
  db.people.remove(id)
  for key in db.absences.all().under(id).keys() { db.remove_absence(key) }
  for key in db.stretches.all().under(id).keys() {
    invariant every other: (Text, Text) {
      db.stretches.row(other) is none
        or identical(db.stretches.row(other), (old db).stretches.row(other))
    }

    db.remove_stretch(key)
  }

  for key in db.makeups.all().under(id).keys() { db.makeups.remove(key) }
  for key in db.sit_outs.all().under(id).keys() { db.sit_outs.remove(key) }
}

export mutation update(
  staff: Staff,
  edit db: State,
  edit tx: Tx,
  id: Text,
  change: Edit<Profile>,
) -> Profile {
  saved = saved_person(db, id)
  rank = tx.members.get(id)?.role else panic("each person has an account")
  was = profile_of(saved, rank)
  profile = change.over(was)
  if profile.role.rank() != rank {
    if id == staff.id {
      fail calls.forbidden("Only another secretary can change your role.")
    }

    members.set_role(edit tx, id, profile.role.rank(), members.as_staff(staff), database)
  }

  clock = db.choir.local_time(tx.now)
  profile.save(edit db, id, before_edit: was, clock: clock)
  profile_of(saved_person(db, id), profile.role.rank())
}

// For someone who has left. They're signed out and can't sign in, and their rows stay.
export mutation set_disabled(
  staff: Staff,
  edit db: State,
  edit tx: Tx,
  id: Text,
  is_disabled: Bool,
) {
  saved = saved_person(db, id)
  left_at: Moment? = if is_disabled { saved.left_at else tx.now } else { none }
  db.people.put(id, state.Person { ..copy saved, has_left: is_disabled, left_at })
  if is_disabled {
    members.disable(edit tx, id, members.as_staff(staff), database)
  } else {
    members.enable(edit tx, id, members.as_staff(staff), database)
    if saved.left_at is some(left) { absences.excuse_while_gone(edit db, id, left, tx.now) }
  }
}
