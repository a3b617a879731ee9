// What the server saves, and the rules that it follows. Rows are held in memory, and each change is
// synced to a log on disk before the reply is sent.
import time
import tzdata
import zone { LocalTime }
import server/members
import server/saved_state
import server/store
import ../share/values { Title, Voice }
import ./roles { Role }

// A form shows the message that follows each `where`.
pub type UserName = Text
  where not it.is_blank() and it.char_count() <= 100, "Enter a name of up to 100 characters."

pub data Choir { name: Title = "Our choir", zone: Text = "UTC" }

// What the choir's own calendar and clock show at a moment.
pub fn Choir.local_time(self, now: Moment) -> LocalTime {
  (tzdata.load(@zone) else panic("only a known zone is saved")).to_local(now)
}

// A place in the choir. A secretary may have one too, but the conductor doesn't.
pub data Seat { voice: Voice, since: time.Date }
pub data Person { name: UserName, seat: Seat? = none, has_left: Bool = false }

pub data Concert { title: Title, date: time.Date }

pub type State {
  pub choir: Choir = Choir {},
  pub people: store.Table<Text, Person> = store.Table(),     // by account id
  pub concerts: store.Table<Text, Concert> = store.Table(),  // by id
}

pub State is store.Tables

pub const database = saved_state.Database<State>.new()

// Users sign in with an email address that they've shown is theirs. Their session is in a cookie.
pub const store_options: saved_state.Options = saved_state.Options {
  members: members.Options {
    token_transport: :cookie,
    names: :confirmed_emails,
    // This lets a secretary who leaves be removed by another.
    top_role: Role.secretary.rank(),
  },
}

pub State is saved_state.Stored {
  keeps_members = true
  keeps_jobs = true
  staff_role = Role.secretary.rank()  // The lowest rank for an export that takes `Staff`.

  // This runs after every change, whichever mutation, job or sign-up made it. If a rule is broken,
  // nothing is saved. To add a rule, copy one of these, and test it in state.tests.
  fn rules(before: State, after: State, edit tx: saved_state.Tx) {
    // A new table won't compile until it's listed here. Give it a rule, or write `name: _`.
    State { choir, people, concerts } = after

    is_secretary = tx.role == Role.secretary.rank()
    only_joins = people.all_changes(before.people, (id, old_person, person) => {
      id == tx.user_id and old_person is none and person is some(newcomer) and newcomer.seat is none
    })

    tx.guard_rule("only the secretary says who sings which part", is_secretary or only_joins)

    lists_stay = choir == before.choir and concerts.all_changes(before.concerts, (_, _, _) => false)
    tx.guard_rule("only the secretary changes the lists", is_secretary or lists_stay)
  }
}
