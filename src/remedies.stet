// Booking makeups and sit-outs. They usually come with an absence, but a changed program can leave
// a singer short without one. outlook.stet works out what to choose from, and releasing.stet undoes
// a booking.
part outlook, releasing

import calls { Seen }
import time { Date }
import server/backend { Now, Tx, User }
import ../share/makeups
import ../share/makeups { Remedy }
import ../share/readiness { Singer }
import ../share/season { Piece, Rehearsal, Season }
import ./access
import ./dates
import ./facts
import ./lemmas
import ./news { Fact, Meeting }
import ./reading
import ./state { State }

export mutation arrange(
  user: User,
  edit db: State,
  edit tx: Tx,
  seen: Seen<Outlook>,
  remedy: Remedy,
) {
  access.permit(user, :manage)
  current = outlook(user, db, tx.now, seen.value.singer.id)
  seen.check_unchanged(current)
  if remedy == Remedy {} {
    fail calls.invalid("Choose a makeup, or a piece to sit out.")
  }

  save(edit db, tx.now, current.singer, remedy, for_absence: none)
  news.tell(edit tx, current.singer.id, news_of(remedy))
}

pub fn news_of(remedy: Remedy) -> List<Fact> {
  remedy.makeups.map(id => Fact.makeup(id, true))
    + remedy.sit_outs.map(id => Fact.sit_out(id, true))
}

pub fn save(edit db: State, now: Moment, singer: Singer, remedy: Remedy, for_absence: Text?) {
  for id in remedy.makeups {
    saved = db.rehearsals.get(id) else fail calls.not_found("That rehearsal has been deleted.")
    if not makeups.is_open_to(reading.rehearsal(id, saved, db.choir.local_time(now)), singer) {
      fail calls.invalid(
        "The rehearsal on {dates.of_rehearsal(db, saved)} isn't open to {singer.name} as a makeup."
      )
    }

    if db.has_stretch_on(singer.id, saved.date, :excused) {
      fail calls.invalid("{dates.in_words(saved.date)} is in {singer.name}'s time away.")
    }

    db.makeups.put((singer.id, id), state.Arrangement { for_absence })
  }

  for id in remedy.sit_outs {
    piece = db.pieces.get(id) else fail calls.not_found("That piece has been deleted.")
    if not piece.voices.has(singer.voice) {
      counted = reading.named_pieces(db, db.choir.local_time(now).date)
      title = counted.first_where(it => it.id == id)?.title else piece.title
      fail calls.invalid("{singer.name} doesn't sing in {title}.")
    }

    db.sit_outs.put((singer.id, id), state.Arrangement { for_absence })
  }
}
