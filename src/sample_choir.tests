// The choir that the scenes use. They start on Monday, March 1, and the concert is on April 10.
// A star marks an optional rehearsal. The counts in the tests are worked out by hand from this.
//
//                       Feb  March
//                Needs  23   2   9  13*  16  20*  23  25  27*
//   Ave verum      3     x   x   x        x                x
//   Cantique       4     x       x   x    x   x    x
//   Shenandoah     2         x   x            x            x
//   Lift (SA)      2         x                         x
//                                                     SA  TB
import calls { Edit, Seen }
import time { Date, TimeOfDay }
import server/scenarios { TestClient, move_clock }
import ../share/makeups { Remedy }
import ../share/season { Pick, Rehearsal, RehearsalDetails, Season }
import ../share/values { Voice }
import ./absences { Absence, Record }
import ./account { signed_in }
import ./cases { Case }
import ./concerts { ConcertDetails }
import ./desk { Answer, Request }
import ./people { Profile, invited }
import ./pieces { PieceDetails }
import ./rehearsals
import ./remedies { Outlook, Subject }
import ./time_away

// Ann is an alto, and Bo is a bass.
pub data SampleChoir {
  secretary: TestClient,
  ann: TestClient,
  ann_id: Text,
  bo: TestClient,
  bo_id: Text,
}

pub fn SampleChoir.new() -> SampleChoir {
  secretary = signed_in("secretary")
  add_season(secretary)
  SampleChoir.with_singers(secretary)
}

pub fn SampleChoir.with_singers(secretary: TestClient) -> SampleChoir {
  ((ann, ann_id), (bo, bo_id)) = (invited("Ann"), invited("Bo", voice: :bass))
  SampleChoir { secretary, ann, ann_id, bo, bo_id }
}

pub fn add_season(secretary: TestClient) {
  concert = secretary.send(Server.concerts.add(ConcertDetails {
    title: "Spring Concert",
    date: date_of(4, 10),
  }))

  [ave, cantique, shenandoah, lift] = [
    PieceDetails { title: "Ave verum", composer: "Mozart", needed: 3 },
    PieceDetails { title: "Cantique", composer: "Fauré", needed: 4 },
    PieceDetails { title: "Shenandoah", composer: "Traditional", needed: 2 },
    PieceDetails { title: "Lift", composer: "Mendelssohn", needed: 2, voices: [:soprano, :alto] },
  ].map(details => secretary.send(Server.pieces.add(concert, details))) else panic("there are four")

  for details in [
    evening(date_of(2, 23), [ave, cantique]),
    evening(march(2), [ave, shenandoah, lift]),
    evening(march(9), [ave, cantique, shenandoah]),
    evening(march(16), [ave, cantique]),
    evening(march(23), [cantique]),
    evening(march(25), [lift], voices: [:soprano, :alto]),
    evening(march(13), [cantique], is_optional: true),
    evening(march(20), [cantique, shenandoah], is_optional: true),
    evening(march(27), [ave, shenandoah], is_optional: true, voices: [:tenor, :bass]),
  ] {
    secretary.send(Server.rehearsals.add(details, 1))
  }
}

pub fn date_of(month: Int, day: Int) -> Date { Date.of(2027, month, day) else panic("no such day") }
pub fn march(day: Int) -> Date { date_of(3, day) }
pub fn hour(number: Int) -> TimeOfDay { TimeOfDay.of(number, 0, 0) else panic("no such hour") }

pub fn evening(
  date: Date,
  program: List<Text>,
  is_optional: Bool = false,
  voices: List<Voice> = [:soprano, :alto, :tenor, :bass],
) -> RehearsalDetails {
  RehearsalDetails {
    date,
    starts: hour(19),
    ends: hour(21),
    place: "Parish hall",
    is_optional,
    voices,
    program,
  }
}

// A rehearsal with no program, on that day of March.
pub fn morning(day: Int, is_optional: Bool = false) -> RehearsalDetails {
  RehearsalDetails { ..evening(march(day), [], is_optional), starts: hour(10), ends: hour(12) }
}

pub fn SampleChoir.season(self) -> Season { @secretary.send(Server.rehearsals.current()) }

// The rehearsal on that day of March.
pub fn SampleChoir.rehearsal(self, day: Int) -> Rehearsal {
  @season().rehearsals.first_where(it => it.date == march(day)) else panic("there's none that day")
}

// `rehearsal` then gives this one for that day.
pub fn SampleChoir.add_morning(self, day: Int, is_optional: Bool = false) {
  @secretary.send(Server.rehearsals.add(morning(day, is_optional), 1))
}

pub fn SampleChoir.cancel(self, day: Int) {
  @secretary.send(Server.rehearsals.set_canceled(Seen.of(@rehearsal(day)), true))
}

pub fn SampleChoir.restore(self, day: Int) {
  @secretary.send(Server.rehearsals.set_canceled(Seen.of(@rehearsal(day)), false))
}

pub fn SampleChoir.ids(self, days: [Int]) -> List<Text> { days.map(day => @rehearsal(day).id) }

pub fn SampleChoir.picks(self, days: [Int]) -> List<Pick> {
  days.map(day => @rehearsal(day).pick())
}

pub fn SampleChoir.ann_asks(self, days: [Int]) {
  @ann.send(Server.absences.ask(@ann_id, @picks(days), [], "Hospital visit"))
}

pub fn SampleChoir.ann_asks_away(self, first: Int, last: Int) {
  @ann.send(Server.time_away.ask(@ann_id, march(first), march(last), [], "Abroad"))
}

// The earliest that she has.
pub fn SampleChoir.anns_stretch(self) -> Absence {
  @anns_record().absences.first_where(it => it.stretch is not none) else panic("she has none")
}

pub fn SampleChoir.end_anns_stretch(self, by: TestClient, last: Int) {
  by.send(Server.time_away.end_early(Seen.of(@anns_stretch()), march(last)))
}

pub fn SampleChoir.anns_record(self) -> Record { @ann.send(Server.absences.record(@ann_id)) }

pub fn SampleChoir.piece_id(self, title: Str) -> Text {
  @season().pieces.first_where(it => it.title == title)?.id else panic("there's no such piece")
}

pub fn SampleChoir.change(self, day: Int, make_edit: fn(edit RehearsalDetails)) {
  @change_rehearsal(@rehearsal(day), make_edit)
}

pub fn SampleChoir.change_rehearsal(
  self,
  rehearsal: Rehearsal,
  make_edit: fn(edit RehearsalDetails),
) {
  var changed = rehearsal.details()
  make_edit(edit changed)
  _ = @secretary.send(Server.rehearsals.update(rehearsal.id, Edit.of(rehearsal.details(), changed)))
}

pub fn SampleChoir.set_program(self, day: Int, titles: [Str]) {
  program = titles.map(it => @piece_id(it))
  @change(day, it => { it.program = copy program })
}

pub fn SampleChoir.move(self, day: Int, to: Int) {
  @change(day, it => { it.date = march(to) })
}

pub fn SampleChoir.anns_outlook(self) -> Outlook {
  @secretary.send(Server.remedies.outlook(@ann_id))
}

// Each piece that's short, with how many rehearsals the singer has of it.
fn gaps_in(outlook: Outlook) -> List<Text> {
  outlook.shortfalls.map(it => "{it.piece.title} {it.count}")
}

pub fn SampleChoir.anns_gaps(self) -> List<Text> { gaps_in(@anns_outlook()) }
pub fn warnings(case: Case) -> List<Text> { gaps_in(case.outlook) }

pub fn SampleChoir.arrange_for_ann(self, remedy: Remedy) {
  @secretary.send(Server.remedies.arrange(Seen.of(@anns_outlook()), remedy))
}

pub fn SampleChoir.release_anns(self, subject: Subject) {
  listed =
    @anns_record().arrangements.first_where(it => it.subject == subject) else panic("she has none")
  @secretary.send(Server.remedies.release(Seen.of(listed)))
}

pub fn SampleChoir.requests(self) -> List<Request> { @secretary.send(Server.desk.page(1)).requests }

pub fn SampleChoir.open(self, request: Request) -> Case {
  @secretary.send(Server.desk.case_for(request.absence.singer_id, request.absence.id))
    else panic("a request on the desk can be opened")
}

// The first request that's waiting for that day, or for time away from it.
pub fn SampleChoir.case(self, day: Int) -> Case {
  @open(@requests().first_where(it => it.date == march(day)) else panic("nobody has asked"))
}

pub fn SampleChoir.answer(self, day: Int, given: Answer) {
  @secretary.send(Server.desk.answer(Seen.of(@case(day)), given, ""))
}

pub fn SampleChoir.edit_person(self, id: Str, make_edit: fn(edit Profile)) {
  listed = @secretary.send(Server.people.list()).first_where(it => it.id == id) else never
  var changed = copy listed.profile
  make_edit(edit changed)
  _ = @secretary.send(Server.people.update(id, Edit.of(listed.profile, changed)))
}

pub fn SampleChoir.set_voice(self, id: Str, voice: Voice) {
  @edit_person(id, it => { it.voice = voice })
}

// This goes by the time that a scene starts, so it's only for the first move of the clock.
pub fn skip_to(day: Int, time: Duration) { move_clock((day - 1) * 24h + time - 9h) }

// Selectors for choosing a makeup: the day of each suggestion, or of each other rehearsal, and then
// its badges.
pub const suggested = "fieldset > .choice b, fieldset > .choice .badge"
pub const others = "details .choice b, details .choice .badge"
