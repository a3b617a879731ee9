// Takes generated steps on the real server, and on a plain model that's written from NOTES.md. The
// proofs say what's shown for the saved rows. This checks that each step saves the right ones, and
// is accepted just when it should be.
import calls { Edit, Seen }
import server/scenarios
import ../share/makeups { Remedy }
import ../share/season { RehearsalDetails }
import ../share/values { Status }
import ./absences
import ./desk { Answer }
import ./main { play }
import ./rehearsals { Slot }
import ./remedies { Outlook, Subject }
import ./sample_choir { SampleChoir, march }
import ./time_away

type Who = ann | bo

table Work   | title: Str   | needed: Int {
  ave        | "Ave verum"  | 3
  cantique   | "Cantique"   | 4
  shenandoah | "Shenandoah" | 2
  lift       | "Lift"       | 2
}

// With so few, two steps often name the same day.
table Day    | number: Int {
  ninth      | 9
  thirteenth | 13
  sixteenth  | 16
}

// Each stretch of time away is known by its first day. The middle one overlaps the others.
table Span | first: Int | last: Int {
  early    | 8          | 12
  middle   | 9          | 14
  late     | 14         | 20
}

type Step =
  | ask(Who, Day)
  | take_back(Who, Day)
  | answer(Who, Day, is_excused: Bool)
  | reopen(Who, Day)
  | book(Who)
  | unbook(Who)
  | sit_out(Who, Work)
  | sing_again(Who, Work)
  | set_covered(Day, Work, Bool)
  | set_canceled(Day, Bool)
  | ask_away(Who, Span)
  | answer_away(Who, Span, is_excused: Bool)
  | reopen_away(Who, Span)
  | take_back_away(Who, Span)
  | end_early(Who, Span, Day)
  | move  // the 23rd to the 10th, or back

type Steps = List<Step> where it.size <= 16

// ## The model

// `day` is in March, apart from 0, which is the rehearsal in February.
data Evening {
  day: Int,
  program: List<Work>,
  is_optional: Bool = false,
  is_for: List<Who> = [:ann, :bo],
  is_canceled: Bool = false,
}

data Away { who: Who, first: Int, last: Int, status: Status }

data Model {
  evenings: List<Evening> = [
    Evening { day: 0, program: [:ave, :cantique] },
    Evening { day: 2, program: [:ave, :shenandoah, :lift] },
    Evening { day: 9, program: [:ave, :cantique, :shenandoah] },
    Evening { day: 13, program: [:cantique], is_optional: true },
    Evening { day: 16, program: [:ave, :cantique] },
    Evening { day: 20, program: [:cantique, :shenandoah], is_optional: true },
    Evening { day: 23, program: [:cantique] },
    Evening { day: 25, program: [:lift], is_for: [:ann] },
    Evening { day: 27, program: [:ave, :shenandoah], is_optional: true, is_for: [:bo] },
  ],
  requests: Map<(Who, Int), Status> = Map(),
  asked: List<(Who, Day)> = [],  // in the order in which they last asked
  stretches: List<Away> = [],    // in the order in which they were asked for
  makeups: Set<(Who, Int)> = Set(),
  sit_outs: Set<(Who, Work)> = Set(),
}

fn has_part(who: Who, work: Work) -> Bool { who is :ann or work is not :lift }

fn Model.evening(self, day: Day) -> edit Evening {
  @evenings[@evenings.find_where(it => it.day == day.number) else panic("each day has one")]
}

fn Model.is_called(self, who: Who, evening: Evening) -> Bool {
  evening.is_for.has(who)
    and not evening.is_canceled
    and (not evening.is_optional or @makeups.has((who, evening.day)))
}

fn Model.is_away(self, who: Who, day: Int, status: Status) -> Bool {
  @stretches.any(it => it.who == who and it.status == status and it.first <= day <= it.last)
}

fn Model.is_taken(self, who: Who, first: Int, last: Int) -> Bool {
  for day in first..=last {
    if @is_away(who, day, :waiting) or @is_away(who, day, :excused) { return true }
  }

  false
}

fn Model.stretch(self, who: Who, span: Span) -> Int? {
  @stretches.find_where(it => it.who == who and it.first == span.first)
}

fn Model.waiting_stretch(self, who: Who, span: Span) -> Int? {
  @stretches.find_where(it => it.who == who and it.first == span.first and it.status is :waiting)
}

fn Model.can_book(self, who: Who, evening: Evening) -> Bool {
  evening.is_optional
    and evening.is_for.has(who)
    and not evening.is_canceled
    and not @makeups.has((who, evening.day))
    and @requests.get((who, evening.day)) is not some(:excused)
    and not @is_away(who, evening.day, :excused)
}

fn Model.allows(self, step: Step) -> Bool {
  match step {
    :ask(who, day) => @is_called(who, @evening(day))
      and @requests.get((who, day.number)) is none | some(:declined)
      and not @is_taken(who, day.number, day.number)
    :answer(who, day, _) => @is_called(who, @evening(day))
      and @requests.get((who, day.number)) is some(:waiting)
      and not @is_away(who, day.number, :excused)
    :take_back(who, day) | :reopen(who, day) => @requests.has((who, day.number))
    :book(who) => @can_book(who, @evening(:thirteenth))
    :unbook(who) => @makeups.has((who, 13))
    :sit_out(who, work) => has_part(who, work)
    :sing_again(who, work) => @sit_outs.has((who, work))
    :set_covered(_, _, _) | :set_canceled(_, _) | :move => true
    :ask_away(who, span) => not @is_taken(who, span.first, span.last)
    :answer_away(who, span, _) => @waiting_stretch(who, span) is not none
    :take_back_away(who, span) => @stretch(who, span) is not none
    :reopen_away(who, span) => @stretch(who, span) is some(i)
      and not (@stretches[i].status is :declined and @is_taken(who, span.first, @stretches[i].last))
    :end_early(who, span, day) =>
      @stretch(who, span) is some(i) and span.first <= day.number < @stretches[i].last
  }
}

fn Model.apply(edit self, step: Step) {
  match step {
    :ask(who, day) => {
      @requests[(who, day.number)] = :waiting
      @asked.retain(it => it != (who, day))
      @asked.push((who, day))
    }
    :reopen(who, day) => @requests[(who, day.number)] = :waiting
    :answer(who, day, is_excused) => @requests[(who, day.number)] = if is_excused {
      :excused
    } else {
      :declined
    }
    :take_back(who, day) => _ = @requests.swap_remove((who, day.number))
    :book(who) => _ = @makeups.add((who, 13))
    :unbook(who) => {
      _ = @makeups.swap_remove((who, 13))
      if @requests.get((who, 13)) is not some(:excused) { _ = @requests.swap_remove((who, 13)) }
    }
    :sit_out(who, work) => _ = @sit_outs.add((who, work))
    :sing_again(who, work) => _ = @sit_outs.swap_remove((who, work))
    :set_covered(day, work, is_covered) => {
      @evening(day).program.retain(it => it != work)
      if is_covered { @evening(day).program.push(work) }
    }
    :set_canceled(day, is_canceled) => @evening(day).is_canceled = is_canceled
    :ask_away(who, span) => {
      declined = Away { who, first: span.first, last: span.last, status: :declined }
      @stretches.retain(it => it != declined)
      @stretches.push(Away { ..declined, status: :waiting })
    }
    :answer_away(who, span, is_excused) => {
      i = @waiting_stretch(who, span) else never
      @stretches[i].status = if is_excused { :excused } else { :declined }
    }
    :reopen_away(who, span) => @stretches[@stretch(who, span) else never].status = :waiting
    :take_back_away(who, span) => _ = @stretches.remove(@stretch(who, span) else never)
    :end_early(who, span, day) => @stretches[@stretch(who, span) else never].last = day.number
    :move => for edit it in @evenings {
      if it.day is 10 | 23 { it.day = 33 - it.day }
    }
  }
}

fn Model.gap(self, who: Who, work: Work) -> Int {
  if not has_part(who, work) or @sit_outs.has((who, work)) { return 0 }
  attended = @evenings.filter(
    it => @is_called(who, it)
      and @requests.get((who, it.day)) is not some(:excused)
      and not @is_away(who, it.day, :excused)
  )
  max(0, work.needed - attended.count(it => it.program.has(work)))
}

fn Model.outlook(self, who: Who, short: [Work]) -> Figures {
  free = @evenings.filter(
    it => @requests.get((who, it.day)) is not some(:waiting) and not @is_away(who, it.day, :waiting)
  )
  helpful = free.filter(it => @can_book(who, it) and short.any(work => it.program.has(work)))
  Figures {
    gaps: short.map(work => "{work.title} {@gap(who, work)}"),
    suggested: helpful.map(it => it.day),
  }
}

fn Model.desk(self) -> List<(Int, Who, Figures)> {
  var grants = List<(Int, Who, Step)>()
  for it in @stretches.filter(it => it.status is :waiting) {
    span = Span.all.first_where(one => one.first == it.first) else never
    grants.push((it.first, it.who, :answer_away(it.who, span, true)))
  }

  for (who, day) in @asked { grants.push((day.number, who, :answer(who, day, true))) }

  var desk = List<(Int, Who, Figures)>()
  for (day, who, grant) in grants.sorted_by(it => it.0) {
    if not @allows(grant) { continue }
    var granted = copy self
    granted.apply(grant)
    cost = Work.all.filter(work => granted.gap(who, work) > @gap(who, work))
    desk.push((day, who, granted.outlook(who, cost)))
  }

  desk
}

// ## The server

data Figures { gaps: List<Text>, suggested: List<Int> }

fn figures(outlook: Outlook) -> Figures {
  Figures {
    gaps: outlook.shortfalls.map(it => "{it.piece.title} {it.piece.needed - it.count}"),
    suggested: outlook.suggestions.map(it => Int(it.date.day)),
  }
}

fn id_of(sample: SampleChoir, who: Who) -> Text {
  if who is :ann { sample.ann_id } else { sample.bo_id }
}

fn client_of(sample: SampleChoir, who: Who) -> scenarios.TestClient {
  if who is :ann { sample.ann } else { sample.bo }
}

fn outlook_of(sample: SampleChoir, who: Who) -> Outlook {
  client_of(sample, who).send(Server.remedies.outlook(id_of(sample, who)))
}

fn record_of(sample: SampleChoir, who: Who) -> absences.Record {
  client_of(sample, who).send(Server.absences.record(id_of(sample, who)))
}

fn request(sample: SampleChoir, who: Who, day: Day) -> Seen<absences.Absence>? {
  id = sample.rehearsal(day.number).id
  Seen.of(try record_of(sample, who).absences.first_where(it => it.id == id))
}

fn stretch(sample: SampleChoir, who: Who, span: Span) -> Seen<absences.Absence>? {
  Seen.of(
    try record_of(sample, who).absences.first_where(it => it.stretch?.first == march(span.first))
  )
}

fn answer(
  sample: SampleChoir,
  who: Who,
  day: Int,
  is_stretch: Bool,
  is_excused: Bool,
) -> scenarios.Reply? {
  listed = try sample.requests().first_where(it => {
    it.absence.singer_id == id_of(sample, who)
      and it.date == march(day)
      and (it.absence.stretch is not none) == is_stretch
  })

  given: Answer = if is_excused { :excuse(Remedy {}) } else { :decline }
  sample.secretary.post_call(Server.desk.answer(Seen.of(sample.open(listed)), given, ""))
}

fn arrange(sample: SampleChoir, who: Who, remedy: Remedy) -> scenarios.Reply {
  sample.secretary.post_call(Server.remedies.arrange(Seen.of(outlook_of(sample, who)), remedy))
}

fn release(sample: SampleChoir, who: Who, subject: Subject) -> scenarios.Reply? {
  listed = try record_of(sample, who).arrangements.first_where(it => it.subject == subject)
  sample.secretary.post_call(Server.remedies.release(Seen.of(listed)))
}

// Returns none if the server lists nothing to take the step on.
fn send(sample: SampleChoir, step: Step) -> scenarios.Reply? {
  secretary = sample.secretary
  match step {
    :ask(who, day) => client_of(sample, who)
      .post_call(Server.absences.ask(id_of(sample, who), sample.picks([day.number]), [], "Flu"))
    :take_back(who, day) =>
      client_of(sample, who).post_call(Server.absences.take_back(try request(sample, who, day)))
    :answer(who, day, is_excused) => answer(sample, who, day.number, is_stretch: false, is_excused)
    :reopen(who, day) => secretary.post_call(Server.desk.reopen(try request(sample, who, day)))
    :book(who) => arrange(sample, who, Remedy { makeups: sample.ids([13]) })
    :unbook(who) => release(sample, who, :makeup(sample.rehearsal(13).id))
    :sit_out(who, work) => arrange(sample, who, Remedy { sit_outs: [sample.piece_id(work.title)] })
    :sing_again(who, work) => release(sample, who, :sit_out(sample.piece_id(work.title)))
    :set_covered(day, work, is_covered) => {
      slot = Slot {
        rehearsal_id: sample.rehearsal(day.number).id,
        piece_id: sample.piece_id(work.title),
      }

      secretary.post_call(Server.rehearsals.set_covered(slot, is_covered))
    }
    :set_canceled(day, is_canceled) => secretary.post_call(
      Server.rehearsals.set_canceled(Seen.of(sample.rehearsal(day.number)), is_canceled)
    )
    :ask_away(who, span) => client_of(sample, who).post_call(
      Server.time_away.ask(id_of(sample, who), march(span.first), march(span.last), [], "Abroad")
    )
    :answer_away(who, span, is_excused) =>
      answer(sample, who, span.first, is_stretch: true, is_excused)
    :reopen_away(who, span) =>
      secretary.post_call(Server.desk.reopen(try stretch(sample, who, span)))
    :take_back_away(who, span) =>
      client_of(sample, who).post_call(Server.absences.take_back(try stretch(sample, who, span)))
    :end_early(who, span, day) => client_of(sample, who)
      .post_call(Server.time_away.end_early(try stretch(sample, who, span), march(day.number)))
    :move => {
      was = sample.season().rehearsals.first_where(it => [march(10), march(23)].has(it.date))
        else never
      moved = RehearsalDetails { ..was.details(), date: march(33 - was.date.day) }
      secretary.post_call(Server.rehearsals.update(was.id, Edit.of(was.details(), moved)))
    }
  }
}

fn compare(steps: [Step]) {
  sample = SampleChoir()
  var model = Model {}
  for step in steps {
    status = send(sample, step)?.status()
    if model.allows(step) {
      expect status == 200
      model.apply(step)
    } else {
      expect status is none | some(400)
    }

    for who in Who.all {
      short = Work.all.filter(work => model.gap(who, work) > 0)
      expect figures(outlook_of(sample, who)) == model.outlook(who, short)
    }

    desk = sample.requests().map(it => {
      outlook = sample.open(it).outlook
      expect it.shortfalls == outlook.shortfalls
      who: Who = if it.absence.singer_id == sample.ann_id { :ann } else { :bo }
      (Int(it.date.day), who, figures(outlook))
    })

    expect desk == model.desk()
  }
}

// These give the generated steps something to answer and release.
const opening: List<Step> = [
  :book(:ann), :ask(:ann, :ninth), :ask(:ann, :thirteenth), :ask(:ann, :sixteenth),
  :ask(:bo, :ninth),
]

test "the server agrees with a plain model" (steps: Steps) with scenarios {
  set_time_limit(5m)
  play(() => compare(opening + steps))
}

test "it agrees when each kind of step is taken, and then repeated" with scenarios {
  set_time_limit(2m)
  steps: List<Step> = [
    :answer(:ann, :ninth, true),
    :answer(:bo, :ninth, false),
    :ask(:bo, :ninth),
    :answer(:ann, :thirteenth, true),
    :unbook(:ann),
    :book(:ann),
    :take_back(:ann, :thirteenth),
    :book(:ann),
    :sit_out(:ann, :ave),
    :sit_out(:bo, :lift),
    :set_covered(:sixteenth, :cantique, false),
    :sing_again(:ann, :ave),
    :reopen(:ann, :ninth),
    :set_canceled(:ninth, true),
    :answer(:ann, :ninth, true),
    :take_back(:ann, :sixteenth),
  ]
  play(() => compare(opening + steps.flat_map(step => [step, step])))
}

test "it agrees that someone who asks again goes behind those who are waiting" with scenarios {
  steps: List<Step> = [:ask(:bo, :sixteenth), :take_back(:ann, :sixteenth), :ask(:ann, :sixteenth)]
  play(() => compare(opening + steps))
}

const away_opening: List<Step> = [
  :ask_away(:ann, :early), :ask_away(:ann, :late), :answer_away(:ann, :late, true),
  :ask_away(:bo, :middle),
]

test "it agrees when the singers have time away too" (steps: Steps) with scenarios {
  set_time_limit(5m)
  play(() => compare(opening + away_opening + steps))
}

test "it agrees when each kind of step is taken on time away, and then repeated" with scenarios {
  set_time_limit(2m)
  steps: List<Step> = [
    :answer_away(:bo, :middle, true),
    :book(:bo),
    :move,
    :answer(:bo, :ninth, false),
    :end_early(:bo, :middle, :ninth),
    :book(:bo),
    :answer_away(:ann, :early, false),
    :ask_away(:ann, :middle),
    :take_back_away(:ann, :late),
    :ask_away(:ann, :middle),
    :reopen_away(:ann, :early),
    :answer_away(:ann, :middle, true),
    :unbook(:ann),
    :ask(:ann, :ninth),
    :reopen_away(:ann, :middle),
    :answer_away(:ann, :middle, false),
    :ask_away(:ann, :middle),
  ]
  play(() => compare(opening + away_opening + steps.flat_map(step => [step, step])))
}
