// Takes generated steps on the real server, and on a plain model that's written from NOTES.md. The
// proofs say what's shown for the saved rows. This checks that each step saves the right ones, and
// is accepted just when it should be.
import calls { Edit, Seen }
import server/scenarios
import ../share/makeups { Remedy }
import ../share/season { RehearsalDetails }
import ../share/values { Status }
import ./absences
import ./desk { Answer }
import ./main { play }
import ./people { invited }
import ./rehearsals { Slot }
import ./remedies { Outlook, Subject }
import ./sample_choir { SampleChoir, march }
import ./time_away
import ./turnout

type Who = ann | bo | di  // Di is a second alto.

table Work   | title: Str   | needed: Int {
  ave        | "Ave verum"  | 3
  cantique   | "Cantique"   | 4
  shenandoah | "Shenandoah" | 2
  lift       | "Lift"       | 2
}

// With so few, two steps often name the same day.
table Day    | number: Int {
  ninth      | 9
  thirteenth | 13
  sixteenth  | 16
}

// Each stretch of time away is known by its first day. The middle one overlaps the others.
table Span | first: Int | last: Int {
  early    | 8          | 12
  middle   | 9          | 14
  late     | 14         | 20
}

type Step =
  | ask(Who, Day)
  | take_back(Who, Day)
  | answer(Who, Day, is_excused: Bool)
  | reopen(Who, Day)
  | book(Who)
  | unbook(Who)
  | sit_out(Who, Work)
  | sing_again(Who, Work)
  | set_covered(Day, Work, Bool)
  | set_canceled(Day, Bool)
  | ask_away(Who, Span)
  | answer_away(Who, Span, is_excused: Bool)
  | reopen_away(Who, Span)
  | take_back_away(Who, Span)
  | end_early(Who, Span, Day)
  | move  // the 23rd to the 10th, or back

type Steps = List<Step> where it.size <= 16

// ## The model

// `day` is in March, apart from 0, which is the rehearsal in February.
data Evening {
  day: Int,
  program: List<Work>,
  is_optional: Bool = false,
  is_for: List<Who> = [:ann, :bo, :di],
  is_canceled: Bool = false,
}

data Away { who: Who, first: Int, last: Int, status: Status }

data Model {
  evenings: List<Evening> = [
    Evening { day: 0, program: [:ave, :cantique] },
    Evening { day: 2, program: [:ave, :shenandoah, :lift] },
    Evening { day: 9, program: [:ave, :cantique, :shenandoah] },
    Evening { day: 13, program: [:cantique], is_optional: true },
    Evening { day: 16, program: [:ave, :cantique] },
    Evening { day: 20, program: [:cantique, :shenandoah], is_optional: true },
    Evening { day: 23, program: [:cantique] },
    Evening { day: 25, program: [:lift], is_for: [:ann, :di] },
    Evening { day: 27, program: [:ave, :shenandoah], is_optional: true, is_for: [:bo] },
  ],
  requests: Map<(Who, Int), Status> = Map(),
  asked: List<(Who, Day)> = [],  // in the order in which they last asked
  stretches: List<Away> = [],    // in the order in which they were asked for
  makeups: Set<(Who, Int)> = Set(),
  sit_outs: Set<(Who, Work)> = Set(),
}

fn has_part(who: Who, work: Work) -> Bool { who is not :bo or work is not :lift }

fn Model.evening(self, day: Day) -> edit Evening {
  @evenings[@evenings.find_where(it => it.day == day.number) else panic("each day has one")]
}

fn Model.is_called(self, who: Who, evening: Evening) -> Bool {
  evening.is_for.has(who)
    and not evening.is_canceled
    and (not evening.is_optional or @makeups.has((who, evening.day)))
}

fn Model.is_away(self, who: Who, day: Int, status: Status) -> Bool {
  @stretches.any(it => it.who == who and it.status == status and it.first <= day <= it.last)
}

fn Model.is_expected(self, who: Who, evening: Evening) -> Bool {
  @is_called(who, evening)
    and @requests.get((who, evening.day)) is not some(:excused)
    and not @is_away(who, evening.day, :excused)
}

fn Model.has_asked(self, who: Who, evening: Evening) -> Bool {
  @is_expected(who, evening)
    and (@requests.get((who, evening.day)) is some(:waiting)
      or @is_away(who, evening.day, :waiting))
}

fn Model.is_taken(self, who: Who, first: Int, last: Int) -> Bool {
  for day in first..=last {
    if @is_away(who, day, :waiting) or @is_away(who, day, :excused) { return true }
  }

  false
}

fn Model.stretch(self, who: Who, span: Span) -> Int? {
  @stretches.find_where(it => it.who == who and it.first == span.first)
}

fn Model.waiting_stretch(self, who: Who, span: Span) -> Int? {
  @stretches.find_where(it => it.who == who and it.first == span.first and it.status is :waiting)
}

fn Model.can_book(self, who: Who, evening: Evening) -> Bool {
  evening.is_optional
    and evening.is_for.has(who)
    and not evening.is_canceled
    and not @makeups.has((who, evening.day))
    and @requests.get((who, evening.day)) is not some(:excused)
    and not @is_away(who, evening.day, :excused)
}

fn Model.allows(self, step: Step) -> Bool {
  match step {
    :ask(who, day) => @is_called(who, @evening(day))
      and @requests.get((who, day.number)) is none | some(:declined)
      and not @is_taken(who, day.number, day.number)
    :answer(who, day, _) => @is_called(who, @evening(day))
      and @requests.get((who, day.number)) is some(:waiting)
      and not @is_away(who, day.number, :excused)
    :take_back(who, day) | :reopen(who, day) => @requests.has((who, day.number))
    :book(who) => @can_book(who, @evening(:thirteenth))
    :unbook(who) => @makeups.has((who, 13))
    :sit_out(who, work) => has_part(who, work)
    :sing_again(who, work) => @sit_outs.has((who, work))
    :set_covered(_, _, _) | :set_canceled(_, _) | :move => true
    :ask_away(who, span) => not @is_taken(who, span.first, span.last)
    :answer_away(who, span, _) => @waiting_stretch(who, span) is not none
    :take_back_away(who, span) => @stretch(who, span) is not none
    :reopen_away(who, span) => @stretch(who, span) is some(i)
      and not (@stretches[i].status is :declined and @is_taken(who, span.first, @stretches[i].last))
    :end_early(who, span, day) =>
      @stretch(who, span) is some(i) and span.first <= day.number < @stretches[i].last
  }
}

fn Model.apply(edit self, step: Step) {
  match step {
    :ask(who, day) => {
      @requests[(who, day.number)] = :waiting
      @asked.retain(it => it != (who, day))
      @asked.push((who, day))
    }
    :reopen(who, day) => @requests[(who, day.number)] = :waiting
    :answer(who, day, is_excused) => @requests[(who, day.number)] = if is_excused {
      :excused
    } else {
      :declined
    }
    :take_back(who, day) => _ = @requests.swap_remove((who, day.number))
    :book(who) => _ = @makeups.add((who, 13))
    :unbook(who) => {
      _ = @makeups.swap_remove((who, 13))
      if @requests.get((who, 13)) is not some(:excused) { _ = @requests.swap_remove((who, 13)) }
    }
    :sit_out(who, work) => _ = @sit_outs.add((who, work))
    :sing_again(who, work) => _ = @sit_outs.swap_remove((who, work))
    :set_covered(day, work, is_covered) => {
      @evening(day).program.retain(it => it != work)
      if is_covered { @evening(day).program.push(work) }
    }
    :set_canceled(day, is_canceled) => @evening(day).is_canceled = is_canceled
    :ask_away(who, span) => {
      declined = Away { who, first: span.first, last: span.last, status: :declined }
      @stretches.retain(it => it != declined)
      @stretches.push(Away { ..declined, status: :waiting })
    }
    :answer_away(who, span, is_excused) => {
      i = @waiting_stretch(who, span) else never
      @stretches[i].status = if is_excused { :excused } else { :declined }
    }
    :reopen_away(who, span) => @stretches[@stretch(who, span) else never].status = :waiting
    :take_back_away(who, span) => _ = @stretches.remove(@stretch(who, span) else never)
    :end_early(who, span, day) => @stretches[@stretch(who, span) else never].last = day.number
    :move => for edit it in @evenings {
      if it.day is 10 | 23 { it.day = 33 - it.day }
    }
  }
}

fn Model.gap(self, who: Who, work: Work) -> Int {
  if not has_part(who, work) or @sit_outs.has((who, work)) { return 0 }
  attended = @evenings.filter(it => @is_expected(who, it))
  max(0, work.needed - attended.count(it => it.program.has(work)))
}

fn Model.outlook(self, who: Who, short: [Work]) -> Figures {
  free = @evenings.filter(
    it => @requests.get((who, it.day)) is not some(:waiting) and not @is_away(who, it.day, :waiting)
  )
  helpful = free.filter(it => @can_book(who, it) and short.any(work => it.program.has(work)))
  Figures {
    gaps: short.map(work => "{work.title} {@gap(who, work)}"),
    suggested: helpful.map(it => it.day),
  }
}

// A line for each regular rehearsal that they're expected at now, and wouldn't be once `granted`.
fn Model.lines(self, who: Who, granted: Model) -> List<Text> {
  section = Who.all.filter(it => (it is :bo) == (who is :bo))
  @evenings
    .filter(it => not it.is_optional and @is_expected(who, it) and not granted.is_expected(who, it))
    .sorted_by(it => it.day)
    .map(it => {
      called = section.count(one => @is_called(one, it))
      left = section.filter(one => granted.is_expected(one, it))
      "{left.size} of {called}, {left.count(one => @has_asked(one, it))}"
    })
}

fn Model.desk(self) -> List<(Int, Who, Figures, List<Text>)> {
  var grants = List<(Int, Who, Step)>()
  for it in @stretches.filter(it => it.status is :waiting) {
    span = Span.all.first_where(one => one.first == it.first) else never
    grants.push((it.first, it.who, :answer_away(it.who, span, true)))
  }

  for (who, day) in @asked { grants.push((day.number, who, :answer(who, day, true))) }

  var desk = List<(Int, Who, Figures, List<Text>)>()
  for (day, who, grant) in grants.sorted_by(it => it.0) {
    if not @allows(grant) { continue }
    var granted = copy self
    granted.apply(grant)
    cost = Work.all.filter(work => granted.gap(who, work) > @gap(who, work))
    desk.push((day, who, granted.outlook(who, cost), @lines(who, granted)))
  }

  desk
}

// ## The server

data Figures { gaps: List<Text>, suggested: List<Int> }

fn figures(outlook: Outlook) -> Figures {
  Figures {
    gaps: outlook.shortfalls.map(it => "{it.piece.title} {it.piece.needed - it.count}"),
    suggested: outlook.suggestions.map(it => Int(it.date.day)),
  }
}

// `singers` has a client and an id for each Who.
data Choir { sample: SampleChoir, singers: List<(scenarios.TestClient, Text)> }

fn Choir.new() -> Choir {
  sample = SampleChoir()
  singers: List<(scenarios.TestClient, Text)> = [
    (sample.ann, sample.ann_id),
    (sample.bo, sample.bo_id),
    invited("Di"),
  ]
  Choir { sample, singers }
}

fn id_of(choir: Choir, who: Who) -> Text { choir.singers[Int(who)].1 }
fn client_of(choir: Choir, who: Who) -> scenarios.TestClient { choir.singers[Int(who)].0 }

fn outlook_of(choir: Choir, who: Who) -> Outlook {
  client_of(choir, who).send(Server.remedies.outlook(id_of(choir, who)))
}

fn record_of(choir: Choir, who: Who) -> absences.Record {
  client_of(choir, who).send(Server.absences.record(id_of(choir, who)))
}

fn request(choir: Choir, who: Who, day: Day) -> Seen<absences.Absence>? {
  id = choir.sample.rehearsal(day.number).id
  Seen.of(try record_of(choir, who).absences.first_where(it => it.id == id))
}

fn stretch(choir: Choir, who: Who, span: Span) -> Seen<absences.Absence>? {
  Seen.of(
    try record_of(choir, who).absences.first_where(it => it.stretch?.first == march(span.first))
  )
}

fn answer(
  choir: Choir,
  who: Who,
  day: Int,
  is_stretch: Bool,
  is_excused: Bool,
) -> scenarios.Reply? {
  listed = try choir.sample.requests().first_where(it => {
    it.absence.singer_id == id_of(choir, who)
      and it.date == march(day)
      and (it.absence.stretch is not none) == is_stretch
  })

  given: Answer = if is_excused { :excuse(Remedy {}) } else { :decline }
  choir.sample.secretary.post_call(
    Server.desk.answer(Seen.of(choir.sample.open(listed)), given, "")
  )
}

fn arrange(choir: Choir, who: Who, remedy: Remedy) -> scenarios.Reply {
  choir.sample.secretary.post_call(Server.remedies.arrange(Seen.of(outlook_of(choir, who)), remedy))
}

fn release(choir: Choir, who: Who, subject: Subject) -> scenarios.Reply? {
  listed = try record_of(choir, who).arrangements.first_where(it => it.subject == subject)
  choir.sample.secretary.post_call(Server.remedies.release(Seen.of(listed)))
}

// Returns none if the server lists nothing to take the step on.
fn send(choir: Choir, step: Step) -> scenarios.Reply? {
  secretary = choir.sample.secretary
  match step {
    :ask(who, day) => client_of(choir, who).post_call(
      Server.absences.ask(id_of(choir, who), choir.sample.picks([day.number]), [], "Flu")
    )
    :take_back(who, day) =>
      client_of(choir, who).post_call(Server.absences.take_back(try request(choir, who, day)))
    :answer(who, day, is_excused) => answer(choir, who, day.number, is_stretch: false, is_excused)
    :reopen(who, day) => secretary.post_call(Server.desk.reopen(try request(choir, who, day)))
    :book(who) => arrange(choir, who, Remedy { makeups: choir.sample.ids([13]) })
    :unbook(who) => release(choir, who, :makeup(choir.sample.rehearsal(13).id))
    :sit_out(who, work) =>
      arrange(choir, who, Remedy { sit_outs: [choir.sample.piece_id(work.title)] })
    :sing_again(who, work) => release(choir, who, :sit_out(choir.sample.piece_id(work.title)))
    :set_covered(day, work, is_covered) => {
      slot = Slot {
        rehearsal_id: choir.sample.rehearsal(day.number).id,
        piece_id: choir.sample.piece_id(work.title),
      }

      secretary.post_call(Server.rehearsals.set_covered(slot, is_covered))
    }
    :set_canceled(day, is_canceled) => secretary.post_call(
      Server.rehearsals.set_canceled(Seen.of(choir.sample.rehearsal(day.number)), is_canceled)
    )
    :ask_away(who, span) => client_of(choir, who).post_call(
      Server.time_away.ask(id_of(choir, who), march(span.first), march(span.last), [], "Abroad")
    )
    :answer_away(who, span, is_excused) =>
      answer(choir, who, span.first, is_stretch: true, is_excused)
    :reopen_away(who, span) =>
      secretary.post_call(Server.desk.reopen(try stretch(choir, who, span)))
    :take_back_away(who, span) =>
      client_of(choir, who).post_call(Server.absences.take_back(try stretch(choir, who, span)))
    :end_early(who, span, day) => client_of(choir, who)
      .post_call(Server.time_away.end_early(try stretch(choir, who, span), march(day.number)))
    :move => {
      was = choir.sample.season().rehearsals.first_where(it => [march(10), march(23)].has(it.date))
        else never
      moved = RehearsalDetails { ..was.details(), date: march(33 - was.date.day) }
      secretary.post_call(Server.rehearsals.update(was.id, Edit.of(was.details(), moved)))
    }
  }
}

fn compare(steps: [Step]) {
  choir = Choir()
  var model = Model {}
  for step in steps {
    status = send(choir, step)?.status()
    if model.allows(step) {
      expect status == 200
      model.apply(step)
    } else {
      expect status is none | some(400)
    }

    for who in Who.all {
      short = Work.all.filter(work => model.gap(who, work) > 0)
      expect figures(outlook_of(choir, who)) == model.outlook(who, short)
    }

    desk = choir.sample.requests().map(it => {
      case = choir.sample.open(it)
      outlook = case.outlook
      expect it.shortfalls == outlook.shortfalls
      who = Who.all.first_where(one => id_of(choir, one) == it.absence.singer_id) else never
      lines = case.headcounts.map(line => "{line.left} of {line.called}, {line.asked}")
      (Int(it.date.day), who, figures(outlook), lines)
    })

    expect desk == model.desk()
    compare_asked(choir, model)
  }
}

fn compare_asked(choir: Choir, model: Model) {
  secretary = choir.sample.secretary
  counts = secretary.send(Server.turnout.asked_counts())
  evenings = model.evenings.sorted_by(it => it.day)
  for i, it in choir.sample.season().rehearsals {
    asked = Who.all.filter(who => model.has_asked(who, evenings[i])).map(who => id_of(choir, who))
    expect secretary.send(Server.turnout.who_asked(it.id)).sorted() == asked.sorted()
    expect counts.filter(one => one.rehearsal_id == it.id).map(one => one.count)
      == if asked.is_empty() { [] } else { [asked.size] }
  }
}

// These give the generated steps something to answer and release.
const opening: List<Step> = [
  :book(:ann), :ask(:ann, :ninth), :ask(:ann, :thirteenth), :ask(:ann, :sixteenth),
  :ask(:bo, :ninth), :ask(:di, :sixteenth),
]

test "the server agrees with a plain model" (steps: Steps) with scenarios {
  set_time_limit(5m)
  play(() => compare(opening + steps))
}

test "the server agrees with the model when each kind of step is taken, and then repeated"
    with scenarios {
  set_time_limit(2m)
  steps: List<Step> = [
    :answer(:ann, :ninth, true),
    :answer(:bo, :ninth, false),
    :ask(:bo, :ninth),
    :answer(:ann, :thirteenth, true),
    :unbook(:ann),
    :book(:ann),
    :take_back(:ann, :thirteenth),
    :book(:ann),
    :sit_out(:ann, :ave),
    :sit_out(:bo, :lift),
    :set_covered(:sixteenth, :cantique, false),
    :sing_again(:ann, :ave),
    :reopen(:ann, :ninth),
    :set_canceled(:ninth, true),
    :answer(:ann, :ninth, true),
    :take_back(:ann, :sixteenth),
  ]
  play(() => compare(opening + steps.flat_map(step => [step, step])))
}

test "the server and the model put someone who asks again behind those who are waiting"
    with scenarios {
  steps: List<Step> = [:ask(:bo, :sixteenth), :take_back(:ann, :sixteenth), :ask(:ann, :sixteenth)]
  play(() => compare(opening + steps))
}

const away_opening: List<Step> = [
  :ask_away(:ann, :early), :ask_away(:ann, :late), :answer_away(:ann, :late, true),
  :ask_away(:bo, :middle), :ask_away(:di, :middle),
]

test "the server agrees with the model when the singers have time away too" (steps: Steps)
    with scenarios {
  set_time_limit(5m)
  play(() => compare(opening + away_opening + steps))
}

test "the server agrees with the model when each step on time away is taken, and then repeated"
    with scenarios {
  set_time_limit(2m)
  steps: List<Step> = [
    :answer_away(:bo, :middle, true),
    :book(:bo),
    :move,
    :answer(:bo, :ninth, false),
    :end_early(:bo, :middle, :ninth),
    :book(:bo),
    :answer_away(:ann, :early, false),
    :ask_away(:ann, :middle),
    :take_back_away(:ann, :late),
    :ask_away(:ann, :middle),
    :reopen_away(:ann, :early),
    :answer_away(:ann, :middle, true),
    :unbook(:ann),
    :ask(:ann, :ninth),
    :reopen_away(:ann, :middle),
    :answer_away(:ann, :middle, false),
    :ask_away(:ann, :middle),
  ]
  play(() => compare(opening + away_opening + steps.flat_map(step => [step, step])))
}
