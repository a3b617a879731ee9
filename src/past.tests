// A past rehearsal counts from today's rows, so a later change could rewrite who was there. This
// notes who the conductor was told to expect as each one began, and holds the rows to that.
import calls { Seen }
import server/scenarios { move_clock }
import ../share/makeups { Remedy }
import ../share/readiness { Singer }
import ../share/values { Voice }
import ./absences
import ./desk
import ./main { play }
import ./people { Profile, profile_for }
import ./remedies
import ./roles { Role }
import ./roster
import ./sample_choir { SampleChoir, hour, march }

// None of these is a correction of the past. A request or a makeup is for the next rehearsal.
type Step =
  | rehearse
  | leave
  | come_back
  | invite_again(Voice)
  | invite_to_conduct
  | sing(Voice)
  | sing_as(Voice, is_secretary: Bool, is_since_blank: Bool)
  | stop_singing(Role)
  | ask
  | decline
  | book

type Steps = List<Step> where 4 <= it.size <= 8

fn di_in(sample: SampleChoir) -> Singer? {
  sample.secretary.send(Server.roster.roll()).first_where(it => it.name == "Di")
}

fn follow_di(steps: [Step]) {
  sample = SampleChoir()
  secretary = sample.secretary
  for day in [2, 13] {
    sample.change(day, it => { it.voices = [:soprano, :alto] })
  }

  for day in [20, 23] {
    sample.change(day, it => { it.voices = [:tenor, :bass] })
  }

  secretary.send(Server.people.invite("di@example.com", profile_for("Di")))
  id = di_in(sample)?.id else never
  var attended: List<Text> = [copy sample.season().rehearsals[0].id]
  var now = march(1).at(hour(9))
  for step in steps {
    next = sample.season().rehearsals.first_where(it => not it.has_begun) else return
    match step {
      :rehearse => {
        if di_in(sample)?.is_expected(next) == true { attended.push(next.id) }

        under_way = next.date.at(next.starts) + 30m
        move_clock(under_way - now)
        now = under_way
      }
      :leave | :come_back => secretary.send(Server.people.set_disabled(id, step is :leave))
      :sing(voice) => sample.set_voice(id, voice)
      :invite_again(voice) => {
        undated = Profile { ..profile_for("Di", voice: voice), since: none }
        _ = secretary.post_call(Server.people.invite("di@example.com", undated))
      }
      :invite_to_conduct => {
        undated = Profile { ..profile_for("Di", :conductor), since: none }
        _ = secretary.post_call(Server.people.invite("di@example.com", undated))
      }
      :sing_as(voice, is_secretary, is_since_blank) => sample.edit_person(id, it => {
        role: Role = if is_secretary { :secretary } else { :singer }
        if (it.role, it.voice) != (role, some(voice)) {
          it.since = if is_since_blank { none } else { profile_for("Di").since }
        }

        (it.role, it.voice) = (role, voice)
      })
      :stop_singing(role) => sample.edit_person(id, it => {
        (it.role, it.voice) = (if role is :singer { :conductor } else { role }, none)
      })
      :ask => _ = secretary.post_call(Server.absences.ask(id, [next.pick()], [], "Flu"))
      :decline => if sample.requests().last() is some(request) {
        secretary.send(Server.desk.answer(Seen.of(sample.open(request)), :decline, ""))
      }
      :book => if di_in(sample)?.has_part == true {
        seen = Seen.of(secretary.send(Server.remedies.outlook(id)))
        _ = secretary.post_call(Server.remedies.arrange(seen, Remedy { makeups: [next.id] }))
      }
    }

    di = di_in(sample) else continue
    counted = sample.season().rehearsals.filter(it => it.has_begun and di.is_expected(it))
    expect counted.map(it => copy it.id) == attended
  }
}

test "a past rehearsal counts just if the singer was expected when it began" (steps: Steps)
    with scenarios {
  set_time_limit(5m)

  // Left to chance, too few rehearsals would go by.
  spaced = steps.flat_map(step => [step, Step.rehearse])
  play(() => follow_di(spaced + [:come_back, :sing_as(:alto, false, true)]))
}

test "a singer's past is kept when each kind of step is taken around her leaving" with scenarios {
  set_time_limit(2m)
  play(() => {
    follow_di([
      :ask, :leave, :rehearse, :leave, :come_back,
      :ask, :decline, :leave, :rehearse, :come_back,
      :book, :leave, :rehearse, :come_back,
      :rehearse, :leave, :invite_again(:alto), :come_back, :come_back, :invite_again(:alto),
    ])
  })
}

test "a singer's past is kept when her voice changes in each way, and changes back" with scenarios {
  set_time_limit(2m)
  play(() => {
    follow_di([
      :sing(:bass), :rehearse, :sing(:alto), :rehearse,
      :book, :rehearse, :invite_again(:tenor), :rehearse,
      :book, :rehearse, :leave, :sing(:bass), :rehearse, :sing(:alto), :come_back,
      :rehearse, :sing(:bass), :sing(:soprano),
    ])
  })
}

test "a singer's past is kept when her part is taken away in each way, and given back"
    with scenarios {
  set_time_limit(2m)
  is_blank = each(true, false)
  play(() => {
    follow_di([
      :rehearse, :stop_singing(:conductor), :rehearse, :sing_as(:alto, false, is_blank),
      :book, :stop_singing(:secretary), :rehearse, :sing_as(:bass, true, is_blank),
      :leave, :rehearse, :stop_singing(:waiting), :come_back, :sing_as(:tenor, false, is_blank),
      :book, :rehearse, :invite_to_conduct, :rehearse, :invite_again(:alto),
      :rehearse, :sing_as(:soprano, false, is_blank),
    ])
  })
}
