// A singer's rehearsals of a piece, drawn as notes on a stave.
import locale
import ../../share/readiness { covers, Singer }
import ../../share/season { Piece, Rehearsal, Season }
import ./wording

table Mark | label: Str {
  sung     | "Rehearsed"
  coming   | "To come"
  makeup   | "Makeup"
  away     | "Away"
  wanted   | "Still needed"
}

fn mark_for(singer: Singer, rehearsal: Rehearsal) -> Mark {
  if not singer.is_expected(rehearsal) { return :away }
  if rehearsal.has_begun { :sung } else if rehearsal.is_optional { :makeup } else { :coming }
}

pub view Standings(season: Season, singer: Singer, pieces: [Piece]) {
  <ul class="standings">
    for piece in pieces {
      <li>
        <div><span class="piece-title">{piece.title}</span><small>{piece.composer}</small></div>
        <Stave season={season} singer={singer} piece={piece}/>
        <div class="verdict">
          <span class="tally">"{singer.count(season, piece)} of {piece.needed}"</span>
          gap = singer.gap(season, piece)
          if not singer.sings(piece) {
            <span class="badge">"Sitting out"</span>
          } else if gap > 0 {
            <span class="badge danger">"{gap} short"</span>
          } else {
            <span class="badge success">"On track"</span>
          }
        </div>
      </li>
    }
  </ul>
}

view Stave(season: Season, singer: Singer, piece: Piece) {
  live called = season.rehearsals.filter(it => covers(it, piece) and singer.is_called(it))

  <div class="stave" class.resting={not singer.sings(piece)}>
    for i, rehearsal in @called {
      mark = mark_for(singer, rehearsal)
      label = "{wording.when(season, rehearsal)}: {mark.label}"
      <span
        class="beat"
        class.timed={season.shares_day(rehearsal)}
        role="img"
        aria-label={label}
        data-tip={label}
      >
        <Note mark={mark} beat={i}/>
        if i == 0 or @called[i - 1].date.month != rehearsal.date.month {
          {locale.date(rehearsal.date, :month_and_day)}
        } else {
          "{rehearsal.date.day}"
        }
        {wording.time_if_shared(season, rehearsal)}
      </span>
    }
    for i in 0..singer.gap(season, piece) {
      <span class="beat" role="img" aria-label={Mark.wanted.label} data-tip={Mark.wanted.label}>
        <Note mark={:wanted} beat={@called.size + i}/>
      </span>
    }
  </div>
}

// The notes' heights mean nothing. They only make a tune.
const tune = [29, 26, 23, 26, 20, 23, 26, 32]

view Note(mark: Mark, beat: Int) {
  y = tune[beat % tune.size]

  <svg class={mark.name} viewBox="0 0 20 40" aria-hidden="true">
    if mark is :away {
      <path d="M 5 15 l 10 10 M 15 15 l -10 10"/>
    } else {
      <ellipse cx="9" cy="{y}" rx="5.6" ry="3.8" transform="rotate(-20 9 {y})"/>
      <path d="M 14.4 {y - 1} v -17"/>
    }
  </svg>
}

pub view Legend() {
  <p class="legend">
    for mark in Mark.all { <span><Note mark={mark} beat={0}/>{mark.label}</span> }
  </p>
}
