// What's on the desk besides the requests.
import icons { Icon }
import router
import text_search
import widgets/combobox
import ../../share/readiness { Singer }
import ../../share/season { Season }
import ../../src/choir { Settings }
import ../../src/remedies { Arrangement }
import ./arrangements { ArrangementRow }
import ./wording

pub view FirstSteps(settings: Settings, season: Season, singers: [Singer]) {
  <section>
    <h2>"Getting started"</h2>
    <div class="choices">
      <Step to="/choir" is_done={settings.zone != "UTC"}>
        "Name the choir, and choose its time zone"
      </Step>
      <Step to="/repertoire" is_done={not season.pieces.is_empty()}>
        "List the next concert and its pieces"
      </Step>
      <Step to="/rehearsals" is_done={season.rehearsals.any(it => not it.has_begun)}>
        "Add the rehearsals, and what each covers"
      </Step>
      <Step to="/people" is_done={not singers.is_empty()}>
        "Invite the singers and the conductor"
      </Step>
    </div>
  </section>
}

view Step(to: Href, is_done: Bool, children: view()) {
  <a class="choice step" class.done={is_done} href={to}>
    <Icon name={if is_done { icons.circle_check } else { icons.circle }}/>
    <span class="grow">children()</span>
    if is_done { <span class="badge success">"Done"</span> }
  </a>
}

// A thin schedule leaves the whole choir short, and the desk has no room for that.
const most_listed = 6

pub view StillShort(season: Season, singers: [Singer]) {
  live short = singers.filter(it => not it.short_pieces(season).is_empty())

  <section id="short">
    <hgroup><h2>"Already short"</h2><p>"They need a makeup, or to sit a piece out."</p></hgroup>
    if @short.is_empty() { <p class="success">"Everyone is on track."</p> }
    <ul class="list">
      for singer in @short[..min(@short.size, most_listed)] {
        <li>
          <div class="grow">
            <strong>{singer.name}</strong>
            <small>{wording.titles(singer.short_pieces(season))}</small>
          </div>
          <a
            class="button small"
            aria-label="Repair {singer.name}'s gap"
            href="/singers/{singer.id}"
          >
            "Repair"
          </a>
        </li>
      }
    </ul>
    if @short.size > most_listed { <a href="/readiness">"See all {@short.size}"</a> }
  </section>
}

pub view Spare(season: Season, singers: [Singer], arrangements: [Arrangement]) {
  <section id="spare">
    <hgroup>
      <h2>"Not needed"</h2><p>"Any one of these can go, and leave the singer no shorter."</p>
    </hgroup>
    <ul class="list">
      for it in arrangements key (it.singer_id, it.subject) {
        singer = singers.first_where(one => one.id == it.singer_id) else continue
        <ArrangementRow season={season} singer={singer} arrangement={it} may_release={true}>
          {singer.name}
        </ArrangementRow>
      }
    </ul>
  </section>
}

// For when someone phones, or doesn't turn up.
pub view SingerFinder(singers: [Singer]) {
  var typed = ""

  <combobox.Combobox
    aria-label="Record an absence for"
    placeholder="Record an absence for…"
    style.width="15rem"
    data-never-store=""
    mode={:auto_highlight}
    text={@typed}
    options={singers.filter(it => text_search.contains(it.name, @typed))}
    on.input={@typed = value}
    on.pick={router.push("/singers/{value.id}/ask")}
  >
    view row(singer) { {singer.name} }
  </combobox.Combobox>
}
