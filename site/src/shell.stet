// The frame around the screens that need an account.
import avatar { Avatar }
import icons { Icon }
import router
import widgets/dialog
import widgets/menus
import widgets/toasts
import widgets/tooltips
import ../../src/account { Me }
import ./layout { Layout }

pub view Shell(children: view()) in Layout {
  live me = await Server.account.me()

  // Every screen follows what other people change.
  task live { await Server.follow_changes() }

  <div class="shell side">
    <header>
      <a class="brand" href="/"><Icon name={icons.music}/>{@me.choir}</a>
      <Navigation me={@me}/>
      <div class="row"><AccountMenu me={@me}/></div>
    </header>
    <main class="flow">children()</main>
  </div>
  <dialog.ConfirmDialog/>
  <toasts.ToastList/>
  <tooltips.Tooltips/>
}

view Navigation(me: Me) {
  <nav>
    if me.allowed.has(:manage) {
      <NavLink to="/desk"><Icon name={icons.inbox}/>"Desk"</NavLink>
    }
    if me.sings {
      <NavLink to="/singers/{me.id}"><Icon name={icons.mic_vocal}/>"My season"</NavLink>
    }
    if me.allowed.has(:see_everyone) {
      <NavLink to="/readiness"><Icon name={icons.users}/>"Readiness"</NavLink>
    }
    if me.allowed.has(:see_season) {
      <NavLink to="/rehearsals"><Icon name={icons.calendar_days}/>"Rehearsals"</NavLink>
      <NavLink to="/repertoire"><Icon name={icons.list_music}/>"Pieces"</NavLink>
    }
  </nav>
}

view NavLink(to: Href, children: view()) {
  live path: Text = "/{router.segments().join("/")}"

  <a href={to} aria-current={if @path.starts_with("{to}") { "page" }}>
    children()
  </a>
}

view AccountMenu(me: Me) {
  <menus.Menu class="ghost" aria-label="Account menu">
    view label() {
      <Avatar name={me.name}/><span class="wide-only">{me.name}</span>
    }
    if me.allowed.has(:manage) {
      <menus.MenuLink href="/people">"People and roles"</menus.MenuLink>
      <menus.MenuLink href="/choir">"Choir settings"</menus.MenuLink>
    }
    <menus.MenuLink href="/account">"Your account"</menus.MenuLink>
    <menus.MenuItem on.click={Server.sign_out("/")}>"Sign out"</menus.MenuItem>
  </menus.Menu>
}
