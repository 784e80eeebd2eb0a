// What the screens share.
import avatar { Avatar }
import icons { Icon }
import router
import widgets/dialog
import widgets/menus
import widgets/toasts
import widgets/tooltips
import ../../src/account
import ./sign_in { SignInAgain }
import ./time_zone { TimeZoneNotice }

// Goes around every screen, including the sign-in form.
pub view Layout(children: view()) {
  <title>"The Week That's Left"</title>
  if Server.session_ended { <SignInAgain/> }

  // An invisible screen keeps its typing and its scroll position.
  <div class.signed-out={Server.session_ended}>children()</div>

  // The last title wins, and the screen's may be private.
  if Server.session_ended { <title>"Sign in again"</title> }
}

// Goes around the small forms that a visitor can use.
pub view VisitorLayout(children: view()) in Layout { <main class="flow narrow">children()</main> }

// Goes around the screens that need an account.
pub view Shell(children: view()) in Layout {
  live me = await Server.account.me()

  task live { await Server.follow_changes() }

  // A week is reshaped at its runner's midnight, though nobody has saved anything. On a coach's
  // screen that can be at any hour.
  task follow_the_clock {
    loop {
      await sleep(1m)
      Server.refresh()
    }
  }

  <TimeZoneNotice me={@me}/>
  <div class="shell">
    <header>
      <a class="brand" href="/"><Icon name={icons.footprints}/>"The Week That's Left"</a>
      if @me.role is not :runner { <CoachNav/> }
      <AccountMenu name={@me.name}/>
    </header>
    children()
  </div>
  <dialog.ConfirmDialog/>
  <toasts.ToastList/>
  <tooltips.Tooltips/>
}

view CoachNav() {
  <nav>
    <NavLink section="runners"><Icon name={icons.calendar_days}/>"Runners"</NavLink>
    <NavLink section="falling-out"><Icon name={icons.trending_down}/>"Falling out"</NavLink>
    <NavLink section="people"><Icon name={icons.users}/>"People"</NavLink>
  </nav>
}

view NavLink(section: Str, children: view()) {
  <a href="/{section}" aria-current={if router.segments().first() == section { "page" }}>
    children()
  </a>
}

view AccountMenu(name: Str) {
  <div class="row end">
    <menus.Menu aria-label="Account menu" class="ghost">
      view label() {
        <Avatar name={name}/>
        <span class="wide-only">{name}</span>
      }
      <menus.MenuLink href="/account">"Your account"</menus.MenuLink>
      // This waits for unfinished saves itself, and holds even if the tab is closed meanwhile.
      <menus.MenuItem on.click={Server.sign_out("/")}>"Sign out"</menus.MenuItem>
    </menus.Menu>
  </div>
}

// An input and its label. If what's typed is refused, Stet puts the reason after the label, inside
// the div.
pub view Field(label: Str, ...input) {<div><label>{label} <input .../></label></div>}
