// The page. Each screen is a view with an address. To add one, write it in a file of its own and
// import that file here.
import calls { CallError }
import site
import widgets/dialog
import ../../src/free_days
import ../../src/people
import ./layout { Layout }
import ./account_screen
import ./my_week_screen
import ./people_screen
import ./reset_screens
import ./runner_screen
import ./squad_screen
import ./trends_screen
import ./welcome { Welcome }

// No screen replaces a runner's usual days without asking.
claim before Server.free_days.set_usual(_, replaced) {
  not (replaced.value is some(usual) and usual.any(day => day != :busy))
    or dialog.confirm returned true
}

// No screen lets the server raise a role without asking.
claim before Server.people.set_role(may_raise: may_raise) {
  not may_raise or dialog.confirm returned true
}

claim before Server.people.invite(may_raise: may_raise) {
  not may_raise or dialog.confirm returned true
}

// The page's settings, which an ordinary app leaves as they are.
const config = site.Config {}

// This takes a screen's place if there's no such address, or if a query that the screen awaits is
// refused.
view ErrorPage(error: CallError) at else in Layout {
  // If a session has just ended, the layout is already offering a sign-in.
  if error.kind is :signed_out and not Server.session_ended {
    <Welcome/>
  } else {
    <main class="flow narrow">
      <h1>{error.message}</h1>
      <a href="/">"Back to this week"</a>
    </main>
  }
}
