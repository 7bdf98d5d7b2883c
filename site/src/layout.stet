// What the screens share.
import avatar { Avatar }
import icons { Icon }
import router
import widgets/dialog
import widgets/toasts
import ../../src/account
import ../../src/watch
import ./sign_in { SignInAgain }

// Goes around every screen.
pub view Layout(children: view()) {
  <title>"Company on the Track"</title>
  if Server.session_ended { <SignInAgain/> }

  // An invisible screen keeps its typing and its scroll position.
  <div class.signed-out={Server.session_ended}>children()</div>
  <dialog.ConfirmDialog/>
  <toasts.ToastList/>

  // The last title wins, and the screen's may be private.
  if Server.session_ended { <title>"Sign in again"</title> }
}

// Goes around the short screens that need no account.
pub view Plain(children: view()) in Layout { <main class="flow narrow">children()</main> }

// Goes around the screens that need an account.
pub view Shell(children: view()) in Layout {
  live name = await Server.account.my_name()
  live is_mechanic = await Server.account.is_mechanic()

  task live { await Server.follow_changes() }

  <div class="shell">
    <header>
      <a class="brand" href="/" aria-label="Company on the Track">
        <Icon name={icons.route}/><span>"Company on the Track"</span>
      </a>
      <nav>
        <NavLink to="/" section=""><Icon name={icons.calendar_range}/>"Board"</NavLink>
        <NavLink to="/trip" section="trip"><Icon name={icons.car_front}/>"My trip"</NavLink>
        if @is_mechanic {
          <NavLink to="/workshop" section="workshop"><Icon name={icons.wrench}/>"Workshop"</NavLink>
          <NavLink to="/logbook" section="logbook"><Icon name={icons.book_open}/>"Logbook"</NavLink>
        }
        <NavLink to="/tracks" section="tracks"><Icon name={icons.signpost}/>"Tracks"</NavLink>
        if @is_mechanic {
          <NavLink to="/people" section="people"><Icon name={icons.users}/>"People"</NavLink>
        }
      </nav>
      <div class="row">
        <a class="account" href="/account" aria-label="Your account"><Avatar name={@name}/></a>
        <button class="ghost small" on.click={Server.sign_out("/")}>"Sign out"</button>
      </div>
    </header>
    <main class="flow">
      if @is_mechanic { <OverdueAlert/> }
      children()
    </main>
  </div>
}

view OverdueAlert() {
  live overdue = Server.watch.overdue_count()

  if @overdue is some(count) and count > 0 {
    <p class="alert danger overdue-count" role="status">
      <a href="/workshop">"{count.with_noun("driver is", "drivers are")} overdue"</a>
    </p>
  }
}

view NavLink(to: Href, section: Str, children: view()) {
  live is_current = (router.segments().first() else "") == section

  <a href={to} aria-current={if @is_current { "page" }}>
    children()
  </a>
}

// An input and its label. If what's typed is refused, Stet puts the reason after the label, inside
// the div.
pub view Field(label: Str, ...input) {<div><label>{label} <input .../></label></div>}
