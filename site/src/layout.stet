// What the screens share.
import avatar { Avatar }
import icons { Icon }
import router
import widgets/dialog
import widgets/toasts
import ../../src/account
import ./sign_in { SignInAgain }

// Goes around every screen.
pub view Layout(children: view()) {
  <title>"The Daily Walk"</title>
  if Server.session_ended { <SignInAgain/> }

  // An invisible screen keeps its typing and its scroll position.
  <div class.signed-out={Server.session_ended}>children()</div>
  <dialog.ConfirmDialog/>
  <toasts.ToastList/>

  // The last title wins, and the screen's may be private.
  if Server.session_ended { <title>"Sign in again"</title> }
}

// Goes around the screens that need no account.
pub view Lobby(children: view()) in Layout {
  <main class="flow narrow">
    <Masthead/>
    children()
  </main>
}

pub view Masthead() {
  <div class="masthead">
    <p><Icon name={icons.paw_print}/>"The Daily Walk"</p>
    <p>"Every dog gets out, even the shy one at the end."</p>
  </div>
}

// Goes around the screens that need an account, and keeps them up to date.
pub view Shell(children: view()) in Layout {
  live me = await Server.account.me()

  task live { await Server.follow_changes() }

  <div class="shell">
    <header>
      <a class="brand" href="/"><Icon name={icons.paw_print}/>"The Daily Walk"</a>
      <nav>
        <a href="/walk" aria-current={current("walk")}><Icon name={icons.footprints}/>"Walk"</a>
        if @me.may_see_dogs {
          <a href="/rota" aria-current={current("rota")}>
            <Icon name={icons.calendar_days}/>"Rota"
          </a>
          <a href="/week" aria-current={current("week")}><Icon name={icons.newspaper}/>"Week"</a>
          <a href="/log" aria-current={current("log")}><Icon name={icons.notebook_pen}/>"Log"</a>
        }
        if @me.is_staff {
          <a href="/shifts" aria-current={current("shifts")}>
            <Icon name={icons.calendar_clock}/>"Shifts"
          </a>
          <a href="/dogs" aria-current={current("dogs")}><Icon name={icons.dog}/>"Dogs"</a>
          <a href="/team" aria-current={current("team")}><Icon name={icons.users}/>"Team"</a>
        }
      </nav>
      <div class="row">
        if @me.is_staff {
          <a href="/setup" class="button ghost icon" aria-label="Setup">
            <Icon name={icons.settings}/>
          </a>
        }
        <a href="/account" class="me" aria-label="Your account"><Avatar name={@me.name}/></a>
      </div>
    </header>
    <main class="flow">children()</main>
  </div>
}

fn current(section: Str) -> Literal? {
  if router.segments().first() == section { "page" } else { none }
}

// An input and its label. If what's typed is refused, Stet puts the reason after the label, inside
// the div.
pub view Field(label: Str, ...input) {<div><label>{label} <input .../></label></div>}
