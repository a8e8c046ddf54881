// The frames that go around the screens.
import avatar { Avatar }
import icons { Icon }
import router
import widgets/dialog
import widgets/toasts
import ../../src/account
import ./sign_in { SignInAgain }

// Goes around every screen.
pub view Layout(children: view()) {
  <title>"Skat League"</title>
  if Server.session_ended { <SignInAgain/> }

  // An invisible screen keeps its typing and its scroll position.
  <div class.signed-out={Server.session_ended}>
    children()
    <dialog.ConfirmDialog/>
    <toasts.ToastList/>
  </div>

  // The last title wins, and the screen's may be private.
  if Server.session_ended { <title>"Sign in again"</title> }
}

// Goes around whatever a visitor may see. It isn't a layout, since the error page draws it too.
pub view Porch(children: view()) {
  <div class="porch">
    <aside>
      <p class="suits" aria-hidden="true">"♣ ♠ ♥ ♦"</p>
      <p class="porch-title">"Skat League"</p>
      <p>"Say when you can come, and get a table of three or four with fresh opponents."</p>
    </aside>
    <main class="flow narrow">children()</main>
  </div>
}

pub view VisitorLayout(children: view()) in Layout { <Porch>children()</Porch> }

// Goes around the screens that need an account.
pub view Shell(children: view()) in Layout {
  live me = await Server.account.me()
  live section = router.segments().first() else "evenings"

  task live { await Server.follow_changes() }

  <div class="shell">
    <header>
      <a class="brand" href="/"><Icon name={icons.club}/>"Skat League"</a>
      <nav>
        <a href="/" aria-current={if @section == "evenings" { "page" }}>
          <Icon name={icons.calendar_days}/>
          "Evenings"
        </a>
        <a href="/season" aria-current={if @section == "season" { "page" }}>
          <Icon name={icons.trophy}/>
          "Season"
        </a>
        if @me.is_secretary {
          <a href="/players" aria-current={if @section == "players" { "page" }}>
            <Icon name={icons.users}/>
            "Players"
          </a>
          <a href="/people" aria-current={if @section == "people" { "page" }}>
            <Icon name={icons.key_round}/>
            "Accounts"
          </a>
        }
      </nav>
      <div class="row">
        <a class="my-account" href="/account" aria-label="Your account">
          <Avatar name={@me.name}/>
          <span class="wide-only">{@me.name}</span>
        </a>
        <button class="ghost small" on.click={Server.sign_out("/")}>"Sign out"</button>
      </div>
    </header>
    <main class="flow">children()</main>
  </div>
}

// An input and its label. If what's typed is refused, Stet puts the reason after the label, inside
// the div.
pub view Field(label: Str, ...input) {<div><label>{label} <input .../></label></div>}

// The foot of a form that's in a dialog.
pub view FormButtons(label: Str, on.cancel, children: view()) {
  <footer>
    <button class="primary">{label}</button>
    <button type="button" on.click={on.cancel()}>"Cancel"</button>
    children()
  </footer>
}
