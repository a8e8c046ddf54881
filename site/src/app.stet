// The page. Each screen is a view with an address. Their files are imported here.
import calls { CallError }
import site
import ./layout { Layout, Porch }
import ./account_screen
import ./evening_screen
import ./home_screen
import ./people_screen
import ./players_screen
import ./reset_screens
import ./season_screen
import ./sign_in { SignInForm }

// The page's settings, which an ordinary app leaves as they are.
const config = site.Config {}

// This takes a screen's place if there's no such address, or if a query that the screen awaits is
// refused.
view ErrorPage(error: CallError) at else in Layout {
  // If a session has just ended, the layout is already offering a sign-in.
  if error.kind is :signed_out and not Server.session_ended {
    <Porch><SignInForm/></Porch>
  } else if error.code == "newcomer" {
    <WaitingRoom/>
  } else {
    <div class="stack message-page">
      <h1>{error.message}</h1><a href="/">"Go to the evenings"</a>
    </div>
  }
}

view WaitingRoom() {
  <div class="stack message-page">
    <h1>"You're almost in"</h1>
    <p>
      "Your account is ready. As soon as the secretary puts you on the roster, the league's evenings will show here."
    </p>
  </div>
}
