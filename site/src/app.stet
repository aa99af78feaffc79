// The page. Each screen is a view with an address. To add one, write it in a file of its own and
// import that file here.
import calls { CallError }
import site
import ./layout { Lobby, VisitorFrame }
import ./account_screen
import ./club_screen
import ./design_screen
import ./home_screen
import ./invitation
import ./people_screen
import ./print_screen
import ./reset_screens
import ./welcome { Welcome }

// The page's settings.
const config = site.Config {}

// This takes a screen's place if there's no such address, or if a query that the screen awaits is
// refused.
view ErrorPage(error: CallError) at else in Lobby {
  // If a session has just ended, the layout is already offering a sign-in.
  if error.kind is :signed_out and not Server.session_ended {
    // The refusal came from Shell, so there's no frame round this yet.
    <VisitorFrame><Welcome/></VisitorFrame>
  } else {
    <div class="card stack notice">
      <h1>{error.message}</h1>
      <a href="/">"Go to your studio"</a>
    </div>
  }
}
