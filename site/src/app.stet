// The page. Each screen is a view with an address. To add one, write it in a file of its own and
// import that file here.
import calls { CallError }
import site
import widgets/dialog
import ../../src/clubs
import ../../src/invitations
import ../../src/pins
import ../../src/relay
import ../../src/turns
import ./layout { Lobby, VisitorFrame }
import ./account_screen
import ./club_screen
import ./design_screen
import ./home_screen
import ./invitation
import ./people_screen
import ./print_screen
import ./reset_screens
import ./welcome { Welcome }

// None of these can be undone, so no screen sends one until the person has said yes.
claim before Server.turns.play(_, _) { dialog.confirm returned true }
claim before Server.turns.skip(_, _, _) { dialog.confirm returned true }
claim before Server.turns.end_early(_, _) { dialog.confirm returned true }
claim before Server.pins.take_down(_, _) { dialog.confirm returned true }
claim before Server.relay.leave(_) { dialog.confirm returned true }
claim before Server.relay.remove(_, _) { dialog.confirm returned true }
claim before Server.relay.make_host(_, _) { dialog.confirm returned true }
claim before Server.invitations.replace_link(_) { dialog.confirm returned true }
claim before Server.clubs.close(_) { dialog.confirm returned true }

// A pass or a skip always says whom it's for, so that the server can refuse if that has changed.
claim before Server.turns.skip(_, _, next_id) { next_id is not none }

// The page's settings.
const config = site.Config {}

// This takes a screen's place if there's no such address, or if a query that the screen awaits is
// refused.
view ErrorPage(error: CallError) at else in Lobby {
  // If a session has just ended, the layout is already offering a sign-in.
  if error.kind is :signed_out and not Server.session_ended {
    // The refusal came from Shell, so there's no frame round this yet.
    <VisitorFrame><Welcome/></VisitorFrame>
  } else {
    <div class="card stack notice">
      <h1>{error.message}</h1>
      <a href="/">"Go to your studio"</a>
    </div>
  }
}
