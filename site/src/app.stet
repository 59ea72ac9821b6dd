// The page. Each screen is a view with an address, in one of the files that's imported here.
import calls { CallError }
import messages { translate }
import site
import ./account_screen
import ./families_screen
import ./layout { Doorway, Layout }
import ./losses_screen
import ./lot_screen
import ./lots_screen
import ./money_screen
import ./new_lot_screen
import ./people_screen
import ./reset_screens
import ./sign_in { SignInForm }
import ./terms_screen
import ./today_screen

const config = site.Config {}

// This takes a screen's place if there's no such address, or if a query that the screen awaits is
// refused.
view ErrorPage(error: CallError) at else in Layout {
  <Doorway>
    // If a session has just ended, the layout is already offering a sign-in.
    if error.kind is :signed_out and not Server.session_ended {
      <SignInForm/>
    } else {
      <h1>{error.message}</h1>
      <a href="/">{translate("Back to the book")}</a>
    }
  </Doorway>
}
