// The page. Each screen is a view with an address. Only those in the files imported here are
// served.
import calls { CallError }
import site
import ./layout { Doorstep }
import ./account_screen
import ./booking_screen
import ./calendar_screen
import ./home_screen
import ./key_screen
import ./occasion_screen
import ./occasions_screen
import ./office_screen
import ./reset_screens
import ./sign_in { SignInForm }
import ./visit_screen
import ./visits_screen

const config = site.Config {}

// This takes a screen's place if there's no such address, or if a query that the screen awaits is
// refused.
view ErrorPage(error: CallError) at else in Doorstep {
  // If a session has just ended, the layout is already offering a sign-in.
  if error.kind is :signed_out and not Server.session_ended {
    // This is drawn in place of the Shell, whose own queries were refused, so it needs a frame.
    <main class="flow narrow doorstep"><SignInForm/></main>
  } else {
    <h1>{error.message}</h1>
    <a href="/">"Go to the first page"</a>
  }
}
