// The page. Each screen is a view with an address. To add one, write it in a file of its own and
// import that file here.
import calls { CallError }
import site
import ./count_along
import ./layout { Foyer, Layout }
import ./metronome { Metronome, WebAudio }
import ./account_screen
import ./builder_screen
import ./drafts_screen
import ./figure_screen
import ./people_screen
import ./repairs_screen
import ./reset_screens
import ./routine_screen
import ./routines_screen
import ./sign_in { SignInForm }
import ./syllabus_screen

with Metronome = WebAudio {}

// Nothing clicks but the view that offers Stop.
claim never uses Metronome.click except [count_along.CountAlong]

// The page's settings, which an ordinary app leaves as they are.
const config = site.Config {}

// This takes a screen's place if there's no such address, or if a query that the screen awaits is
// refused.
view ErrorPage(error: CallError) at else in Layout {
  // If a session has just ended, the layout is already offering a sign-in.
  if error.kind is :signed_out and not Server.session_ended {
    <Foyer><SignInForm/></Foyer>
  } else {
    <main class="flow narrow">
      <h1>{error.message}</h1>
      <a href="/">"Back to the routines"</a>
    </main>
  }
}
