// The page. Each screen is a view with an address. To add one, write it in a file of its own and
// import that file here.
import calls { CallError }
import site
import ./account_screen
import ./checks_screen
import ./event_screens
import ./guests_screen
import ./home_screen
import ./itinerary_screens
import ./layout { Layout }
import ./people_screen
import ./places_screen
import ./reset_screens
import ./schedule_screen
import ./surprises_screen
import ./welcome { Welcome }

// A half-written surprise mustn't stay on a device that its planner has borrowed.
const config = site.Config { erase_unsent_at_sign_out: true }

// This takes a screen's place if there's no such address, or if a query that the screen awaits is
// refused.
view ErrorPage(error: CallError) at else in Layout {
  // If a session has just ended, the layout is already offering a sign-in.
  if error.kind is :signed_out and not Server.session_ended {
    <Welcome/>
  } else {
    <main class="flow narrow">
      <h1>"Sorry"</h1>
      <p>{error.message}</p>
      <a href="/">"Go to your weekends"</a>
    </main>
  }
}
