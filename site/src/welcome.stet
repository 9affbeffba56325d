// What a visitor sees, at any address. Guests come this way, so it says nothing about surprises.
import icons { Icon }
import ./sign_in { SignInForm }

pub view Welcome() {
  <main>
    <div class="stack">
      <p class="name"><Icon name={icons.flower_2}/>"Wedding Weekend"</p>
      <h1>"Everyone in the right place, right on time."</h1>
      <p>
        <strong>"Invited? "</strong>
        "Use the email address that your planner has for you, and your own itinerary will be waiting."
      </p>
      <p>
        <strong>"Planning? "</strong>
        "Lay out the weekend once, and every guest gets their times, journeys and packing list."
      </p>
    </div>
    <SignInForm/>
  </main>
}
