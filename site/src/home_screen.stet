// The first screen lists someone's weekends.
import locale
import router
import ../../share/plan { Heading }
import ../../src/account
import ../../src/itineraries
import ../../src/weekends
import ./layout { MemberLayout }
import ./weekend_dialogs { NewWeekendDialog }

view HomeScreen() at "/" in MemberLayout {
  live planned = await Server.weekends.planned()
  live invitations = await Server.itineraries.invitations()
  live address = await Server.account.my_email()
  var is_starting = false

  <h1>"Your weekends"</h1>
  <section>
    <h2>"You're invited"</h2>
    if @invitations.is_empty() {
      <p class="muted">
        "Nothing yet. If you're expecting an itinerary, ask your planner to list you as {@address}."
      </p>
    }
    for weekend in @invitations {
      <WeekendCard
        heading={weekend.heading}
        href="/weekend/{weekend.id}"
        aria-label="Your itinerary for {weekend.heading.title}"
      />
    }
  </section>
  <section>
    <header>
      <h2>"You're planning"</h2>
      <button
        class="ghost"
        on.click={
          id = await Server.weekends.start_sample()
          router.push("/plan/{id}")
        }
      >
        "Try a sample"
      </button>
      <button on.click={@is_starting = true}>"Plan a weekend"</button>
    </header>
    if @planned.is_empty() {
      <p class="muted">"Are you the maid of honor? Start here."</p>
    }
    for weekend in @planned {
      <WeekendCard
        heading={weekend.heading}
        href="/plan/{weekend.id}"
        aria-label="Plan {weekend.heading.title}"
      />
    }
  </section>
  if @is_starting { <NewWeekendDialog on.close={@is_starting = false}/> }
}

view WeekendCard(heading: Heading, ...a) {
  <a class="card weekend" ...>
    <h3>{heading.title}</h3>
    <p class="muted">{locale.date(heading.wedding_day, :full)}</p>
  </a>
}
