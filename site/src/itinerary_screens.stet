// A guest's own screen, and the planner's preview of it.
import browser
import icons { Icon }
import ../../share/guest { GuestId }
import ../../src/itineraries
import ../../src/packing
import ./itinerary_view { ItineraryView }
import ./layout { MemberLayout }
import ./packing_list { PackingList }
import ./planner_layout { PlannerLayout }
import ./up_next { UpNext }

view ItineraryScreen(id: Text) at "/weekend/{id}" in MemberLayout {
  live mine = await Server.itineraries.mine(id)
  live things = await Server.packing.list(id)

  <title>{@mine.heading.title}</title>
  <ItineraryView shown={@mine}>
    <UpNext entries={@mine.entries}/>
    if not @things.is_empty() { <PackingList id={id} things={@things}/> }
  </ItineraryView>
}

view PreviewScreen(id: Text, guest_id: GuestId) at "/plan/{id}/guests/{guest_id}" in PlannerLayout {
  live theirs = await Server.itineraries.preview(id, guest_id)

  <title>"An itinerary for {@theirs.guest_name}"</title>
  <div class="preview stack reading">
    <div class="row not-printed">
      <p class="muted">"This is what {@theirs.guest_name} can see right now."</p>
      <button class="end" on.click={browser.window.print()}>
        <Icon name={icons.printer}/>"Print"
      </button>
    </div>
    <ItineraryView shown={@theirs}/>
  </div>
}
