// The frame around a planner's screens.
import drafts
import icons { Icon }
import router
import ../../src/account
import ./layout { Frame, Layout }

pub view PlannerLayout(id: Text, children: view()) at "/plan/{id}" in Layout {
  live name = await Server.account.my_name()

  <Frame name={@name}>
    view links() {
      <nav aria-label="Your plan">
        <a href="/plan/{id}" aria-current={current_if("")}>
          <Icon name={icons.calendar_heart}/>"Schedule"
        </a>
        <a href="/plan/{id}/checks" aria-current={current_if("checks")}>
          <Icon name={icons.chart_gantt}/>"Checks"
        </a>
        <a href="/plan/{id}/surprises" aria-current={current_if("surprises")}>
          <Icon name={icons.gift}/>"Surprises"
        </a>
        <a href="/plan/{id}/guests" aria-current={current_if("guests")}>
          <Icon name={icons.users}/>"Guests"
        </a>
        <a href="/plan/{id}/places" aria-current={current_if("places")}>
          <Icon name={icons.map_pin}/>"Places"
        </a>
      </nav>
    }
    <main class="flow">
      children()
      <drafts.UnsavedDrafts/>
    </main>
  </Frame>
}

// A screen's section is what follows /plan/ID/ in its address.
fn current_if(section: Str) -> Literal? {
  if (router.segments().get(2) else "") == section { "page" } else { none }
}
