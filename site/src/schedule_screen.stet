// The planner's main screen.
import icons { Icon }
import locale
import ../../src/weekends { Weekend }
import ./planner_layout { PlannerLayout }
import ./weekend_dialogs { SettingsDialog }

view ScheduleScreen(id: Text) at "/plan/{id}" in PlannerLayout {
  live plan = await Server.weekends.get(id)
  var is_in_settings = false

  <title>{@plan.heading.title}</title>
  <header>
    <hgroup>
      <h1>{@plan.heading.title}</h1>
      <p>{locale.date(@plan.heading.wedding_day, :full)}</p>
    </hgroup>
    <button class="ghost" on.click={@is_in_settings = true}>
      <Icon name={icons.settings}/>"Settings"
    </button>
  </header>
  if @is_in_settings {
    <SettingsDialog
      weekend={Weekend { id, heading: @plan.heading }}
      on.close={@is_in_settings = false}
    />
  }
}
