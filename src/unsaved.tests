// What the schedule says of changes that are waiting in an event's form, and what Publish asks.
import test_tabs { BrowserTab, css }
import server/scenarios { TestClient }
import ../share/event { Details, EventId }
import ./events
import ./fixtures { cruise_for_five, inn, nora, read_by, saturday, saved_event }
import ./main { play }

with scenarios, test_tabs

const question = "Publish without your unsaved changes?"

fn marked(tab: BrowserTab) -> List<Text> {
  tab.texts(css(".slot h3")).filter(title => {
    tab.has_text(css("article", showing: title), "Unsaved changes")
  })
}

// The picnic is saved as a draft for all five, and Nora's cover for it is left in its form.
fn picnic_with_unsaved_cover() -> (TestClient, Text, EventId, BrowserTab) {
  (planner, id, cruise_id) = cruise_for_five()
  picnic_id = planner.send(Server.events.add(id, Details {
    real: saturday("Picnic", inn, "12:00", "13:00"),
    guests: saved_event(planner, id, cruise_id).details.everyone(),
  }))

  tab = planner.open_tab("/plan/{id}")
  for control in ["Edit Picnic", "Add a cover story"] { tab.click(control) }
  tab.type("Cover 1 is told to", "Nora")
  tab.press("enter")
  for (field, text) in [("name", "Tea"), ("place", "Inn"), ("starts", "12:00"), ("ends", "13:00")] {
    tab.type("Cover 1 {field}", text)
  }

  expect tab.has_text(css(".verdict"), "This works.")
  tab.click("Schedule")
  (planner, id, picnic_id, tab)
}

test "Publish asks about an unsaved cover, until it's saved" {
  play(() => {
    (planner, id, picnic_id, tab) = picnic_with_unsaved_cover()
    expect marked(tab) == ["Picnic"]
    tab.reload()
    expect marked(tab) == ["Picnic"]
    tab.click("Publish Picnic")
    expect tab.is_visible(question)
    tab.click("Cancel")
    expect saved_event(planner, id, picnic_id).stage is :draft

    tab.click("Edit Picnic")
    expect tab.value("Cover 1 name") == "Tea"
    tab.click("Save")
    expect marked(tab).is_empty()
    tab.click("Publish Picnic")
    expect read_by(planner, id, nora) == ["Tea", "Drinks"]
  })
}

test "Publish anyway goes on with the saved event, and keeps what was typed" {
  play(() => {
    (planner, id, _, tab) = picnic_with_unsaved_cover()
    tab.click("Publish Picnic")
    expect read_by(planner, id, nora) == ["Drinks"]
    tab.click("Publish anyway")
    expect read_by(planner, id, nora) == ["Picnic", "Drinks"] and marked(tab) == ["Picnic"]

    tab.click("Edit Picnic")
    expect tab.value("Cover 1 name") == "Tea"
    tab.click("Cancel")
    expect marked(tab).is_empty()
    for control in ["Edit Picnic", "Schedule", "Edit Cruise", "Schedule"] { tab.click(control) }
    expect marked(tab).is_empty()
  })
}
