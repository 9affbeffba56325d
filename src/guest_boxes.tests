// The boxes in an event's form where the planner types guests' names.
import test_tabs { BrowserTab, css }
import server/scenarios
import ./fixtures { bo, cruise_for_five, read_by, sam, saved_event }
import ./main { play }
import ./weekends

with scenarios, test_tabs

const truth_box = "Guests who are told this"
const first_box = "Cover 1 is told to"
const second_box = "Cover 2 is told to"

fn pick_or_clear(typed: Str) -> Text { "Pick a guest from the list, or clear “{typed}”." }

fn messages_at(tab: BrowserTab, box: Str) -> List<Text> {
  tab.texts(css(".picker:has([aria-label='{box}']) .field-error"))
}

fn pick(tab: BrowserTab, box: Str, name: Str) {
  tab.type(box, name)
  tab.click(css("[role=option]", text: name))
}

fn add_second_cover(tab: BrowserTab, reader: Str) {
  tab.click("Add a cover story")
  pick(tab, second_box, reader)
  for (field, text) in [
    ("name", "Stroll"),
    ("place", "Pier"),
    ("starts", "17:00"),
    ("ends", "18:00"),
    ("things to bring", "Coat,"),
  ] {
    tab.type("Cover 2 {field}", text)
  }
}

test "a name that's typed but not picked stops the save, until it's picked" {
  play(() => {
    (planner, id, cruise_id) = cruise_for_five()
    before = saved_event(planner, id, cruise_id)
    tab = planner.open_tab("/plan/{id}/events/{cruise_id}")
    tab.type("Event name", "Boat")
    tab.type(first_box, "Sam")
    tab.press("tab")
    tab.click("Save")
    expect saved_event(planner, id, cruise_id) == before
    expect tab.value("Event name") == "Boat" and tab.is_focused(first_box)
    expect messages_at(tab, first_box) == ["Pick a guest from the list, or clear “Sam”."]

    tab.click(first_box)
    tab.click(css("[role=option]", text: "Sam"))
    tab.click("Save")
    expect read_by(planner, id, sam) == ["Drinks"] and read_by(planner, id, bo) == ["Boat"]
  })
}

test "Enter on a name that's nobody's saves nothing, until its box is cleared or removed" {
  play(() => {
    (planner, id, cruise_id) = cruise_for_five()
    (box, typed, cleared) = each<(Str, Str, Str?)>(
      (first_box, "Smm", some("")),
      (first_box, "Sam, Bo", some("  ")),
      (truth_box, "Smm", some("\u{a0}")),
      (second_box, "Smm", some("")),
      (second_box, "Smm", none),
    )

    before = saved_event(planner, id, cruise_id)
    tab = planner.open_tab("/plan/{id}/events/{cruise_id}")
    tab.type("Event name", "Boat")
    if box == second_box { add_second_cover(tab, "Joanna") }
    tab.type(box, typed)
    tab.press("enter")
    expect saved_event(planner, id, cruise_id) == before
    expect messages_at(tab, box) == [pick_or_clear(typed)] and tab.value(box) == typed

    if cleared is some(text) {
      tab.type(box, text)
      tab.press("tab")
    } else {
      tab.click("Remove Cover 2")
    }

    tab.click("Save")
    expect read_by(planner, id, bo) == ["Boat"]
  })
}

test "a new event isn't saved with a name left in its box" {
  play(() => {
    (planner, id, _) = cruise_for_five()
    tab = planner.open_tab("/plan/{id}/new-event")
    for (field, text) in [
      ("name", "Lunch"),
      ("place", "Inn"),
      ("starts", "12:00"),
      ("ends", "13:00"),
    ] {
      tab.type("Event {field}", text)
    }

    tab.type(truth_box, "Smm")
    tab.press("enter")
    expect planner.send(Server.weekends.get(id)).events.size == 1
    expect messages_at(tab, truth_box) == [pick_or_clear("Smm")]
    tab.type(truth_box, "")
    tab.press("tab")
    tab.click("Save draft")
    expect tab.texts(css(".slot h3")) == ["Lunch", "Cruise"]
  })
}
