// Half-written events: what their form keeps, what the schedule says of them, and what Publish
// asks.
import sim
import test_tabs { BrowserTab, css }
import server/scenarios { TestClient }
import ../share/cover { Cover }
import ../share/event { Details, EventId, Stage }
import ./account { sign_in_by_form }
import ./events
import ./fixtures {
  anns_weekend, bo, change, cruise, cruise_for_five, escorted, inn, lunch, move_to, nora, publish,
  read_by, sam, saturday, saved_event,
}
import ./main { play }
import ./screen_fixtures { first_box, pick }

with scenarios, test_tabs

// ## The form

test "a half-written event is still there after a trip to add its place" {
  play(() => {
    (ann, id) = anns_weekend()
    tab = ann.open_tab("/plan/{id}/new-event")
    tab.type("Event name", "Rave")
    tab.type("Event starts", "22:00")
    tab.type("Event ends", "02:00")
    tab.click("Add everyone else")
    tab.click("Places")
    tab.type("New place", "Cave")
    for control in ["Add place", "Schedule", "New event"] { tab.click(control) }
    expect tab.value("Event name") == "Rave"

    tab.type("Event place", "Cave")
    tab.click("Save draft")
    expect tab.texts(css(".who")) == ["Nora, Sam and Bo"]
    tab.click("New event")
    expect tab.value("Event name") == ""
  })
}

// Changes each kind of field in an event's form.
fn fill_in_a_cover(tab: BrowserTab) {
  tab.type("Event name", "Rave")
  tab.type("Event things to bring", "Whistle,")
  tab.click("Add everyone else")
  tab.click("Add a cover story")
  pick(tab, first_box, "Nora", part: "no")
  tab.type("Cover 1 place", "Spa")
  tab.type("Cover 1 starts", "11:00")
  tab.type("Cover 1 details", "A quiet one.")
  tab.type("Cover 1 escort", "Bo")
}

test "both event forms keep every kind of field, however she leaves and returns" {
  play(() => {
    (ann, id) = anns_weekend()
    _ = publish(ann, id, lunch())
    (tab, link) = (ann.open_tab("/plan/{id}"), each("New event", "Edit Lunch"))
    tab.click(link)
    fill_in_a_cover(tab)
    match each("reload", "back", "link") {
      "reload" => tab.reload()
      "back" => {
        tab.click("Guests")
        tab.back()
      }
      else => for control in ["Guests", "Schedule", link] { tab.click(control) }
    }

    expect ["Event name", "Cover 1 starts", "Cover 1 details"].map(it => tab.value(it))
      == ["Rave", "11:00", "A quiet one."]
    expect tab.value("Cover 1 escort") == "{bo}"
    expect tab.has_text(css(".truth"), "Whistle") and tab.has_text(css(".truth"), "Bo")
    expect tab.has_text(css(".cover"), "Nora") and not tab.has_text(css(".truth"), "Nora")
  })
}

test "Cancel forgets what was typed, and so does signing out" {
  play(() => {
    (ann, id) = anns_weekend()
    _ = publish(ann, id, lunch())
    (tab, link) = (ann.open_tab("/plan/{id}"), each("New event", "Edit Lunch"))
    tab.click(link)
    fill_in_a_cover(tab)
    if each(true, false) {
      tab.click("Cancel")
    } else {
      tab.set_allowed(:dialogs, true)
      tab.click("Sign out")
      sign_in_by_form(tab, "ann", "a-password")
      tab.click("Plan Nora & Sam")
    }

    tab.click(link)
    expect tab.value("Event name") != "Rave" and not tab.screen().contains("Rave")
  })
}

// ## The schedule, and Publish

const question = "Publish without your unsaved changes?"

fn marked(tab: BrowserTab) -> List<Text> {
  tab.texts(css(".slot h3")).filter(title => {
    tab.has_text(css("article", showing: title), "Unsaved changes")
  })
}

// The picnic is saved as a draft for all five, and Nora's cover for it is left in its form.
fn picnic_with_unsaved_cover() -> (TestClient, Text, EventId, BrowserTab) {
  (planner, id, cruise_id) = cruise_for_five()
  picnic_id = planner.send(Server.events.add(id, Details {
    real: saturday("Picnic", inn, "12:00", "13:00"),
    guests: saved_event(planner, id, cruise_id).details.everyone(),
  }))

  tab = planner.open_tab("/plan/{id}")
  for control in ["Edit Picnic", "Add a cover story"] { tab.click(control) }
  tab.type(first_box, "Nora")
  tab.press("enter")
  for (field, text) in [("name", "Tea"), ("place", "Inn"), ("starts", "12:00"), ("ends", "13:00")] {
    tab.type("Cover 1 {field}", text)
  }

  expect tab.has_text(css(".verdict"), "This works.")
  tab.click("Schedule")
  (planner, id, picnic_id, tab)
}

test "Publish asks about an unsaved cover, until it's saved" {
  play(() => {
    (planner, id, picnic_id, tab) = picnic_with_unsaved_cover()
    expect marked(tab) == ["Picnic"]
    tab.reload()
    expect marked(tab) == ["Picnic"]
    tab.click("Publish Picnic")
    expect tab.is_visible(question)
    tab.click("Cancel")
    expect saved_event(planner, id, picnic_id).stage is :draft

    tab.click("Edit Picnic")
    expect tab.value("Cover 1 name") == "Tea"
    tab.click("Save")
    expect marked(tab).is_empty()
    tab.click("Publish Picnic")
    expect read_by(planner, id, nora) == ["Tea", "Drinks"]
  })
}

test "Publish anyway goes on with the saved event, and keeps what was typed" {
  play(() => {
    (planner, id, _, tab) = picnic_with_unsaved_cover()
    tab.click("Publish Picnic")
    expect read_by(planner, id, nora) == ["Drinks"]
    tab.click("Publish anyway")
    expect read_by(planner, id, nora) == ["Picnic", "Drinks"] and marked(tab) == ["Picnic"]

    tab.click("Edit Picnic")
    expect tab.value("Cover 1 name") == "Tea"
    tab.click("Cancel")
    expect marked(tab).is_empty()
    for control in ["Edit Picnic", "Schedule", "Edit Cruise", "Schedule"] { tab.click(control) }
    expect marked(tab).is_empty()
  })
}

// Changes one kind of field in a surprise's form, to something that it has never had.
fn make_a_change(tab: BrowserTab, round: Int) {
  match Sim.below(3) {
    0 => tab.type("Event details", "Note {round}")
    1 => tab.type("Cover 1 name", "Story {round}")
    else => tab.type("Cover 1 things to bring", "Thing {round},")
  }
}

test "just the events with unsaved changes are marked and asked about, and just on this device" {
  set_time_limit(8m)
  play(() => {
    (planner, id) = anns_weekend()
    titles: List<Text> = ["Boat", "Dance", "Stars"]
    var ids = List<EventId>(), is_unsaved = [false; 3]
    for at, title in titles {
      var details = escorted(cruise(), bo)
      details.real.title = title
      details.real.when.day.day += at
      details.covers[0].story.when.day.day += at
      ids.push(publish(planner, id, details))
    }

    (tab, other_tab) = (planner.open_tab("/plan/{id}"), planner.open_tab("/plan/{id}"))
    phone = planner.open_tab("/plan/{id}", browser: "phone")
    for round in 0..30 {
      (at, stage) = (Sim.below(3), sim.one_of([Stage.draft, :draft, :published, :revealed]))
      move_to(planner, id, ids[at], :published)
      move_to(planner, id, ids[at], stage)
      tab.click("Edit {titles[at]}")
      (is_changed, way_out) =
        (Sim.below(3) > 0, sim.one_of(["Schedule", "Schedule", "Save", "Cancel"]))
      if is_changed { make_a_change(tab, round) }
      tab.click(way_out)
      is_unsaved[at] = way_out == "Schedule" and (is_changed or is_unsaved[at])
      if Sim.below(4) == 0 { tab.reload() }
      scenarios.wait(5s)

      expected = [0, 1, 2].filter(it => is_unsaved[it]).map(it => titles[it])
      expect marked(tab) == expected and marked(other_tab) == expected and marked(phone).is_empty()
      if stage is not :draft { continue }

      (desk, is_agreed) = (sim.one_of([tab, other_tab]), sim.one_of([true, false]))
      var before = saved_event(planner, id, ids[at])
      desk.reload()  // Otherwise the press is stopped, since the event has just changed.
      desk.click("Publish {titles[at]}")
      expect desk.is_visible(question) == is_unsaved[at]
      if is_unsaved[at] {
        desk.click(if is_agreed { "Publish anyway" } else { "Cancel" })
      }

      if is_agreed or not is_unsaved[at] { before.stage = :published }
      expect saved_event(planner, id, ids[at]) == before and marked(desk) == expected
    }
  })
}

// Makes the cruise a draft that lacks an escort, and that would tell Nora.
fn spoil_cruise(planner: TestClient, id: Str, cruise_id: EventId) {
  move_to(planner, id, cruise_id, :draft)
  change(planner, id, cruise_id, (edit it) => {
    it.covers = [Cover { ..it.covers[0], readers: [sam], escort: none }]
    it.guests = [nora, bo]
  })
}

// Publish's questions, each with the answer that goes on, if she types in another tab after this
// many of the others have been asked.
fn questions_if_typing_after(asked_before: Int) -> List<(Text, Text)> {
  var questions: List<(Text, Text)> = [
    ("Publish with a problem?", "Publish anyway"),
    ("Spoil the surprise?", "Tell them"),
  ]

  questions.insert(asked_before, (question, "Publish anyway"))
  questions
}

test "the question comes once, before any other or as soon as there are changes" {
  play(() => {
    ((planner, id, cruise_id), asked_before) = (cruise_for_five(), each(0..3))
    spoil_cruise(planner, id, cruise_id)
    (desk, form) =
      (planner.open_tab("/plan/{id}"), planner.open_tab("/plan/{id}/events/{cruise_id}"))
    if asked_before == 0 { form.type("Event name", "Boat") }
    desk.click("Publish Cruise")
    for at, (asked, answer) in questions_if_typing_after(asked_before) {
      expect desk.is_visible(asked) and saved_event(planner, id, cruise_id).stage is :draft
      if at + 1 == asked_before { form.type("Event name", "Boat") }
      desk.click(answer)
    }

    expect read_by(planner, id, nora) == ["Cruise"]
  })
}

test "Cancel at any of Publish's questions ends it, and the next press asks them afresh" {
  play(() => {
    ((planner, id, cruise_id), asked_before, canceled) = (cruise_for_five(), each(0..3), each(0..3))
    spoil_cruise(planner, id, cruise_id)
    (desk, form) =
      (planner.open_tab("/plan/{id}"), planner.open_tab("/plan/{id}/events/{cruise_id}"))
    if asked_before == 0 { form.type("Event name", "Boat") }
    desk.click("Publish Cruise")
    for at, (asked, answer) in questions_if_typing_after(asked_before)[..canceled + 1] {
      expect desk.is_visible(asked)
      if at + 1 == asked_before { form.type("Event name", "Boat") }
      desk.click(if at == canceled { "Cancel" } else { answer })
    }

    expect desk.count(css("dialog")) == 0 and saved_event(planner, id, cruise_id).stage is :draft
    form.type("Event name", "Raft")
    desk.click("Publish Cruise")
    for (asked, answer) in questions_if_typing_after(0) {
      expect desk.is_visible(asked)
      desk.click(answer)
    }

    expect read_by(planner, id, nora) == ["Cruise"]
  })
}
