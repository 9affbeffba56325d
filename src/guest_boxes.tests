// The boxes in an event's form where the planner types guests' names.
import random
import sim
import test_tabs { BrowserTab, css }
import server/scenarios
import ../share/cover { Cover }
import ../share/guest { Contact }
import ./fixtures {
  anns_weekend, bo, cruise, cruise_for_five, escorted, publish, read_by, sam, saved_event,
}
import ./guests
import ./main { play }
import ./screen_fixtures { first_box, pick, second_box, truth_box }
import ./weekends

with scenarios, test_tabs

fn pick_or_clear(typed: Str) -> Text { "Pick a guest from the list, or clear “{typed}”." }

fn messages_at(tab: BrowserTab, box: Str) -> List<Text> {
  tab.texts(css(".picker:has([aria-label='{box}']) .field-error"))
}

fn add_second_cover(tab: BrowserTab, reader: Str) {
  tab.click("Add a cover story")
  pick(tab, second_box, reader)
  for (field, text) in [
    ("name", "Stroll"),
    ("place", "Pier"),
    ("starts", "17:00"),
    ("ends", "18:00"),
    ("things to bring", "Coat,"),
  ] {
    tab.type("Cover 2 {field}", text)
  }
}

test "a name that's typed but not picked stops the save, until it's picked" {
  play(() => {
    (planner, id, cruise_id) = cruise_for_five()
    before = saved_event(planner, id, cruise_id)
    tab = planner.open_tab("/plan/{id}/events/{cruise_id}")
    tab.type("Event name", "Boat")
    tab.type(first_box, "Sam")
    tab.press("tab")
    tab.click("Save")
    expect saved_event(planner, id, cruise_id) == before
    expect tab.value("Event name") == "Boat" and tab.is_focused(first_box)
    expect messages_at(tab, first_box) == ["Pick a guest from the list, or clear “Sam”."]

    tab.click(first_box)
    tab.click(css("[role=option]", text: "Sam"))
    tab.click("Save")
    expect read_by(planner, id, sam) == ["Drinks"] and read_by(planner, id, bo) == ["Boat"]
  })
}

test "Enter on a name that's nobody's saves nothing, until its box is cleared or removed" {
  play(() => {
    (planner, id, cruise_id) = cruise_for_five()
    (box, typed, cleared) = each<(Str, Str, Str?)>(
      (first_box, "Smm", some("")),
      (first_box, "Sam, Bo", some("  ")),
      (truth_box, "Smm", some("\u{a0}")),
      (second_box, "Smm", some("")),
      (second_box, "Smm", none),
    )

    before = saved_event(planner, id, cruise_id)
    tab = planner.open_tab("/plan/{id}/events/{cruise_id}")
    tab.type("Event name", "Boat")
    if box == second_box { add_second_cover(tab, "Joanna") }
    tab.type(box, typed)
    tab.press("enter")
    expect saved_event(planner, id, cruise_id) == before
    expect messages_at(tab, box) == [pick_or_clear(typed)] and tab.value(box) == typed

    if cleared is some(text) {
      tab.type(box, text)
      tab.press("tab")
    } else {
      tab.click("Remove Cover 2")
    }

    tab.click("Save")
    expect read_by(planner, id, bo) == ["Boat"]
  })
}

test "a new event isn't saved with a name left in its box" {
  play(() => {
    (planner, id, _) = cruise_for_five()
    tab = planner.open_tab("/plan/{id}/new-event")
    for (field, text) in [
      ("name", "Lunch"),
      ("place", "Inn"),
      ("starts", "12:00"),
      ("ends", "13:00"),
    ] {
      tab.type("Event {field}", text)
    }

    tab.type(truth_box, "Smm")
    tab.press("enter")
    expect planner.send(Server.weekends.get(id)).events.size == 1
    expect messages_at(tab, truth_box) == [pick_or_clear("Smm")]
    tab.type(truth_box, "")
    tab.press("tab")
    tab.click("Save draft")
    expect tab.texts(css(".slot h3")) == ["Lunch", "Cruise"]
  })
}

const boxes: List<Text> = [truth_box, first_box, second_box]
const texts: List<Text> = ["Sam", "joa", "Nora", "Smm", "Sam, Bo", " an ", "李", "", " ", "\u{a0}"]

// Does one thing that the planner might do between opening the form and pressing Save.
fn take_a_step(tab: BrowserTab) {
  box = sim.one_of(boxes)
  match Sim.below(8) {
    0..=3 => tab.type(box, sim.one_of(texts))
    4 => tab.press_in(box, "enter")
    5 => tab.press_in(box, "escape")
    6 => tab.press_in("Event name", "enter")
    else => {
      tab.press_in("Schedule", "enter")
      tab.back()
    }
  }
}

test "whatever she does in the boxes, the form is saved just when they're all blank" {
  set_time_limit(8m)
  play(() => {
    (planner, id, cruise_id) = cruise_for_five()
    var details = saved_event(planner, id, cruise_id).details
    details.covers.push(Cover {
      id: 2,
      readers: [details.guests.remove(3)],
      story: details.covers[0].story,
    })

    tab = planner.open_tab("/plan/{id}")
    for _ in 0..12 {
      event_id = publish(planner, id, details)
      tab.visit("/plan/{id}/events/{event_id}")
      tab.type("Event name", "Boat")
      for steps_left in reverse 0..2 + Sim.below(5) {
        left = boxes.map(box => (box, tab.value(box))).filter(it => not it.1.is_blank())
        if steps_left > 0 { take_a_step(tab) } else { tab.press_in("Save", "enter") }
        is_saved = saved_event(planner, id, event_id).details.real.title == "Boat"
        expect left.is_empty() or not is_saved
        if is_saved { break }
        if steps_left > 0 { continue }

        expect not left.is_empty() and tab.value("Event name") == "Boat"
        expect tab.count(css(".field-error")) == left.size
        for (box, text) in left {
          expect tab.value(box) == text and messages_at(tab, box) == [pick_or_clear(text.trim())]
        }

        tab.press_in("Cancel", "enter")
      }
    }
  })
}

fn picked_in(tab: BrowserTab, box: Str) -> List<Text> {
  chips = tab.texts(css(".picker:has([aria-label='{box}']) span"))
  chips.filter_map(it => it.strip_suffix(" ×").map(name => Text(name)))
}

test "Enter on a whole name picks that guest, or else nobody" {
  play(() => {
    (planner, id, cruise_id) = cruise_for_five()
    before = saved_event(planner, id, cruise_id)
    tab = planner.open_tab("/plan/{id}/events/{cruise_id}")
    tab.type(first_box, " ann ")
    tab.press("enter")
    expect picked_in(tab, first_box) == ["Nora", "Ann"]

    tab.type(first_box, "Ann")
    tab.press("enter")
    expect picked_in(tab, first_box) == ["Nora", "Ann"]
    expect saved_event(planner, id, cruise_id) == before

    tab.type(first_box, "")
    tab.type(first_box, "joa")
    tab.press("enter")
    expect picked_in(tab, first_box) == ["Nora", "Ann", "Joanna"]
  })
}

test "the whole name of someone who can't be picked offers nobody, and the list says why" {
  play(() => {
    (planner, id) = anns_weekend()
    tab = planner.open_tab("/plan/{id}/events/{publish(planner, id, escorted(cruise(), bo))}")
    tab.type(truth_box, "nora")
    expect tab.count(css("[role=option]")) == 0 and tab.is_visible("They've been picked already.")
  })
}

// A search for almost any of these finds another too. Each comes with some other ways to type it.
const lookalikes: List<List<Text>> = [
  ["Ann", "ann", " ANN  "],
  ["Anna", "anna "],
  ["Joanna", "\u{a0}joanna"],
  ["Ann Lee", "ann lee"],
  ["Eva", "EVA"],
  ["Éva", "éva", "E\u{301}va"],
  ["Evan", " evan"],
]

test "a whole name is offered first and picks nobody else, whoever is listed and wherever" {
  set_time_limit(8m)
  play(() => {
    (planner, id) = anns_weekend()
    var order = copy lookalikes, rng = random.new(Sim.below(1 << 30))
    rng.shuffle(edit order)
    ids = order.map(it => planner.send(Server.guests.add(id, Contact { name: it[0] })))
    tab = planner.open_tab("/plan/{id}")
    for _ in 0..4 {
      var details = cruise()
      details.covers.push(Cover { id: 2, readers: [sam], story: details.covers[0].story })
      for guest in ids {
        match Sim.below(6) {
          0 => details.guests.push(guest)
          1 => details.covers[Sim.below(2)].readers.push(guest)
          else => {}
        }
      }

      tab.visit("/plan/{id}/events/{publish(planner, id, details)}")
      for _ in 0..8 {
        (box, spellings) = (sim.one_of(boxes), sim.one_of(order))
        (name, was) = (spellings[0], picked_in(tab, box))
        is_reader = [first_box, second_box].any(it => picked_in(tab, it).has(name))
        can_be_picked = not is_reader and not was.has(name)
        tab.type(box, sim.one_of(spellings))
        if can_be_picked { expect tab.texts(css("[role=option]")).first() == name }

        // These close the list.
        if sim.one_of([true, false]) { tab.press(sim.one_of(["escape", "tab"])) }

        tab.press_in(box, "enter")
        expect picked_in(tab, box) == if can_be_picked { was + [name] } else { was }
        expect tab.value(box).is_empty() == can_be_picked and tab.is_focused(box)
        expect messages_at(tab, box).is_empty() == can_be_picked
        tab.type(box, "")
        tab.press("escape")
      }
    }
  })
}

test "a whole name leaves the others on the list, and Enter picks it after a stopped save" {
  play(() => {
    (planner, id, cruise_id) = cruise_for_five()
    tab = planner.open_tab("/plan/{id}/events/{cruise_id}")
    tab.type(first_box, "Ann")
    expect tab.texts(css("[role=option]")) == ["Ann", "Joanna"]
    for key in ["down", "enter"] { tab.press(key) }
    expect picked_in(tab, first_box) == ["Nora", "Joanna"]

    tab.type(first_box, "Ann")
    tab.press_in("Save", "enter")
    expect messages_at(tab, first_box) == [pick_or_clear("Ann")]
    tab.press("enter")
    expect picked_in(tab, first_box) == ["Nora", "Joanna", "Ann"]
    expect messages_at(tab, first_box).is_empty()
    expect tab.value(first_box) == "" and tab.is_focused(first_box)
    tab.click("Save")
    expect saved_event(planner, id, cruise_id).details.guests == [sam, bo]
  })
}
