// The line that says when an event was last updated.
import calls { Edit, Seen }
import json
import tasks
import test_tabs { BrowserTab, css, open_blank_tab }
import time
import server/scenarios { TestClient, becomes_true, kill, move_clock, start }
import ../share/atlas { Venue }
import ../share/kept { Telling }
import ./account { join_by_form, joined }
import ./events
import ./fixtures {
  anns_weekend, bo, change, clock, cruise, escorted, inn, move_to, nora, pier, publish, retimed,
  sam, saturday, saved_event, small_plan, spa,
}
import ./guests
import ./itineraries
import ./main { play }
import ./places
import ./weekends

with scenarios

const lunch = 7
const sauna = 8

// Sets the clock forward to this time in March, in UTC. A scene starts at 09:00 on the 1st.
fn skip_to(of_day: Str, day: Int = 1) {
  move_clock(time.Date { year: 2027, month: 3, day }.at(clock(of_day)) + 1s - Clock.now())
}

// Each entry's name, followed by its line if it has one.
fn lines(tab: BrowserTab) -> List<Text> { tab.texts(css(".slot h3, .updated")) }

fn preview(ann: TestClient, id: Str, guest: Int) -> List<Text> {
  lines(ann.open_tab("/plan/{id}/guests/{guest}"))
}

fn lunch_and_sauna() -> (TestClient, Text) {
  (ann, id) = anns_weekend()
  meal = Details { real: saturday("Lunch", inn, "12:00", "13:00"), guests: [nora, bo] }
  steam = Details { real: saturday("Sauna", spa, "16:00", "17:00"), guests: [bo] }
  expect publish(ann, id, meal) == lunch and publish(ann, id, steam) == sauna
  (ann, id)
}

fn after_moving_lunch() -> (TestClient, Text) {
  (ann, id) = lunch_and_sauna()
  skip_to("09:30")
  change(ann, id, lunch, (edit it) => { it.real = saturday("Lunch", inn, "12:30", "13:30") })
  (ann, id)
}

const at_9_30 = "Updated Mar 1, 9:30 am"

test "moving lunch gives it a line on open screens and in previews" with test_tabs {
  play(() => {
    (ann, id) = lunch_and_sauna()
    (hers, his) = (joined("nora").open_tab("/weekend/{id}"), joined("bo").open_tab("/weekend/{id}"))
    (desk, to_print) = (ann.open_tab("/plan/{id}"), ann.open_tab("/plan/{id}/guests/{bo}"))
    expect lines(hers) == ["Lunch"] and lines(his) == ["Lunch", "Sauna"]

    desk.click("Edit Lunch")
    desk.type("Event starts", "12:30")
    desk.type("Event ends", "13:30")
    skip_to("09:30")
    desk.click("Save")
    expect becomes_true(5s, () => lines(hers) == ["Lunch", at_9_30])
    expect becomes_true(
      5s,
      () => [his, to_print].all(it => lines(it) == ["Lunch", at_9_30, "Sauna"]),
    )
    expect preview(ann, id, nora) == ["Lunch", at_9_30]
    expect desk.address() == "/plan/{id}" and not desk.screen().contains("Updated")
  })
}

test "a printed itinerary has the line" with test_tabs {
  play(() => {
    (ann, id) = after_moving_lunch()
    tab = ann.open_tab("/plan/{id}/guests/{each(nora, bo)}")
    tab.set_printing(true)
    expect tab.is_visible(at_9_30) and not tab.is_visible("Print")
  })
}

type Part = bring | name | place | day | starts | ends | details

fn alter(edit shown: Listing, part: Part) {
  match part {
    :bring => shown.bring.push("Hat")
    :name => shown.title = "Picnic"
    :place => shown.place = pier
    :day => shown.when.day.day = 11
    :starts => shown.when.starts = clock("12:31")
    :ends => shown.when.ends = clock("13:31")
    :details => shown.note = "On the terrace."
  }
}

test "a change to any one part moves the line, and so does undoing it" with test_tabs {
  play(() => {
    ((ann, id), part) = (after_moving_lunch(), each(Part.all))
    was = saved_event(ann, id, lunch).details
    skip_to("15:05", day: 2)
    change(ann, id, lunch, (edit it) => alter(edit it.real, part))
    expect preview(ann, id, nora)[1..] == ["Updated Mar 2, 3:05 pm"]
    skip_to("15:10", day: 2)
    change(ann, id, lunch, (edit it) => { it = copy was })
    expect preview(ann, id, nora) == ["Lunch", "Updated Mar 2, 3:10 pm"]
  })
}

test "saving it as it is, adding a guest or being refused leaves the line alone" with test_tabs {
  play(() => {
    (ann, id) = after_moving_lunch()
    stale = saved_event(ann, id, lunch).details
    skip_to("10:00")
    desk = ann.open_tab("/plan/{id}/events/{lunch}")
    desk.click("Save")
    change(ann, id, lunch, (edit it) => it.guests.push(sam))
    change(ann, id, lunch, (edit it) => { it.real.when.starts = clock("12:30:59") })

    desk.click("Edit Lunch")
    desk.type("Event name", " ")
    desk.click("Save")
    expect desk.is_visible("Enter a name of up to 80 characters.")
    var renamed = copy stale
    renamed.real.title = "Brunch"
    expect ann.send(Server.events.update(id, lunch, Edit.of(stale, renamed))) fails _
    expect change(ann, id, lunch, (edit it) => { it.real.place = 99 }) fails _

    for name in ["nora", "bo", "sam"] {
      expect lines(joined(name).open_tab("/weekend/{id}"))[..2] == ["Lunch", at_9_30]
    }
  })
}

test "edits to places, travel times and the guest list don't count" with test_tabs {
  play(() => {
    (ann, id) = after_moving_lunch()
    skip_to("10:00")
    venue = small_plan().atlas.places[0].venue
    _ = ann.send(Server.places.update(id, inn, Edit.of(venue, Venue { ..venue, name: "Old Inn" })))
    _ = ann.send(Server.places.set_travel(id, inn, spa, retimed(15, 20)))
    ann.send(Server.guests.remove(id, Seen.of(small_plan().guests[0])))
    expect lines(joined("bo").open_tab("/weekend/{id}")) == ["Lunch", at_9_30, "Sauna"]
  })
}

test "taking an event back to draft clears its line, and a draft's edits don't count"
    with test_tabs {
  play(() => {
    (ann, id) = after_moving_lunch()
    skip_to("10:00")
    move_to(ann, id, lunch, :draft)
    change(ann, id, lunch, (edit it) => { it.real.title = "Brunch" })
    move_to(ann, id, lunch, :published)
    expect preview(ann, id, nora) == ["Brunch"]
    skip_to("11:00")
    change(ann, id, lunch, (edit it) => { it.real.note = "With eggs." })
    expect preview(ann, id, nora) == ["Brunch", "Updated Mar 1, 11:00 am"]
  })
}

test "a line outlasts a restart, and goes by the clock of the device that reads it" with test_tabs {
  play(() => {
    (ann, id) = after_moving_lunch()
    skip_to("17:00")
    change(ann, id, sauna, (edit it) => { it.real.note = "Towels are provided." })
    kill()
    start([])
    tab = open_blank_tab()
    tab.set_time_zone("Asia/Singapore")
    tab.visit("/weekend/{id}")
    join_by_form(tab, "bo")
    expect lines(tab) == ["Lunch", "Updated Mar 1, 5:30 pm", "Sauna", "Updated Mar 2, 1:00 am"]
    expect tab.texts(css(".when"))[1] == "4:00 pm to 5:00 pm"
  })
}

test "a line keeps its time when the device's clocks go forward" with test_tabs {
  play(() => {
    (_, id) = after_moving_lunch()
    skip_to("09:30", day: 15)
    tab = open_blank_tab()
    tab.set_time_zone("America/New_York")
    tab.visit("/weekend/{id}")
    join_by_form(tab, "nora")
    expect lines(tab) == ["Lunch", "Updated Mar 1, 4:30 am"]
  })
}

test "the planner can still move or delete an event that was changed and changed back" {
  play(() => {
    (ann, id) = lunch_and_sauna()
    before = ann.send(Server.weekends.get(id))
    for event in before.events {
      for note in ["Oops", ""] {
        change(ann, id, event.id, (edit it) => { it.real.note = note })
      }
    }

    expect ann.send(Server.weekends.get(id)) == before
    ann.send(Server.events.set_stage(id, Seen.of(before.events[0]), :draft))
    ann.send(Server.events.delete(id, Seen.of(before.events[1])))
  })
}

test "a time that's sent with an event is refused" with test_tabs {
  play(() => {
    (ann, id) = lunch_and_sauna()
    event = Text(json.encode(saved_event(ann, id, lunch)))
    forged = event.replace(`"stage"`, `"updated":{"real":"2027-03-01T08:00:00Z"},"stage"`)
    body = `{"id":"` + id + `","stage":"published","seen":` + forged + "}"
    expect ann.post("/_calls/events/set_stage", body).text_at("field") == "seen.updated"
    expect preview(ann, id, nora) == ["Lunch"]
  })
}

test "a save that's sent again later doesn't move the line" with test_tabs {
  play(() => {
    (ann, id) = lunch_and_sauna()
    was = saved_event(ann, id, lunch).details
    renamed = Details { ..was, real: Listing { ..was.real, title: "Brunch" } }
    retrying = ann.with_header("idempotency-key", "0b0e7c52-5f0c-4c57-9d0e-3f1f6f2a9c11")
    call = retrying.new_call(Server.events.update(id, lunch, Edit.of(was, renamed)))
    for of_day in ["09:30", "09:35"] {
      skip_to(of_day)
      expect call.send().status() == 200 and preview(ann, id, nora) == ["Brunch", at_9_30]
    }
  })
}

test "an event that's edited and taken back to draft at the same time has no line left" {
  play(() => {
    (ann, id) = lunch_and_sauna()
    was = saved_event(ann, id, lunch)
    renamed = Details { ..was.details, real: Listing { ..was.details.real, title: "Brunch" } }
    simulate(only: [], () => {
      replies = tasks.map_index(2, i => if i == 0 {
        ann.post_call(Server.events.update(id, lunch, Edit.of(was.details, renamed)))
      } else {
        ann.post_call(Server.events.set_stage(id, Seen.of(was), :draft))
      })

      // If the edit came first, the other call is refused and the line stays.
      move_to(ann, id, lunch, :published)
      entry = copy ann.send(Server.itineraries.preview(id, nora)).entries[0]
      expect entry.title == "Brunch" and (entry.updated is none) == (replies[1].status() == 200)
    })
  })
}

// ## Surprises

const surprise = 7
const at_10 = "Updated Mar 1, 10:00 am"

// Nora's drinks were changed at 09:30. The cruise that Bo is in on hasn't been, and it's now 10:00.
fn after_changing_drinks() -> (TestClient, Text) {
  (ann, id) = anns_weekend()
  expect publish(ann, id, cruise()) == surprise
  skip_to("09:30")
  change(ann, id, surprise, (edit it) => { it.covers[0].story.note = "In the garden." })
  skip_to("10:00")
  (ann, id)
}

fn swim_for(reader: GuestId) -> Cover {
  Cover { id: 2, readers: [reader], story: saturday("Swim", pier, "17:00", "19:00", ["Coat"]) }
}

test "a story's line is for its readers, and the real event's is for the others" with test_tabs {
  play(() => {
    (ann, id) = after_changing_drinks()
    hers = joined("nora").open_tab("/weekend/{id}")
    expect lines(hers) == ["Drinks", at_9_30] and preview(ann, id, bo) == ["Cruise"]
    before = hers.screen()
    always(
      () => hers.screen() == before,
      () => {
        change(ann, id, surprise, (edit it) => { it.real.title = "Voyage" })
        scenarios.wait(10s)
      },
    )

    hers.reload()
    expect hers.screen() == before and preview(ann, id, bo) == ["Voyage", at_10]
  })
}

test "an escort's step has no line, and choosing an escort doesn't count" with test_tabs {
  play(() => {
    (ann, id) = after_changing_drinks()
    change(ann, id, surprise, (edit it) => { it = escorted(it, bo) })
    expect preview(ann, id, bo) == ["Meet Nora", "Cruise"]
    change(ann, id, surprise, (edit it) => { it.real.when.starts = clock("18:30") })
    expect preview(ann, id, bo) == ["Meet Nora", "Cruise", at_10]
    expect preview(ann, id, nora) == ["Drinks", at_9_30]
  })
}

test "a reveal shows the real event's line, and hiding it again the story's" with test_tabs {
  play(() => {
    (ann, id) = after_changing_drinks()
    move_to(ann, id, surprise, :revealed)
    expect preview(ann, id, nora) == ["Cruise"]
    change(ann, id, surprise, (edit it) => { it.real.note = "Mind the step." })
    skip_to("11:00")
    expect preview(ann, id, nora) == ["Cruise", at_10]
    move_to(ann, id, surprise, :published)
    kill()
    start([])
    expect preview(ann, id, nora) == ["Drinks", at_9_30]
    move_to(ann, id, surprise, :revealed)
    expect preview(ann, id, nora) == ["Cruise", at_10] and preview(ann, id, bo) == ["Cruise", at_10]

    move_to(ann, id, surprise, :draft)
    move_to(ann, id, surprise, :published)
    expect preview(ann, id, nora) == ["Drinks"] and preview(ann, id, bo) == ["Cruise"]
  })
}

test "a new reader sees their cover's line, even if they take its last reader's place"
    with test_tabs {
  play(() => {
    ((ann, id), keeps_nora) = (after_changing_drinks(), each(true, false))
    change(ann, id, surprise, (edit it) => {
      it.covers[0].readers = if keeps_nora { [sam, nora] } else { [sam] }
    })

    expect preview(ann, id, sam) == ["Drinks", at_9_30]
  })
}

test "a new cover has no line, until it's given to someone who was reading something else"
    with test_tabs {
  play(() => {
    (ann, id) = after_changing_drinks()
    change(ann, id, surprise, (edit it) => it.covers.push(swim_for(sam)))
    expect preview(ann, id, sam) == ["Swim"]
    change(ann, id, surprise, (edit it) => {
      it = Details {
        ..it,
        guests: [],
        covers: [Cover { ..swim_for(sam), readers: [sam, nora, bo] }],
      }
    })

    expect [sam, nora, bo].map(it => preview(ann, id, it).join(": "))
      == ["Swim", "Swim: {at_10}", "Swim: {at_10}"]
  })
}

test "a reader who's moved to another cover with the same story keeps their line" with test_tabs {
  play(() => {
    (ann, id) = after_changing_drinks()
    change(ann, id, surprise, (edit it) => {
      it.covers.push(Cover { ..it.covers[0], id: 2, readers: [sam] })
    })

    change(ann, id, surprise, (edit it) => {
      (it.covers[0].readers, it.covers[1].readers) = ([sam], [nora])
    })

    expect preview(ann, id, nora) == ["Drinks", at_9_30] and preview(ann, id, sam) == ["Drinks"]
  })
}

test "a reader who's told the truth sees the real event's line" with test_tabs {
  play(() => {
    (ann, id) = after_changing_drinks()
    was = saved_event(ann, id, surprise).details
    renamed = Details { real: Listing { ..was.real, title: "Voyage" }, guests: [bo, nora] }
    expect ann.send(Server.events.update(id, surprise, Edit.of(was, renamed))) fails _
    agreed = Telling { event: surprise, guest: nora, address: "nora@example.com" }
    uncovered = Details { ..renamed, real: was.real }
    _ = ann.send(Server.events.update(id, surprise, Edit.of(was, uncovered), [agreed]))
    expect preview(ann, id, nora) == ["Cruise"]
  })
}
