// What an event's form says of a cover: its own faults, or else what may keep its guests from it.
import calls { Seen }
import test_tabs { BrowserTab, css }
import server/scenarios
import ../share/cover { Cover }
import ../share/event { Details, Stage }
import ../share/guest { Contact }
import ./escort_fixtures {
  bo_picks_nora_up, cruise_id, end_sauna_at, make_sauna_a_cover, without_an_escort,
}
import ./events
import ./fixtures {
  anns_weekend, bo, change, clock, cruise, cruise_for_five, escorted, inn, move_to, nora, pier,
  publish, sam, saturday, saved_event, spa,
}
import ./guests
import ./main { play }
import ./screen_fixtures { first_box, pick, works }

with scenarios, test_tabs

// ## A cover's own faults

test "a planner mends a cover as the form advises" {
  play(() => {
    (ann, id) = anns_weekend()
    event_id = publish(ann, id, Details { ..cruise(), guests: [nora, bo], covers: [] })
    tab = ann.open_tab("/plan/{id}/events/{event_id}")
    tab.click("Add a cover story")
    pick(tab, first_box, "Nora", part: "no")
    tab.type("Cover 1 name", "Drinks")
    tab.type("Cover 1 place", "Spa")
    tab.type("Cover 1 starts", "18:00")
    tab.type("Cover 1 ends", "19:00")
    expect tab.has_text(css(".verdict"), "It needs a travel time between Spa and Pier.")
    tab.type("Travel time in minutes", "5")
    tab.click("Save travel time")
    expect tab.has_text(css(".verdict"), "They'd reach Pier 5 min late.")

    tab.type("Cover 1 place", "Inn")
    faults = "They'd reach Pier 30 min late. It has to start by 5:30 pm. It doesn't tell them to bring: Coat."
    expect tab.texts(css(".verdict")) == [faults]
    tab.click("Save")
    expect tab.has_text(css(".form-error"), faults)

    tab.type("Cover 1 starts", "17:00")
    tab.click("Add what's missing")
    expect tab.texts(css(".verdict")) == ["There's no escort to bring Nora to “Cruise”."]
    tab.type("Cover 1 escort", "Bo")
    expect tab.texts(css(".verdict")) == [works]
    tab.click("Save")
    expect tab.texts(css(".secret")) == [
      "Nora: “Drinks” at Inn, 5:00 pm to 7:00 pm. Set off from Inn by 5:30 pm. Bo picks them up at 5:30 pm.",
    ]
    expect saved_event(ann, id, event_id).details.guests == [bo]
  })
}

test "a cover that's left on another day is told which day to set off on" {
  play(() => {
    (planner, id, event_id) = cruise_for_five()
    _ = publish(planner, id, Details {
      real: saturday("Lunch", inn, "12:00", "17:30"),
      guests: [nora],
    })

    tab = planner.open_tab("/plan/{id}/events/{event_id}")
    tab.type("Event day", "2027-06-11")
    expect tab.texts(css(".problem"))
      == ["Nora (pretend day): “Lunch” and “Drinks” overlap by 30 min."]
    fault = "They'd reach Pier 23 hr 30 min late. It has to start by 5:30 pm on Friday, Jun 11."
    expect tab.texts(css(".verdict")) == [fault]
    tab.click("Save")
    expect tab.texts(css(".form-error"))
      == ["The cover story “Drinks” wouldn't work for Nora. {fault}"]
  })
}

test "a fault only names the day if that isn't the cover's" {
  play(() => {
    (planner, id, event_id) = cruise_for_five()
    tab = planner.open_tab("/plan/{id}/events/{event_id}")
    tab.type("Event day", "2027-06-13")
    expect tab.texts(css(".verdict")) == [
      "It ends 22 hr 30 min before they set off at 5:30 pm on Sunday, Jun 13, so they'd have gone.",
    ]
    tab.type("Event day", "2027-06-12")
    tab.type("Cover 1 starts", "17:45")
    expect tab.texts(css(".verdict"))
      == ["They'd reach Pier 15 min late. It has to start by 5:30 pm."]
  })
}

// ## Other events

fn may_not_manage(names: Str) -> Text { "{names} may not manage both this and “Massage”." }

test "a verdict warns of any event that its reader or escort can't also manage" {
  play(() => {
    (planner, id, event_id) = cruise_for_five()
    (guests, place, starts, ends, verdict) = each<(List<Int>, Int, Str, Str, Text)>(
      ([nora], spa, "17:10", "18:30", may_not_manage("Nora")),
      ([nora], inn, "21:29", "22:00", may_not_manage("Nora")),
      ([bo], spa, "17:40", "18:30", may_not_manage("Bo")),
      ([nora, sam, bo], spa, "17:40", "18:30", may_not_manage("Nora and Bo")),
      ([nora], spa, "16:00", "18:30", "Nora may not get here in time from “Massage”."),
      ([nora], spa, "17:00", "18:30", "Nora may not get here in time from “Massage”."),
      (
        [nora, bo],
        spa,
        "17:10",
        "18:30",
        "Bo may not get here in time from “Massage”. " + may_not_manage("Nora"),
      ),
      (
        [nora, bo],
        spa,
        "16:00",
        "18:30",
        "Nora may not get here in time from “Massage”. Bo may not get here in time from “Massage”.",
      ),
      ([nora], inn, "21:30", "22:00", works),
      ([sam], spa, "17:10", "18:30", works),
    )

    _ = publish(planner, id, Details { real: saturday("Massage", place, starts, ends), guests })
    tab = planner.open_tab("/plan/{id}/events/{event_id}")
    expect tab.texts(css(if verdict == works { ".verdict.success" } else { ".verdict.warning" }))
      == [verdict]
    tab.type("Event name", "Boat")
    tab.click("Save")
    expect saved_event(planner, id, event_id).details.real.title == "Boat"
  })
}

test "a verdict names up to eight guests, and otherwise six and a count" {
  play(() => {
    (ann, id) = anns_weekend()
    var details = escorted(cruise(), bo)
    for name in ["Al", "Cy", "Di", "Ed", "Flo", "Gus", "Hal", "Ivy"] {
      details.covers[0].readers.push(ann.send(Server.guests.add(id, Contact { name })))
    }

    massage = Details {
      real: saturday("Massage", spa, "17:10", "18:30"),
      guests: details.readers(),
    }

    (event_id, massage_id) = (publish(ann, id, details), publish(ann, id, massage))
    tab = ann.open_tab("/plan/{id}/events/{event_id}")
    expect tab.texts(css(".verdict")) == [may_not_manage("Nora, Al, Cy, Di, Ed, Flo and 3 others")]

    change(ann, id, massage_id, (edit it) => it.guests.truncate(8))  // This takes off Ivy.
    tab.reload()
    expect tab.texts(css(".verdict")) == [may_not_manage("Nora, Al, Cy, Di, Ed, Flo, Gus and Hal")]
  })
}

test "a cover that its reader can't reach is a warning, and can still be saved" {
  play(() => {
    ((ann, id), ends) = (anns_weekend(), each("17:45", "17:16", "17:15"))
    var details = escorted(cruise(), bo)
    details.covers[0].story.when.starts = clock("17:30")
    event_id = publish(ann, id, details)
    _ = publish(ann, id, Details { real: saturday("Massage", spa, "16:00", ends), guests: [nora] })
    tab = ann.open_tab("/plan/{id}/events/{event_id}")
    if ends == "17:15" {
      expect tab.texts(css(".verdict.success")) == [works]
    } else {
      expect tab.texts(css(".verdict")) == ["Nora may not get here in time from “Massage”."]
      expect tab.count(css(".verdict.warning")) == 1 and tab.count(css(".verdict.success")) == 0
    }

    tab.type("Event name", "Voyage")
    tab.click("Save")
    expect saved_event(ann, id, event_id).details.real.title == "Voyage"
  })
}

test "an earlier event is only in the verdict of a cover whose reader or escort it makes late" {
  set_time_limit(2m)
  play(() => {
    (ann, id) = anns_weekend()
    var details = escorted(cruise(), bo, :at_start)
    stroll = saturday("Stroll", pier, "17:00", "18:00", bring: ["Coat"])
    details.covers.push(Cover { id: 2, readers: [sam], story: stroll })
    event_id = publish(ann, id, details)
    tab = ann.open_tab("/plan/{id}/events/{event_id}")
    (stage, its_stage) = each((Stage.published, Stage.draft), (Stage.draft, Stage.published))
    move_to(ann, id, event_id, stage)

    // These are the minutes to each cover. A journey that hasn't been timed needs six hours.
    for (place, minutes) in [(inn, [0, 30]), (spa, [15, 360]), (pier, [30, 0])] {
      for (ends, gap) in [("16:30", 30), ("16:31", 29), ("17:00", 0), ("17:01", -1)] {
        for guest in [nora, sam, bo] {
          nap = publish(ann, id, Details {
            real: saturday("Nap", place, "15:00", ends),
            guests: [guest],
          })

          move_to(ann, id, nap, its_stage)
          tab.reload()
          for at, (reader, name) in [(nora, "Nora"), (sam, "Sam")] {
            (verdict, is_late) =
              (tab.texts(css(".verdict"))[at], reader == guest and gap < minutes[at])
            is_escort_late = reader == nora and guest == bo and gap < minutes[at]
            expect verdict.contains("This works") == not (is_late or is_escort_late)
            expect (verdict.contains("Bo") and verdict.contains("“Nap”")) == is_escort_late
            expect (verdict.contains(name) and verdict.contains("“Nap”")) == is_late
          }

          ann.send(Server.events.delete(id, Seen.of(saved_event(ann, id, nap))))
        }
      }
    }
  })
}

test "a conflict on either day is in a verdict, unless it has a fault or the reveal ends it" {
  play(() => {
    (ann, id) = anns_weekend()
    (really_ends, said_to_end) = each(("17:10", "16:00"), ("16:00", "17:10"), ("17:10", "17:10"))
    _ = publish(ann, id, Details {
      real: saturday("Magic", inn, "15:00", really_ends),
      covers: [
        Cover { id: 1, readers: [nora, sam], story: saturday("Tea", inn, "15:00", said_to_end) },
      ],
    })

    event_id = publish(ann, id, cruise())
    tab = ann.open_tab("/plan/{id}/events/{event_id}")
    tab.click("Add a cover story")  // The rest of the form needn't be complete.
    pick(tab, first_box, "Sam")
    expect tab.texts(css(".verdict")) == [
      "Nora and Sam may not get here in time from “Magic”. There's no escort to bring Nora and Sam to “Cruise”.",
    ]
    tab.type("Event things to bring", "Hat,")
    expect tab.texts(css(".verdict.danger")) == ["It doesn't tell them to bring: Hat."]
    expect tab.count(css(".verdict.warning")) == 0

    tab.click("Cancel")
    move_to(ann, id, event_id, :revealed)
    tab.visit("/plan/{id}/events/{event_id}")
    expect tab.texts(css(".verdict")) == [works]
  })
}

test "a revealed cover's verdict only heeds the real event" {
  play(() => {
    (planner, id, event_id) = cruise_for_five()
    move_to(planner, id, event_id, :revealed)
    (starts, ends, verdict) =
      each<(Str, Str, Text)>(("17:10", "17:30", works), ("21:29", "22:00", may_not_manage("Nora")))

    _ = publish(planner, id, Details {
      real: saturday("Massage", inn, starts, ends),
      guests: [nora],
    })

    expect planner.open_tab("/plan/{id}/events/{event_id}").texts(css(".verdict")) == [verdict]
  })
}

// ## Escorts

fn verdicts(desk: BrowserTab, id: Str) -> List<Text> {
  desk.visit("/plan/{id}/events/{cruise_id}")
  desk.texts(css(".verdict"))
}

test "a verdict warns of an escort who can't reach the meeting, until the reveal" {
  play(() => {
    (ann, id) = bo_picks_nora_up()
    desk = ann.open_tab("/")
    expect verdicts(desk, id) == [works]
    end_sauna_at(ann, id, "17:16")
    for stage in [Stage.draft, Stage.published] {
      move_to(ann, id, cruise_id, stage)
      expect verdicts(desk, id) == ["Bo may not get here in time from “Sauna”."]
    }

    move_to(ann, id, cruise_id, :revealed)
    expect verdicts(desk, id) == [works]
  })
}

test "a verdict warns of an escort who's held up by his own surprise" {
  play(() => {
    (ann, id) = bo_picks_nora_up()
    make_sauna_a_cover(ann, id)
    end_sauna_at(ann, id, "17:01")
    expect verdicts(ann.open_tab("/"), id) == ["Bo may not get here in time from “Tasting”."]
  })
}

test "a verdict warns of a cover at another place with no escort, until the reveal" {
  play(() => {
    (ann, id) = without_an_escort()
    desk = ann.open_tab("/")
    for stage in [Stage.draft, Stage.published] {
      move_to(ann, id, cruise_id, stage)
      expect verdicts(desk, id) == ["There's no escort to bring Nora to “Cruise”."]
      expect desk.count(css(".verdict.warning")) == 1
      desk.type("Cover 1 escort", "Bo")
      expect desk.texts(css(".verdict.success")) == [works]
      desk.click("Cancel")
    }

    move_to(ann, id, cruise_id, :revealed)
    expect verdicts(desk, id) == [works]
  })
}

test "a cover with no readers yet has a verdict of its own, and can't be saved" {
  play(() => {
    (ann, id) = anns_weekend()
    tab = ann.open_tab("/plan/{id}/events/{publish(ann, id, escorted(cruise(), bo))}")
    tab.click("Add a cover story")
    for (field, text) in [
      ("name", "Swim"), ("place", "Inn"), ("starts", "17:00"), ("ends", "19:00"),
    ] {
      tab.type("Cover 2 {field}", text)
    }

    tab.click("Add what's missing")
    expect tab.texts(css(".verdict"))
      == [works, "There's no escort to bring its readers to “Cruise”."]
    tab.click("Save")
    expect tab.texts(css(".form-error")) == ["Choose who is told the cover story “Swim”."]
  })
}
