// What an event's form says of a cover, beside the other events that its guests are going to.
import test_tabs { css }
import server/scenarios
import ../share/event { Details }
import ./fixtures {
  bo, cruise_for_five, inn, move_to, nora, publish, sam, saturday, saved_event, spa,
}
import ./screen_fixtures { works }
import ./main { play }

with scenarios, test_tabs

fn may_not_manage(names: Str) -> Text { "{names} may not manage both this and “Massage”." }

test "a verdict warns of any event that its reader or escort can't also manage" {
  play(() => {
    (planner, id, cruise_id) = cruise_for_five()
    (guests, place, starts, ends, verdict) = each<(List<Int>, Int, Str, Str, Text)>(
      ([nora], spa, "17:10", "18:30", may_not_manage("Nora")),
      ([nora], inn, "21:29", "22:00", may_not_manage("Nora")),
      ([bo], spa, "17:40", "18:30", may_not_manage("Bo")),
      ([nora, sam, bo], spa, "17:40", "18:30", may_not_manage("Nora and Bo")),
      ([nora], spa, "16:00", "18:30", "Nora may not get here in time from “Massage”."),
      ([nora], spa, "17:00", "18:30", "Nora may not get here in time from “Massage”."),
      (
        [nora, bo],
        spa,
        "17:10",
        "18:30",
        "Bo may not get here in time from “Massage”. " + may_not_manage("Nora"),
      ),
      ([nora], inn, "21:30", "22:00", works),
      ([sam], spa, "17:10", "18:30", works),
    )

    _ = publish(planner, id, Details { real: saturday("Massage", place, starts, ends), guests })
    tab = planner.open_tab("/plan/{id}/events/{cruise_id}")
    expect tab.texts(css(if verdict == works { ".verdict.success" } else { ".verdict.warning" }))
      == [verdict]
    tab.type("Event name", "Boat")
    tab.click("Save")
    expect saved_event(planner, id, cruise_id).details.real.title == "Boat"
  })
}

test "a revealed cover's verdict only heeds the real event" {
  play(() => {
    (planner, id, cruise_id) = cruise_for_five()
    move_to(planner, id, cruise_id, :revealed)
    (starts, ends, verdict) =
      each<(Str, Str, Text)>(("17:10", "17:30", works), ("21:29", "22:00", may_not_manage("Nora")))

    _ = publish(planner, id, Details {
      real: saturday("Massage", inn, starts, ends),
      guests: [nora],
    })

    expect planner.open_tab("/plan/{id}/events/{cruise_id}").texts(css(".verdict")) == [verdict]
  })
}

test "a cover that's left on another day is told which day to set off on" {
  play(() => {
    (planner, id, cruise_id) = cruise_for_five()
    _ = publish(planner, id, Details {
      real: saturday("Lunch", inn, "12:00", "17:30"),
      guests: [nora],
    })

    tab = planner.open_tab("/plan/{id}/events/{cruise_id}")
    tab.type("Event day", "2027-06-11")
    expect tab.texts(css(".problem"))
      == ["Nora (pretend day): “Lunch” and “Drinks” overlap by 30 min."]
    fault = "They'd reach Pier 23 hr 30 min late. It has to start by 5:30 pm on Friday, Jun 11."
    expect tab.texts(css(".verdict")) == [fault]
    tab.click("Save")
    expect tab.texts(css(".form-error"))
      == ["The cover story “Drinks” wouldn't work for Nora. {fault}"]
  })
}

test "a fault only names the day if that isn't the cover's" {
  play(() => {
    (planner, id, cruise_id) = cruise_for_five()
    tab = planner.open_tab("/plan/{id}/events/{cruise_id}")
    tab.type("Event day", "2027-06-13")
    expect tab.texts(css(".verdict")) == [
      "It ends 22 hr 30 min before they set off at 5:30 pm on Sunday, Jun 13, so they'd have gone.",
    ]
    tab.type("Event day", "2027-06-12")
    tab.type("Cover 1 starts", "17:45")
    expect tab.texts(css(".verdict"))
      == ["They'd reach Pier 15 min late. It has to start by 5:30 pm."]
  })
}
