import calls { Edit, Seen }
import test_tabs { css, open_blank_tab, open_tab }
import time
import server/scenarios { becomes_true }
import ../share/event { Details }
import ../share/guest { Contact }
import ./account { join_by_form, joined }
import ./events
import ./fixtures { anns_weekend, bo, inn, nora, pier, publish, sam, saturday, small_plan, spa }
import ./guests
import ./main { play }
import ./people { invited }

with scenarios

test "a guest follows the link, joins, and reads just their own published events" with test_tabs {
  play(() => {
    (ann, id) = anns_weekend()
    _ = publish(ann, id, Details {
      real: saturday("Vows", pier, "16:00", "17:00"),
      guests: [nora, sam],
    })

    _ = publish(ann, id, Details {
      real: saturday("Hair", inn, "09:00", "10:30", bring: ["Veil"]),
      guests: [nora],
    })

    _ = publish(ann, id, Details { real: saturday("Shave", spa, "11:00", "12:00"), guests: [sam] })
    _ = ann.send(Server.events.add(id, Details {
      real: saturday("Nap", inn, "13:00", "14:00"),
      guests: [nora],
    }))

    tab = open_tab("/weekend/{id}")
    join_by_form(tab, "nora")
    expect tab.texts(css(".slot h3")) == ["Hair", "Vows"]
    expect tab.texts(css(".when")) == ["9:00 am to 10:30 am", "4:00 pm to 5:00 pm"]
    expect tab.texts(css(".where")) == ["Inn, 1 Shore Road", "Pier, 3 Shore Road"]
    expect tab.texts(css(".bring")) == ["Bring: Veil"]
    expect tab.texts(css(".journey")) == ["Leave Inn by 3:30 pm. It's 30 min away."]

    desk = ann.open_tab("/plan/{id}/guests")
    desk.click("See Nora's itinerary")
    expect desk.texts(css(".day")) == tab.texts(css(".day"))
  })
}

test "an invitation is on the home screen, and goes when its guest is removed" with test_tabs {
  play(() => {
    (ann, id) = anns_weekend()
    tab = invited("nora").0.open_tab("/")
    tab.click("Your itinerary for Nora & Sam")
    expect tab.has_text(css("main"), "Nothing is on your itinerary yet.")
    ann.send(Server.guests.remove(id, Seen.of(small_plan().guests[0])))
    expect becomes_true(5s, () => tab.has_text(css("body"), "We can't find that weekend."))
  })
}

test "an itinerary follows its address, and only the planner can preview one" {
  play(() => {
    ((ann, id), guest, stranger) = (anns_weekend(), joined("bo"), joined("cy"))
    expect stranger.send(Server.itineraries.mine(id)) fails e and e.kind is :not_found
    expect stranger.send(Server.itineraries.invitations()).is_empty()
    expect guest.send(Server.itineraries.preview(id, nora)) fails e and e.kind is :not_found

    change =
      Edit.of(small_plan().guests[2].contact, Contact { name: "Bo", email: "cy@example.com" })
    _ = ann.send(Server.guests.update(id, bo, change))
    expect stranger.send(Server.itineraries.mine(id)).guest_name == "Bo"
    expect guest.send(Server.itineraries.mine(id)) fails e and e.kind is :not_found
  })
}

test "a guest is told what's on now and next, by the clock where they are" with test_tabs {
  play(() => {
    (ann, id) = anns_weekend()
    for shown in [
      saturday("Tea", inn, "17:00", "18:02"),
      saturday("Vows", pier, "19:30", "20:00"),
    ] {
      var today = Details { real: shown, guests: [nora] }
      today.real.when.day = time.Date { year: 2027, month: 3, day: 1 }
      _ = publish(ann, id, today)
    }

    // A scene starts at 09:00 UTC, which is 18:00 in Tokyo.
    tab = open_blank_tab()
    tab.set_time_zone("Asia/Tokyo")
    tab.visit("/weekend/{id}")
    join_by_form(tab, "nora")
    expect tab.texts(css(".up-next p")) == ["Now: Tea at Inn", "In 1 hr 30 min: Vows at Pier"]
    scenarios.wait(130s)
    expect tab.texts(css(".up-next p")) == ["In 1 hr 28 min: Vows at Pier"]
  })
}

test "nobody is told to set off in the morning from where they were last night" {
  play(() => {
    (ann, id) = anns_weekend()
    var bonfire = saturday("Bonfire", pier, "20:00", "23:00")
    bonfire.when.day.day = 11
    for real in [bonfire, saturday("Hair", inn, "09:00", "10:00")] {
      _ = publish(ann, id, Details { real, guests: [nora] })
    }

    entries = joined("nora").send(Server.itineraries.mine(id)).entries
    expect entries.size == 2 and entries[1].journey is none
  })
}

test "a guest is told when to leave for a party after midnight, and not when to leave it for brunch"
    with test_tabs {
  play(() => {
    (ann, id) = anns_weekend()
    var party = saturday("Party", pier, "00:15", "02:00")
    var brunch = saturday("Brunch", inn, "11:00", "12:00")
    party.when.day.day = 13
    brunch.when.day.day = 13
    for real in [saturday("Dinner", inn, "19:00", "23:45"), party, brunch] {
      _ = publish(ann, id, Details { real, guests: [nora] })
    }

    expect joined("nora").open_tab("/weekend/{id}").texts(css(".journey"))
      == ["Leave Inn by 11:45 pm. It's 30 min away."]
  })
}
