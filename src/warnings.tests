// Where the planner's screens show her warnings. share/problems.tests has which ones she gets.
import calls { Seen }
import test_tabs { css }
import server/scenarios
import ../share/event { Details, Stage }
import ./account { joined }
import ./escort_fixtures {
  bo_is_late, bo_picks_nora_up, cruise_id, end_sauna_at, sams_cover, without_an_escort,
}
import ./events
import ./fixtures {
  anns_weekend, bo, change, cruise, escorted, inn, lunch, move_to, nora, pier, publish, sam,
  saturday, saved_event, small_plan,
}
import ./guests
import ./main { play }
import ./screen_fixtures { warnings }

with scenarios, test_tabs

test "a problem is shown on both events, before publishing, and as it's mended" {
  play(() => {
    (ann, id) = anns_weekend()
    _ = (publish(ann, id, lunch()), publish(ann, id, escorted(cruise(), bo)))
    _ = ann.send(Server.events.add(id, Details {
      real: saturday("Nightcap", inn, "21:10", "22:00"),
      guests: [nora, sam],
    }))

    tab = ann.open_tab("/plan/{id}")
    problem =
      "Nora (real day): “Cruise” and “Nightcap” are 10 min apart, but Pier to Inn takes 30 min."
    expect tab.texts(css(".problem")) == [problem, problem]
    expect tab.texts(css(".stats dd")) == ["3", "2 of 3", "1", "1"]

    tab.click("Publish Nightcap")
    expect tab.has_text(css("dialog"), problem)
    tab.click("Publish anyway")
    tab.click("Edit Nightcap")
    expect tab.texts(css(".problem")) == [problem]
    tab.type("Event starts", "21:30")
    expect tab.count(css(".problem")) == 0
    tab.click("Save")
    expect tab.texts(css(".stats dd")) == ["3", "3 of 3", "1", "0"]
  })
}

test "every problem is on the checks screen, and on just the events that have it" {
  play(() => {
    (ann, id) = anns_weekend()
    nightcap = Details { real: saturday("Nightcap", inn, "21:10", "22:00"), guests: [nora] }
    tea = Details { real: saturday("Tea", inn, "12:40", "14:00"), guests: [nora, sam, bo] }
    for details in [lunch(), tea, escorted(cruise(), bo), nightcap] {
      _ = publish(ann, id, details)
    }

    clash = "Nora and Sam: “Lunch” and “Tea” overlap by 20 min."
    rush =
      "Nora (real day): “Cruise” and “Nightcap” are 10 min apart, but Pier to Inn takes 30 min."
    tab = ann.open_tab("/plan/{id}")
    expect tab.texts(css(".problem")) == [clash, clash, rush, rush]
    tab.click("Checks")
    expect tab.texts(css(".problem")) == [clash, rush] and tab.count(css(".alert.success")) == 0
  })
}

// Nora can't get from her swim to the vows in time. The photos come between them.
fn swim_photos_and_vows() -> (Details, Details, Details) {
  (
    Details { real: saturday("Swim", inn, "10:00", "11:00"), guests: [nora] },
    Details { real: saturday("Photos", pier, "11:05", "11:15"), guests: [nora] },
    Details { real: saturday("Vows", pier, "11:20", "12:00"), guests: [nora] },
  )
}

const late_for_vows = "Nora: “Swim” and “Vows” are 20 min apart, but Inn to Pier takes 30 min."

test "a draft between two events doesn't hide the impossible journey that guests are shown" {
  play(() => {
    ((ann, id), (swim, photos, vows)) = (anns_weekend(), swim_photos_and_vows())
    _ = (publish(ann, id, swim), ann.send(Server.events.add(id, photos)), publish(ann, id, vows))
    tab = ann.open_tab("/plan/{id}/checks")
    expect tab.texts(css(".problem"))
      == ["Nora: “Swim” and “Photos” are 5 min apart, but Inn to Pier takes 30 min.", late_for_vows]
    expect tab.texts(css(".bar.troubled")) == ["Swim", "Photos", "Vows"]
  })
}

test "the planner is asked before she publishes an impossible journey with a draft in it" {
  play(() => {
    ((ann, id), (swim, photos, vows)) = (anns_weekend(), swim_photos_and_vows())
    _ = publish(ann, id, swim)
    for draft in [photos, vows] { _ = ann.send(Server.events.add(id, draft)) }
    tab = ann.open_tab("/plan/{id}")
    tab.click("Publish Vows")
    expect tab.is_visible("Publish with a problem?") and tab.has_text(css("dialog"), late_for_vows)
  })
}

// ## Escorts

test "an escort who can't reach the meeting is a warning, until the reveal" {
  play(() => {
    (ann, id) = bo_picks_nora_up()
    desk = ann.open_tab("/")
    expect warnings(desk, id).is_empty()
    end_sauna_at(ann, id, "17:16")
    for stage in [Stage.draft, Stage.published] {
      move_to(ann, id, cruise_id, stage)
      expect warnings(desk, id) == [bo_is_late]
    }

    move_to(ann, id, cruise_id, :revealed)
    expect warnings(desk, id).is_empty()
  })
}

const nora_is_stranded = "Nora: There's no escort to bring them from Inn to “Cruise”."

test "a cover at another place with no escort is a warning, until the reveal" {
  play(() => {
    (ann, id) = without_an_escort()
    desk = ann.open_tab("/")
    for stage in [Stage.draft, Stage.published] {
      move_to(ann, id, cruise_id, stage)
      expect warnings(desk, id) == [nora_is_stranded] and desk.count(css(".alert.success")) == 0
      desk.click("Schedule")
      expect desk.texts(css(".problem")) == [nora_is_stranded]
      expect desk.texts(css(".stats .warning")) == ["1"]
      desk.click("Edit Cruise")
      expect desk.texts(css(".problem")) == [nora_is_stranded]
      desk.type("Cover 1 escort", "Bo")
      expect desk.count(css(".problem")) == 0
      desk.click("Cancel")
    }

    move_to(ann, id, cruise_id, :revealed)
    expect warnings(desk, id).is_empty()
  })
}

test "when her escort is removed, Nora keeps her story and the warning is back" {
  play(() => {
    (ann, id) = bo_picks_nora_up()
    ann.send(Server.guests.remove(id, Seen.of(small_plan().guests[2])))
    expect joined("nora").open_tab("/weekend/{id}").texts(css(".slot h3")) == ["Drinks"]
    expect warnings(ann.open_tab("/"), id) == [nora_is_stranded]
  })
}

test "the question before publishing has each missing escort, even beside a clash" {
  play(() => {
    ((ann, id), has_clash) = (without_an_escort(), each(false, true))
    change(ann, id, cruise_id, (edit it) => it.covers.push(sams_cover()))
    move_to(ann, id, cruise_id, :draft)
    if has_clash { end_sauna_at(ann, id, "18:05") }
    desk = ann.open_tab("/plan/{id}")
    desk.click("Publish Cruise")
    expect desk.has_text(css("dialog"), "Bo: “Sauna” and “Cruise” overlap by 5 min.") == has_clash
    expect desk.has_text(css("dialog"), nora_is_stranded)
    expect desk.has_text(
      css("dialog"),
      "Sam: There's no escort to bring them from Spa to “Cruise”.",
    )
    desk.click("Publish anyway")
    expect saved_event(ann, id, cruise_id).stage is :published
  })
}
