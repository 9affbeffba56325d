// Choosing an escort, and what the guests then see.
import calls { Edit, Seen }
import tasks
import test_tabs { css, open_blank_tab }
import time
import server/scenarios { TestClient, becomes_true, kill, start }
import ../share/cover { Cover, Escort }
import ../share/event { Details, Stage }
import ./account { join_by_form, joined }
import ./escort_fixtures {
  bo_is_late, bo_picks_nora_up, cruise_id, end_sauna_at, make_sauna_a_cover, noras_cover, rosa,
  sams_cover, sauna_id, without_an_escort,
}
import ./events
import ./fixtures {
  anns_weekend, bo, change, clock, cruise, escorted, inn, move_to, nora, pier, publish, retimed,
  sam, saturday, saved_event, small_plan,
}
import ./guests
import ./main { play }
import ./packing
import ./places
import ./screen_fixtures { first_box, pick, truth_box, warnings }
import ./weekends

with scenarios

// ## Choosing one

test "at every stage, an escort has to be in on it, and can only have one cover" {
  play(() => {
    (ann, id) = bo_picks_nora_up()
    move_to(ann, id, cruise_id, each(Stage.draft, Stage.published, Stage.revealed))
    before = ann.send(Server.weekends.get(id))
    for outsider in [nora, sam, 99] {
      expect change(ann, id, cruise_id, (edit it) => { it = escorted(it, outsider) }) fails e
        and e.message == "An escort has to be one of the guests who are told the real event."
    }

    expect change(ann, id, cruise_id, (edit it) => {
      it.covers.push(Cover { ..sams_cover(), escort: it.covers[0].escort })
    }) fails e and e.kind is :invalid

    expect ann.send(Server.weekends.get(id)) == before
  })
}

test "nobody can be given a second cover of a new event, or of one that has two already" {
  play(() => {
    (ann, id) = bo_picks_nora_up()
    change(ann, id, cruise_id, (edit it) => it.covers.push(sams_cover()))
    move_to(ann, id, cruise_id, each(Stage.draft, Stage.published, Stage.revealed))
    var both = saved_event(ann, id, cruise_id).details
    both.covers[1].escort = both.covers[0].escort
    refusal = "Bo can only be the escort for one of an event's cover stories."
    expect change(ann, id, cruise_id, (edit it) => { it = copy both }) fails e
      and e.message == refusal
    expect ann.send(Server.events.add(id, both)) fails e and e.message == refusal
  })
}

test "removing a guest leaves their cover with no escort, and the others with theirs" {
  play(() => {
    (ann, id) = bo_picks_nora_up()
    rosas = Cover { ..sams_cover(), escort: Escort { guest: rosa, meets: :at_start } }
    change(ann, id, cruise_id, (edit it) => it.covers.push(rosas))
    move_to(ann, id, cruise_id, each(Stage.draft, Stage.published, Stage.revealed))
    ann.send(Server.guests.remove(id, Seen.of(small_plan().guests[2])))
    expect saved_event(ann, id, cruise_id).details.covers == [noras_cover(), rosas]
  })
}

test "a guest who is chosen and removed at the same time isn't left as an escort" {
  play(() => {
    (ann, id) = without_an_escort()
    was = saved_event(ann, id, cruise_id).details
    simulate(only: [], () => {
      replies = tasks.map_index(2, i => if i == 0 {
        ann.post_call(Server.events.update(id, cruise_id, Edit.of(was, escorted(was, bo))))
      } else {
        ann.post_call(Server.guests.remove(id, Seen.of(small_plan().guests[2])))
      })

      expect replies[1].status() == 200
      expect saved_event(ann, id, cruise_id).details == Details { ..was, guests: [rosa] }
    })
  })
}

test "the planner chooses an escort and a meeting, and her screens show both" with test_tabs {
  play(() => {
    (ann, id) = without_an_escort()
    tab = ann.open_tab("/plan/{id}/events/{cruise_id}")
    note = "Nora: “Drinks” at Inn, 5:00 pm to 7:00 pm. Set off from Inn by 5:30 pm."
    tab.type("Cover 1 escort", "Bo")
    tab.click("Save")
    expect tab.texts(css(".secret")) == ["{note} Bo picks them up at 5:30 pm."]

    tab.click("Edit Cruise")
    tab.type("Cover 1 when they meet", "There from the start")
    tab.type("Cover 1 escort", "Rosa")
    tab.reload()
    for control in ["Save", "Surprises"] {
      tab.click(control)
      expect tab.texts(css(".secret")) == ["{note} Rosa is there from the start, at 5:00 pm."]
    }

    tab.visit("/plan/{id}/events/{cruise_id}")
    for choice in ["Nobody", "Bo"] { tab.type("Cover 1 escort", choice) }
    expect tab.value("Cover 1 when they meet") == "at_set_off"
    tab.type("Cover 1 escort", "Nobody")
    tab.click("Save")
    expect tab.texts(css(".secret")) == [note]
  })
}

test "the form offers those who are in on it, unless they have another cover" with test_tabs {
  play(() => {
    (ann, id) = bo_picks_nora_up()
    change(ann, id, cruise_id, (edit it) => it.covers.push(sams_cover()))
    tab = ann.open_tab("/plan/{id}/events/{cruise_id}")
    expect tab.texts(css("[aria-label='Cover 1 escort'] option")) == ["Nobody", "Bo", "Rosa"]
    expect tab.texts(css("[aria-label='Cover 2 escort'] option")) == ["Nobody", "Rosa"]
  })
}

test "an escort who leaves the event while its form is open leaves their cover with none"
    with test_tabs {
  play(() => {
    (ann, id) = without_an_escort()
    tab = ann.open_tab("/plan/{id}/events/{cruise_id}")
    tab.type("Cover 1 escort", "Rosa")
    (is_saved, way) = (each(true, false), each("taken off", "made a reader", "removed"))
    if is_saved {
      for control in ["Save", "Edit Cruise"] { tab.click(control) }
    }

    match way {
      "taken off" => tab.press_in(truth_box, "backspace")
      "made a reader" => pick(tab, first_box, "Rosa")
      else =>
        ann.send(Server.guests.remove(id, Seen.of(ann.send(Server.weekends.get(id)).guests[3])))
    }

    expect becomes_true(5s, () => tab.value("Cover 1 escort") == "")

    // A form that has been edited stops once, to show what changed elsewhere.
    if way == "removed" and not is_saved { tab.click("Save") }
    tab.click("Save")
    saved = saved_event(ann, id, cruise_id).details
    expect tab.address() == "/plan/{id}" and saved.guests == [bo] and saved.covers[0].escort is none
  })
}

test "the question before removing a guest says whom they were to bring" with test_tabs {
  play(() => {
    (ann, id) = bo_picks_nora_up()
    magic = Details {
      real: saturday("Magic", inn, "18:00", "19:00"),
      guests: [bo],
      covers: [sams_cover()],
    }

    _ = ann.send(Server.events.add(id, escorted(magic, bo)))
    tab = ann.open_tab("/plan/{id}/guests")
    tab.click("Remove Rosa")
    expect not tab.has_text(css("dialog"), "to bring")
    for control in ["Cancel", "Remove Bo"] { tab.click(control) }
    expect tab.has_text(
      css("dialog"),
      "Bo was to bring Nora to “Cruise”. Bo was to bring Sam to “Magic”.",
    )
  })
}

// ## What guests see

fn step_text(meet: Str, set_off: Str) -> Text {
  "You're bringing Nora to “Cruise”. They're expecting “Drinks”. Meet them at {meet} pm, and set off at {set_off} pm."
}

fn packing_of(guest: TestClient, id: Str) -> List<Text> {
  guest.send(Server.packing.list(id)).map(it => it.name)
}

test "an escort who picks Nora up has a step before the cruise, and nobody else does"
    with test_tabs {
  play(() => {
    ((ann, id), escort) = (without_an_escort(), joined("bo"))
    (his, hers) = (escort.open_tab("/weekend/{id}"), joined("nora").open_tab("/weekend/{id}"))
    before = hers.screen()
    expect his.texts(css(".journey")) == ["Leave Spa by 5:50 pm. It's 10 min away."]

    change(ann, id, cruise_id, (edit it) => { it = escorted(it, bo) })
    expect becomes_true(5s, () => his.texts(css(".slot h3")) == ["Sauna", "Meet Nora", "Cruise"])
    expect his.texts(css(".when"))
      == ["4:00 pm to 5:15 pm", "5:30 pm to 6:00 pm", "6:00 pm to 9:00 pm"]
    expect his.texts(css(".journey"))
      == ["Leave Spa by 5:15 pm. It's 15 min away.", "Leave Inn by 5:30 pm. It's 30 min away."]
    expect his.texts(css(".where"))[1] == "Inn, 1 Mill Lane"
    expect his.texts(css(".step")) == [step_text("5:30", "5:30")]
    expect his.texts(css(".bring")) == ["Bring: Coat"] and packing_of(escort, id) == ["Coat"]
    expect ann.open_tab("/plan/{id}/guests/{bo}").texts(css(".day")) == his.texts(css(".day"))

    expect joined("rosa").open_tab("/weekend/{id}").texts(css(".slot h3")) == ["Cruise"]
    hers.reload()
    expect hers.screen() == before
  })
}

test "a step is next, and then now, like any entry" with test_tabs {
  play(() => {
    (ann, id) = bo_picks_nora_up()
    today = time.Date { year: 2027, month: 3, day: 1 }
    change(ann, id, cruise_id, (edit it) => {
      it.real.when.day = today
      it.covers[0].story.when.day = today
    })

    // A scene starts at 09:00 UTC, which is 17:00 in Singapore.
    scenarios.wait(20m)
    tab = open_blank_tab()
    tab.set_time_zone("Asia/Singapore")
    tab.visit("/weekend/{id}")
    join_by_form(tab, "bo")
    expect tab.texts(css(".up-next p")) == ["In 10 min: Meet Nora at Inn"]
    scenarios.wait(615s)
    expect tab.texts(css(".up-next p")) == ["Now: Meet Nora at Inn", "In 30 min: Cruise at Pier"]
  })
}

test "an escort who's there from the start brings the cover's things too" with test_tabs {
  play(() => {
    ((ann, id), escort) = (bo_picks_nora_up(), joined("bo"))
    change(ann, id, cruise_id, (edit it) => { it = escorted(it, bo, :at_start) })
    end_sauna_at(ann, id, "16:45")
    his = escort.open_tab("/weekend/{id}")
    expect his.texts(css(".journey"))[0] == "Leave Spa by 4:45 pm. It's 15 min away."
    expect his.texts(css(".step")) == [step_text("5:00", "5:30")]
    expect his.texts(css(".bring")) == ["Bring: Coat, Hat", "Bring: Coat"]
    expect packing_of(escort, id) == ["Coat", "Hat"]
    escort.send(Server.packing.set_packed("Hat", id, true))
  })
}

test "a step follows the event's start and the travel time, unseen by its reader" with test_tabs {
  play(() => {
    (ann, id) = bo_picks_nora_up()
    (his, hers) = (joined("bo").open_tab("/weekend/{id}"), joined("nora").open_tab("/weekend/{id}"))
    before = hers.screen()
    always(
      () => hers.screen() == before,
      () => {
        change(ann, id, cruise_id, (edit it) => { it.real.when.starts = clock("18:30") })
        expect becomes_true(5s, () => his.texts(css(".step")) == [step_text("6:00", "6:00")])
        _ = ann.send(Server.places.set_travel(id, inn, pier, retimed(30, 45)))
        expect becomes_true(5s, () => his.texts(css(".step")) == [step_text("5:45", "5:45")])
      },
    )

    hers.reload()
    expect hers.screen() == before
    move_to(ann, id, cruise_id, :draft)
    expect becomes_true(5s, () => his.texts(css(".slot h3")) == ["Sauna"])
  })
}

test "an escort's own surprise doesn't show in when he's told to leave" with test_tabs {
  play(() => {
    (ann, id) = bo_picks_nora_up()
    make_sauna_a_cover(ann, id)
    (desk, his) = (ann.open_tab("/"), joined("bo").open_tab("/weekend/{id}"))
    before = his.screen()
    expect warnings(desk, id).is_empty()
    change(ann, id, sauna_id, (edit it) => { it.real.when.ends = clock("17:01") })
    expect warnings(desk, id) == [
      "Bo (real day): “Tasting” and the lead-in to “Cruise” are 29 min apart, but Pier to Inn takes 30 min.",
    ]
    his.reload()
    expect his.screen() == before and not before.contains("Rosa")
    expect his.texts(css(".journey"))[0] == "Leave Spa by 5:15 pm. It's 15 min away."
  })
}

test "a step is under its meeting's day, and before its event even if it takes no time"
    with test_tabs {
  play(() => {
    (ann, id) = bo_picks_nora_up()
    var stars = saturday("Stars", pier, "00:10", "01:00")
    stars.when.day.day = 13
    nightcap = Cover { id: 1, readers: [nora], story: saturday("Nightcap", inn, "23:00", "00:30") }
    stars_id =
      publish(ann, id, escorted(Details { real: stars, guests: [rosa], covers: [nightcap] }, rosa))
    (hers, outline) = (joined("rosa").open_tab("/weekend/{id}"), css(".day h2, .when, .slot h3"))
    expect hers.texts(outline) == [
      "Saturday, Jun 12",
      "6:00 pm to 9:00 pm",
      "Cruise",
      "11:40 pm to 12:10 am next day",
      "Meet Nora",
      "Sunday, Jun 13",
      "12:10 am to 1:00 am",
      "Stars",
    ]

    change(ann, id, stars_id, (edit it) => { it.covers[0].story.place = pier })
    hers.reload()
    expect hers.texts(outline)[3..]
      == ["Sunday, Jun 13", "12:10 am", "Meet Nora", "12:10 am to 1:00 am", "Stars"]
    change(ann, id, stars_id, (edit it) => { it.covers[0].escort = none })
    expect warnings(ann.open_tab("/"), id).is_empty()
  })
}

test "the others who are in on it are told who the escort is" with test_tabs {
  play(() => {
    (_, id) = bo_picks_nora_up()
    note = "Don't tell Nora! They're expecting “Drinks” at Inn, 5:00 pm to 7:00 pm."
    expect joined("rosa").open_tab("/weekend/{id}").texts(css(".secret"))
      == ["{note} Bo is bringing them."]
    expect joined("bo").open_tab("/weekend/{id}").texts(css(".secret"))
      == [step_text("5:30", "5:30"), note]
  })
}

test "a reveal takes the step away, and hiding it again brings that back for good" with test_tabs {
  play(() => {
    (ann, id) = bo_picks_nora_up()
    end_sauna_at(ann, id, "17:16")
    (desk, his) = (ann.open_tab("/"), joined("bo").open_tab("/weekend/{id}"))
    before = his.screen()
    move_to(ann, id, cruise_id, :revealed)
    expect becomes_true(5s, () => his.texts(css(".slot h3")) == ["Sauna", "Cruise"])
    expect his.texts(css(".they-know")) == ["Nora knows now. If you're at Inn, leave by 5:30 pm."]
    expect his.count(css(".news, .surprise, .secret")) == 0 and warnings(desk, id).is_empty()
    for other in ["nora", "rosa"] {
      theirs = joined(other).open_tab("/weekend/{id}")
      expect theirs.count(css(".they-know")) == 0 and not theirs.screen().contains("Bo")
    }

    move_to(ann, id, cruise_id, :published)
    kill()
    start([])
    his.reload()
    expect his.screen() == before and his.texts(css(".step")) == [step_text("5:30", "5:30")]
    expect warnings(desk, id) == [bo_is_late]
  })
}

test "an escort of two readers is told of both, in the guest list's order" with test_tabs {
  play(() => {
    (ann, id) = anns_weekend()
    event_id = publish(ann, id, escorted(cruise(), bo))
    change(ann, id, event_id, (edit it) => { it.covers[0].readers = [sam, nora] })
    his = joined("bo").open_tab("/weekend/{id}")
    expect his.texts(css(".slot h3")) == ["Meet Nora and Sam", "Cruise"]
    expect his.texts(css(".secret strong"))
      == ["You're bringing Nora and Sam to “Cruise”.", "Don't tell Nora or Sam!"]

    move_to(ann, id, event_id, :revealed)
    expect becomes_true(5s, () => his.texts(css(".slot h3")) == ["Cruise"])
    expect his.texts(css(".they-know"))
      == ["Nora and Sam know now. If you're at Inn, leave by 5:30 pm."]
  })
}
