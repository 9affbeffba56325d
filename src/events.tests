import test_tabs { BrowserTab, css }
import server/scenarios
import ../share/cover { Cover }
import ./account { joined, sign_in_by_form }
import ./fixtures {
  anns_weekend, bo, clock, cruise, escorted, lunch, move_to, pier, publish, sam, saturday,
  saved_event, small_plan,
}
import ./guests
import ./itineraries
import ./main { play }
import ./places
import ./screen_fixtures { first_box, pick, truth_box }

with scenarios

test "an event has to be at one of the places, and for people on the guest list" {
  play(() => {
    (ann, id) = anns_weekend()
    expect ann.send(Server.events.add(id, Details {
      real: saturday("Lunch", 99, "12:00", "13:00"),
    })) fails e and e.message.contains("place has been removed")

    expect ann.send(Server.events.add(id, Details { ..lunch(), guests: [pier] })) fails e
      and e.message.contains("guests has been removed")
    expect ann.send(Server.events.add(id, Details { ..lunch(), guests: [bo, bo] })) fails e
      and e.message.contains("Bo is listed twice")
  })
}

test "a place that's in use stays, and a guest who's removed leaves their events" {
  play(() => {
    (ann, id) = anns_weekend()
    event_id = ann.send(Server.events.add(id, lunch()))
    expect ann.send(Server.places.remove(id, Seen.of(small_plan().atlas.places[0]))) fails e
      and e.message == "“Lunch” uses Inn. Move that event first."
    ann.send(Server.guests.remove(id, Seen.of(small_plan().guests[0])))
    expect saved_event(ann, id, event_id).details.guests == [sam]
  })
}

test "a screen that's out of date can't overwrite, publish or delete an event" {
  play(() => {
    (ann, id) = anns_weekend()
    event_id = ann.send(Server.events.add(id, lunch()))
    stale = Seen.of(saved_event(ann, id, event_id))
    _ = ann.send(Server.events.update(id, event_id, Edit.of(lunch(), Details {
      ..lunch(),
      guests: [bo],
    })))

    late_edit = Edit.of(lunch(), Details { ..lunch(), guests: [] })
    expect ann.send(Server.events.update(id, event_id, late_edit)) fails e
      and e.code == "changed_elsewhere"
    expect ann.send(Server.events.set_stage(id, stale, :published)) fails e
      and e.code == "changed_elsewhere"
    expect ann.send(Server.events.delete(id, stale)) fails e and e.code == "changed_elsewhere"
  })
}

test "a guest can't read the plan or change its events" {
  play(() => {
    ((ann, id), guest) = (anns_weekend(), joined("nora"))
    seen = Seen.of(saved_event(ann, id, publish(ann, id, lunch())))
    expect guest.send(Server.weekends.get(id)) fails e and e.kind is :not_found
    expect guest.send(Server.events.add(id, lunch())) fails e and e.kind is :not_found
    expect guest.send(Server.events.update(id, seen.value.id, Edit.of(lunch(), lunch()))) fails e
      and e.kind is :not_found
    expect guest.send(Server.events.delete(id, seen)) fails e and e.kind is :not_found
    for stage in Stage.all {
      expect guest.send(Server.events.set_stage(id, seen, stage)) fails e and e.kind is :not_found
    }
  })
}

test "a planner drafts, publishes, edits and deletes an event" with test_tabs {
  play(() => {
    (ann, id) = anns_weekend()
    _ = publish(ann, id, lunch())
    tab = ann.open_tab("/plan/{id}")
    tab.click("New event")
    tab.type("Event name", "Bonfire")
    tab.type("Event place", "Pier")
    tab.type("Event day", "2027-06-11")
    tab.type("Event starts", "21:30")
    tab.type("Event ends", "21:30")
    tab.type("Event things to bring", "Blanket, Torch,")
    tab.click("Add everyone else")
    tab.click("Save draft")
    expect tab.has_text(css("form"), "It can't end at the time that it starts.")
    tab.type("Event ends", "01:00")
    tab.click("Save draft")
    expect tab.texts(css(".day h2")) == ["Friday, Jun 11", "Saturday, Jun 12"]
    expect tab.texts(css(".when")) == ["9:30 pm to 1:00 am next day", "12:00 pm to 1:00 pm"]
    expect tab.texts(css(".who")) == ["Nora, Sam and Bo", "Nora and Sam"]
    expect tab.is_visible("Bring: Blanket, Torch") and tab.is_visible("Draft")

    tab.click("Publish Bonfire")
    expect not tab.is_visible("Draft")
    tab.click("Edit Bonfire")
    tab.type("Event day", "2027-06-12")
    tab.click("Save")
    expect tab.texts(css(".slot h3")) == ["Lunch", "Bonfire"]

    tab.click("More for Bonfire")
    tab.click("Take back to draft")
    expect tab.is_visible("Draft")
    tab.click("More for Lunch")
    tab.click("Delete event")
    tab.click("Delete")
    expect tab.texts(css(".slot h3")) == ["Bonfire"]
  })
}

test "only a published surprise can be revealed" {
  play(() => {
    (ann, id) = anns_weekend()
    (draft, ordinary) = (ann.send(Server.events.add(id, cruise())), publish(ann, id, lunch()))
    expect move_to(ann, id, draft, :revealed) fails e and e.message.contains("Publish the surprise")
    expect move_to(ann, id, ordinary, :revealed) fails e and e.message.contains("isn't a surprise")
  })
}

test "a revealed surprise is free of its cover, but can only be hidden again if that works" {
  play(() => {
    (ann, id) = anns_weekend()
    event_id = publish(ann, id, cruise())
    move_to(ann, id, event_id, :revealed)
    var delayed = cruise(), for_two = cruise()
    delayed.real.when.starts = clock("20:00")
    for_two.covers[0].readers.push(sam)
    expect ann.send(Server.events.update(id, event_id, Edit.of(cruise(), for_two))) fails e
      and e.message.contains("Hide it again")
    _ = ann.send(Server.events.update(id, event_id, Edit.of(cruise(), delayed)))
    expect move_to(ann, id, event_id, :published) fails e
      and e.message.contains("ends 30 min before")
  })
}

test "a planner reveals a surprise once she's sure, and can hide it again" with test_tabs {
  play(() => {
    (ann, id) = anns_weekend()
    event_id = publish(ann, id, escorted(cruise(), bo))
    tab = ann.open_tab("/plan/{id}")
    tab.click("Surprises")
    tab.click("Reveal Cruise")
    tab.click("Not yet")
    expect saved_event(ann, id, event_id).stage is :published
    tab.click("Reveal Cruise")
    tab.set_network(:lost_reply(1))
    tab.click("Reveal it")
    scenarios.wait(45s)
    expect tab.is_visible("Revealed") and saved_event(ann, id, event_id).stage is :revealed
    tab.click("Schedule")
    expect tab.texts(css(".stats dd")) == ["3", "1 of 1", "0", "0"]
    tab.click("Surprises")
    tab.click("Hide Cruise again")
    expect saved_event(ann, id, event_id).stage is :published
  })
}

test "a reveal that's sent again after a crash or a disk fault goes through once" {
  play(() => {
    (ann, id) = anns_weekend()
    event_id = publish(ann, id, cruise())
    revealing = Server.events.set_stage(id, Seen.of(saved_event(ann, id, event_id)), :revealed)
    same_call = ann.with_header("idempotency-key", "the-reveal")
    _ = simulate(() => same_call.post_call(revealing))
    same_call.send(revealing)
    expect saved_event(ann, id, event_id).stage is :revealed
  })
}

test "a half-written event is still there after a trip to add its place" with test_tabs {
  play(() => {
    (ann, id) = anns_weekend()
    tab = ann.open_tab("/plan/{id}/new-event")
    tab.type("Event name", "Rave")
    tab.type("Event starts", "22:00")
    tab.type("Event ends", "02:00")
    tab.click("Add everyone else")
    tab.click("Places")
    tab.type("New place", "Cave")
    for control in ["Add place", "Schedule", "New event"] { tab.click(control) }
    expect tab.value("Event name") == "Rave"

    tab.type("Event place", "Cave")
    tab.click("Save draft")
    expect tab.texts(css(".who")) == ["Nora, Sam and Bo"]
    tab.click("New event")
    expect tab.value("Event name") == ""
  })
}

// Changes each kind of field in an event's form.
fn fill_in_a_cover(tab: BrowserTab) {
  tab.type("Event name", "Rave")
  tab.type("Event things to bring", "Whistle,")
  tab.click("Add everyone else")
  tab.click("Add a cover story")
  pick(tab, first_box, "Nora", part: "no")
  tab.type("Cover 1 place", "Spa")
  tab.type("Cover 1 starts", "11:00")
  tab.type("Cover 1 details", "A quiet one.")
  tab.type("Cover 1 escort", "Bo")
}

test "both event forms keep every kind of field, however she leaves and returns" with test_tabs {
  play(() => {
    (ann, id) = anns_weekend()
    _ = publish(ann, id, lunch())
    (tab, link) = (ann.open_tab("/plan/{id}"), each("New event", "Edit Lunch"))
    tab.click(link)
    fill_in_a_cover(tab)
    match each("reload", "back", "link") {
      "reload" => tab.reload()
      "back" => {
        tab.click("Guests")
        tab.back()
      }
      else => for control in ["Guests", "Schedule", link] { tab.click(control) }
    }

    expect ["Event name", "Cover 1 starts", "Cover 1 details"].map(it => tab.value(it))
      == ["Rave", "11:00", "A quiet one."]
    expect tab.value("Cover 1 escort") == "{bo}"
    expect tab.has_text(css(".truth"), "Whistle") and tab.has_text(css(".truth"), "Bo")
    expect tab.has_text(css(".cover"), "Nora") and not tab.has_text(css(".truth"), "Nora")
  })
}

test "Cancel forgets what was typed, and so does signing out" with test_tabs {
  play(() => {
    (ann, id) = anns_weekend()
    _ = publish(ann, id, lunch())
    (tab, link) = (ann.open_tab("/plan/{id}"), each("New event", "Edit Lunch"))
    tab.click(link)
    fill_in_a_cover(tab)
    if each(true, false) {
      tab.click("Cancel")
    } else {
      tab.set_allowed(:dialogs, true)
      tab.click("Sign out")
      sign_in_by_form(tab, "ann", "a-password")
      tab.click("Plan Nora & Sam")
    }

    tab.click(link)
    expect tab.value("Event name") != "Rave" and not tab.screen().contains("Rave")
  })
}

test "a revealed surprise can be hidden again, however it has lost its covers" with test_tabs {
  play(() => {
    (ann, id) = anns_weekend()
    event_id = publish(ann, id, cruise())
    move_to(ann, id, event_id, :revealed)
    if each(true, false) {
      ann.send(Server.guests.remove(id, Seen.of(small_plan().guests[0])))
    } else {
      uncovered = Details { ..cruise(), covers: [] }
      _ = ann.send(Server.events.update(id, event_id, Edit.of(cruise(), uncovered)))
    }

    ann.open_tab("/plan/{id}/surprises").click("Hide Cruise again")
    expect saved_event(ann, id, event_id).stage is :published
  })
}

test "removing a revealed surprise's cover leaves it on its reader's itinerary" with test_tabs {
  play(() => {
    (ann, id) = anns_weekend()
    event_id = publish(ann, id, cruise())
    move_to(ann, id, event_id, :revealed)
    tab = ann.open_tab("/plan/{id}/events/{event_id}")
    for control in ["Remove Cover 1", "Save"] { tab.click(control) }
    expect tab.address() == "/plan/{id}"
    entries = joined("nora").send(Server.itineraries.mine(id)).entries
    expect entries.map(it => "{it.title} at {it.venue.name}") == ["Cruise at Pier"]
    expect entries[0].when == cruise().real.when.span()
  })
}

test "whichever covers are removed, their readers become guests just if it's revealed"
    with test_tabs {
  set_time_limit(2m)
  play(() => {
    (ann, id) = anns_weekend()
    var details = Details { ..cruise(), guests: [] }
    details.covers.push(Cover { ..cruise().covers[0], id: 2, readers: [sam, bo] })
    tab = ann.open_tab("/plan/{id}")
    orders: List<List<Int>> = [[0], [1], [0, 0], [1, 0]]
    for stage in Stage.all {
      for order in orders {
        event_id = publish(ann, id, details)
        move_to(ann, id, event_id, stage)
        tab.visit("/plan/{id}/events/{event_id}")
        var expected = copy details
        for at in order {
          tab.click("Remove Cover {at + 1}")
          removed = expected.covers.remove(at)
          if stage is :revealed { expected.guests += removed.readers }
        }

        tab.click("Save")
        expect saved_event(ann, id, event_id).details == expected
      }
    }
  })
}

test "a revealed cover's reader can still be taken off the event" with test_tabs {
  play(() => {
    (ann, id) = anns_weekend()
    event_id = publish(ann, id, cruise())
    move_to(ann, id, event_id, :revealed)
    tab = ann.open_tab("/plan/{id}/events/{event_id}")
    tab.click("Remove Cover 1")
    tab.press_in(truth_box, "backspace")  // This takes off the last guest.
    tab.click("Save")
    expect saved_event(ann, id, event_id).details.everyone() == [bo]
  })
}
