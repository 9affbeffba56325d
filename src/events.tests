import test_tabs { css }
import server/scenarios
import ./account { joined }
import ./fixtures {
  anns_weekend, bo, cruise, escorted, lunch, nora, pier, publish, sam, saturday, saved_event,
  small_plan,
}
import ./guests
import ./main { play }
import ./places

with scenarios

test "an event has to be at one of the places, and for people on the guest list" {
  play(() => {
    (ann, id) = anns_weekend()
    expect ann.send(Server.events.add(id, Details {
      real: saturday("Lunch", 99, "12:00", "13:00"),
    })) fails e and e.message.contains("place has been removed")

    expect ann.send(Server.events.add(id, Details { ..lunch(), guests: [pier] })) fails e
      and e.message.contains("guests has been removed")
    expect ann.send(Server.events.add(id, Details { ..lunch(), guests: [bo, bo] })) fails e
      and e.message.contains("Bo is listed twice")
  })
}

test "a place that's in use stays, and a guest who's removed leaves their events" {
  play(() => {
    (ann, id) = anns_weekend()
    event_id = ann.send(Server.events.add(id, lunch()))
    expect ann.send(Server.places.remove(id, Seen.of(small_plan().atlas.places[0]))) fails e
      and e.message == "“Lunch” uses Inn. Move that event first."
    ann.send(Server.guests.remove(id, Seen.of(small_plan().guests[0])))
    expect saved_event(ann, id, event_id).details.guests == [sam]
  })
}

test "a screen that's out of date can't overwrite, publish or delete an event" {
  play(() => {
    (ann, id) = anns_weekend()
    event_id = ann.send(Server.events.add(id, lunch()))
    stale = Seen.of(saved_event(ann, id, event_id))
    _ = ann.send(Server.events.update(id, event_id, Edit.of(lunch(), Details {
      ..lunch(),
      guests: [bo],
    })))

    late_edit = Edit.of(lunch(), Details { ..lunch(), guests: [] })
    expect ann.send(Server.events.update(id, event_id, late_edit)) fails e
      and e.code == "changed_elsewhere"
    expect ann.send(Server.events.set_stage(id, stale, :published)) fails e
      and e.code == "changed_elsewhere"
    expect ann.send(Server.events.delete(id, stale)) fails e and e.code == "changed_elsewhere"
  })
}

test "a guest can't read the plan or change its events" {
  play(() => {
    ((ann, id), guest) = (anns_weekend(), joined("nora"))
    seen = Seen.of(saved_event(ann, id, publish(ann, id, lunch())))
    expect guest.send(Server.weekends.get(id)) fails e and e.kind is :not_found
    expect guest.send(Server.events.add(id, lunch())) fails e and e.kind is :not_found
    expect guest.send(Server.events.update(id, seen.value.id, Edit.of(lunch(), lunch()))) fails e
      and e.kind is :not_found
    expect guest.send(Server.events.delete(id, seen)) fails e and e.kind is :not_found
    for stage in Stage.all {
      expect guest.send(Server.events.set_stage(id, seen, stage)) fails e and e.kind is :not_found
    }
  })
}

test "a planner drafts, publishes, edits and deletes an event" with test_tabs {
  play(() => {
    (ann, id) = anns_weekend()
    _ = publish(ann, id, lunch())
    tab = ann.open_tab("/plan/{id}")
    tab.click("New event")
    tab.type("Event name", "Bonfire")
    tab.type("Event place", "Pier")
    tab.type("Event day", "2027-06-11")
    tab.type("Event starts", "21:30")
    tab.type("Event ends", "21:30")
    tab.type("Event things to bring", "Blanket, Torch,")
    tab.click("Add everyone else")
    tab.click("Save draft")
    expect tab.has_text(css("form"), "It can't end at the time that it starts.")
    tab.type("Event ends", "01:00")
    tab.click("Save draft")
    expect tab.texts(css(".day h2")) == ["Friday, Jun 11", "Saturday, Jun 12"]
    expect tab.texts(css(".when")) == ["9:30 pm to 1:00 am next day", "12:00 pm to 1:00 pm"]
    expect tab.texts(css(".who")) == ["Nora, Sam and Bo", "Nora and Sam"]
    expect tab.is_visible("Bring: Blanket, Torch") and tab.is_visible("Draft")

    tab.click("Publish Bonfire")
    expect not tab.is_visible("Draft")
    tab.click("Edit Bonfire")
    tab.type("Event day", "2027-06-12")
    tab.click("Save")
    expect tab.texts(css(".slot h3")) == ["Lunch", "Bonfire"]

    tab.click("More for Bonfire")
    tab.click("Take back to draft")
    expect tab.is_visible("Draft")
    tab.click("More for Lunch")
    tab.click("Delete event")
    tab.click("Delete")
    expect tab.texts(css(".slot h3")) == ["Bonfire"]
  })
}

test "a day's heading has its year if that isn't the wedding's" with test_tabs {
  play(() => {
    (ann, id) = anns_weekend()
    var next_year = Details { ..lunch(), guests: [nora] }
    next_year.real.when.day.year = 2028
    for details in [escorted(cruise(), bo), next_year] { _ = publish(ann, id, details) }
    for tab in [ann.open_tab("/plan/{id}"), joined("nora").open_tab("/weekend/{id}")] {
      expect tab.texts(css(".day h2")) == ["Saturday, Jun 12", "Monday, Jun 12, 2028"]
    }
  })
}

test "the form of an event that another tab has deleted says so" with test_tabs {
  play(() => {
    (ann, id) = anns_weekend()
    form = ann.open_tab("/plan/{id}/events/{publish(ann, id, escorted(cruise(), bo))}")
    desk = ann.open_tab("/plan/{id}")
    for control in ["More for Cruise", "Delete event", "Delete"] { desk.click(control) }
    form.reload()
    expect form.is_visible("That event has been deleted.")
  })
}
