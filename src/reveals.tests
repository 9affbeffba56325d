// Revealing a surprise, hiding it again, and editing it in between. secrecy.tests has what guests
// see.
import calls { Edit, Seen }
import test_tabs { css }
import server/scenarios
import ../share/cover { Cover }
import ../share/event { Details, Stage }
import ./account { joined }
import ./events
import ./fixtures {
  anns_weekend, bo, clock, cruise, escorted, lunch, move_to, publish, sam, saved_event, small_plan,
}
import ./guests
import ./itineraries
import ./main { play }
import ./screen_fixtures { truth_box }

with scenarios

test "only a published surprise can be revealed" {
  play(() => {
    (ann, id) = anns_weekend()
    (draft, ordinary) = (ann.send(Server.events.add(id, cruise())), publish(ann, id, lunch()))
    expect move_to(ann, id, draft, :revealed) fails e and e.message.contains("Publish the surprise")
    expect move_to(ann, id, ordinary, :revealed) fails e and e.message.contains("isn't a surprise")
  })
}

test "a draft's card under Surprises says to publish it, and has no button" with test_tabs {
  play(() => {
    (ann, id) = anns_weekend()
    _ = ann.send(Server.events.add(id, escorted(cruise(), bo)))
    tab = ann.open_tab("/plan/{id}/surprises")
    expect tab.texts(css("article .for")) == ["For Nora"] and tab.count(css("article button")) == 0
    expect tab.is_visible("This is still a draft. Publish it from the schedule.")
  })
}

test "a planner reveals a surprise once she's sure, and can hide it again" with test_tabs {
  play(() => {
    (ann, id) = anns_weekend()
    event_id = publish(ann, id, escorted(cruise(), bo))
    tab = ann.open_tab("/plan/{id}")
    tab.click("Surprises")
    tab.click("Reveal Cruise")
    tab.click("Not yet")
    expect saved_event(ann, id, event_id).stage is :published
    tab.click("Reveal Cruise")
    tab.set_network(:lost_reply(1))
    tab.click("Reveal it")
    scenarios.wait(45s)
    expect tab.is_visible("Revealed") and saved_event(ann, id, event_id).stage is :revealed
    tab.click("Schedule")
    expect tab.texts(css(".stats dd")) == ["3", "1 of 1", "0", "0"]
    tab.click("Surprises")
    tab.click("Hide Cruise again")
    expect saved_event(ann, id, event_id).stage is :published
  })
}

test "a reveal that's sent again after a crash or a disk fault goes through once" {
  play(() => {
    (ann, id) = anns_weekend()
    event_id = publish(ann, id, cruise())
    revealing = Server.events.set_stage(id, Seen.of(saved_event(ann, id, event_id)), :revealed)
    same_call = ann.with_header("idempotency-key", "the-reveal")
    _ = simulate(() => same_call.post_call(revealing))
    same_call.send(revealing)
    expect saved_event(ann, id, event_id).stage is :revealed
  })
}

test "a revealed surprise is free of its cover, but can only be hidden again if that works" {
  play(() => {
    (ann, id) = anns_weekend()
    event_id = publish(ann, id, cruise())
    move_to(ann, id, event_id, :revealed)
    var delayed = cruise(), for_two = cruise()
    delayed.real.when.starts = clock("20:00")
    for_two.covers[0].readers.push(sam)
    expect ann.send(Server.events.update(id, event_id, Edit.of(cruise(), for_two))) fails e
      and e.message.contains("Hide it again")
    _ = ann.send(Server.events.update(id, event_id, Edit.of(cruise(), delayed)))
    expect move_to(ann, id, event_id, :published) fails e
      and e.message.contains("ends 30 min before")
  })
}

test "a revealed surprise can be hidden again, however it has lost its covers" with test_tabs {
  play(() => {
    (ann, id) = anns_weekend()
    event_id = publish(ann, id, cruise())
    move_to(ann, id, event_id, :revealed)
    if each(true, false) {
      ann.send(Server.guests.remove(id, Seen.of(small_plan().guests[0])))
    } else {
      uncovered = Details { ..cruise(), covers: [] }
      _ = ann.send(Server.events.update(id, event_id, Edit.of(cruise(), uncovered)))
    }

    ann.open_tab("/plan/{id}/surprises").click("Hide Cruise again")
    expect saved_event(ann, id, event_id).stage is :published
  })
}

test "removing a revealed surprise's cover leaves it on its reader's itinerary" with test_tabs {
  play(() => {
    (ann, id) = anns_weekend()
    event_id = publish(ann, id, cruise())
    move_to(ann, id, event_id, :revealed)
    tab = ann.open_tab("/plan/{id}/events/{event_id}")
    for control in ["Remove Cover 1", "Save"] { tab.click(control) }
    expect tab.address() == "/plan/{id}"
    entries = joined("nora").send(Server.itineraries.mine(id)).entries
    expect entries.map(it => "{it.title} at {it.venue.name}") == ["Cruise at Pier"]
    expect entries[0].when == cruise().real.when.span()
  })
}

test "whichever covers are removed, their readers become guests just if it's revealed"
    with test_tabs {
  set_time_limit(2m)
  play(() => {
    (ann, id) = anns_weekend()
    var details = Details { ..cruise(), guests: [] }
    details.covers.push(Cover { ..cruise().covers[0], id: 2, readers: [sam, bo] })
    tab = ann.open_tab("/plan/{id}")
    orders: List<List<Int>> = [[0], [1], [0, 0], [1, 0]]
    for stage in Stage.all {
      for order in orders {
        event_id = publish(ann, id, details)
        move_to(ann, id, event_id, stage)
        tab.visit("/plan/{id}/events/{event_id}")
        var expected = copy details
        for at in order {
          tab.click("Remove Cover {at + 1}")
          removed = expected.covers.remove(at)
          if stage is :revealed { expected.guests += removed.readers }
        }

        tab.click("Save")
        expect saved_event(ann, id, event_id).details == expected
      }
    }
  })
}

test "a revealed cover's reader can still be taken off the event" with test_tabs {
  play(() => {
    (ann, id) = anns_weekend()
    event_id = publish(ann, id, cruise())
    move_to(ann, id, event_id, :revealed)
    tab = ann.open_tab("/plan/{id}/events/{event_id}")
    tab.click("Remove Cover 1")
    tab.press_in(truth_box, "backspace")  // This takes off the last guest.
    tab.click("Save")
    expect saved_event(ann, id, event_id).details.everyone() == [bo]
  })
}
