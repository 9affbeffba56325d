// A surprise is only given to someone that it's kept from once the planner has agreed to that.
import calls { Edit, Seen }
import tasks
import test_tabs { BrowserTab, css }
import server/scenarios { TestClient, kill, start, wait }
import ../share/event { Details, Stage }
import ../share/guest { Contact, GuestId }
import ../share/kept { Telling }
import ./account { joined }
import ./events
import ./fixtures {
  anns_weekend, bo, cruise, move_to, nora, publish, sam, save_event, saved_event, small_plan,
}
import ./guests
import ./itineraries
import ./main { play }
import ./screen_fixtures { first_box, pick, truth_box }
import ./weekends

with scenarios

fn save_address(planner: TestClient, id: Str, guest_id: GuestId, email: Str) {
  was = planner.send(Server.weekends.get(id)).guest(guest_id)?.contact else never
  _ = planner.send(Server.guests.update(id, guest_id, Edit.of(was, Contact { ..was, email })))
}

fn uncovered(in_on_it: List<GuestId>) -> Details {
  Details { real: cruise().real, guests: in_on_it }
}

fn titles(reader: TestClient, id: Str) -> List<Text> {
  reader.send(Server.itineraries.mine(id)).entries.map(it => it.title)
}

test "an edit needs agreement to give a reader the real event, unless that's a draft" {
  play(() => {
    (ann, id) = anns_weekend()
    event_id = publish(ann, id, cruise())
    uncovered = Details { ..cruise(), guests: [bo, nora], covers: [] }
    expect ann.send(Server.events.update(id, event_id, Edit.of(cruise(), uncovered))) fails e
      and e.message == "That would spoil a surprise. Nora (Nora@example.com) would see “Cruise”."
    expect ann.send(Server.events.add(id, Details { ..cruise(), guests: [nora] })) fails e
      and e.message.contains("Nora is listed twice")

    move_to(ann, id, event_id, :draft)
    _ = ann.send(Server.events.update(id, event_id, Edit.of(cruise(), uncovered)))
  })
}

test "removing a cover doesn't let a later edit show its reader the surprise" {
  play(() => {
    (ann, id) = anns_weekend()
    event_id = publish(ann, id, cruise())
    save_event(ann, id, event_id, uncovered([bo]))
    expect save_event(ann, id, event_id, uncovered([bo, nora])) fails e and e.code == "would_tell"
    expect titles(joined("nora"), id).is_empty()
  })
}

test "a reader's address can't just be given to a guest who's in on it" {
  play(() => {
    (ann, id) = anns_weekend()
    _ = publish(ann, id, cruise())
    save_address(ann, id, nora, "")
    expect save_address(ann, id, bo, "NORA@example.com") fails e and e.code == "would_tell"
    expect titles(joined("nora"), id) fails e and e.kind is :not_found
  })
}

test "a reader who's removed and added again can't just be added to the surprise" {
  play(() => {
    (ann, id) = anns_weekend()
    event_id = publish(ann, id, cruise())
    ann.send(Server.guests.remove(id, Seen.of(small_plan().guests[0])))
    again = ann.send(Server.guests.add(id, Contact { name: "Nora B", email: "nora@example.com" }))
    expect save_event(ann, id, event_id, uncovered([bo, again])) fails e and e.code == "would_tell"
    expect titles(joined("nora"), id).is_empty()
  })
}

test "a weekend remembers 500 addresses, however many events are kept from each" {
  set_time_limit(2m)
  play(() => {
    (ann, id) = anns_weekend()
    both = [publish(ann, id, cruise()), publish(ann, id, cruise())]
    for n in 2..=500 { save_address(ann, id, nora, "nora{n}@example.com") }
    expect save_address(ann, id, nora, "nora501@example.com") fails e
      and e.message.contains("up to 500 ")
    var for_two = cruise()
    for_two.covers[0].readers.push(sam)
    expect save_event(ann, id, both[0], for_two) fails e and e.message.contains("up to 500 ")
    draft = ann.send(Server.events.add(id, for_two))
    expect move_to(ann, id, draft, :published) fails e and e.message.contains("up to 500 ")

    // None of these needs another.
    save_address(ann, id, nora, "NORA2@example.com")
    save_address(ann, id, bo, "bo2@example.com")
    move_to(ann, id, both[0], :revealed)

    for it in both {
      ann.send(Server.events.delete(id, Seen.of(saved_event(ann, id, it))))
    }

    move_to(ann, id, draft, :published)
  })
}

test "agreement counts for just its own guest, event and address" {
  play(() => {
    (ann, id) = anns_weekend()
    (event_id, other) = (publish(ann, id, cruise()), publish(ann, id, cruise()))
    hers = Telling { event: event_id, guest: nora, address: "nora@example.com" }
    wrong = [Telling { ..hers, event: other }, Telling { ..hers, guest: sam }]
    expect save_event(ann, id, event_id, uncovered([nora]), wrong) fails e
      and e.code == "would_tell"
    save_address(ann, id, nora, "new@example.com")
    expect save_event(ann, id, event_id, uncovered([nora]), [hers]) fails e
      and e.code == "would_tell"
    save_event(ann, id, event_id, uncovered([nora]), [
      Telling { ..hers, address: "new@example.com" },
    ])

    // She knows, but whoever reads her old address doesn't.
    expect save_address(ann, id, nora, "nora@example.com") fails e and e.code == "would_tell"
  })
}

test "of two changes at once that would spoil a surprise between them, just one is saved" {
  play(() => {
    (ann, id) = anns_weekend()
    event_id = publish(ann, id, cruise())
    save_address(ann, id, nora, "")
    (his, with_sam) = (small_plan().guests[1].contact, Details { ..cruise(), guests: [bo, sam] })
    simulate(only: [], () => {
      replies = tasks.map_index(2, i => if i == 0 {
        ann.post_call(Server.events.update(id, event_id, Edit.of(cruise(), with_sam)))
      } else {
        hers = Contact { ..his, email: "nora@example.com" }
        ann.post_call(Server.guests.update(id, sam, Edit.of(his, hers)))
      })

      expect replies.map(reply => reply.status()).sorted() == [200, 400]
    })
  })
}

// ## The planner's screens

fn question(tab: BrowserTab) -> List<Text> { tab.texts(css("[role=alertdialog] p")) }

fn cancel(tab: BrowserTab) { tab.click(css("[role=alertdialog] button", text: "Cancel")) }

const about_nora = "Nora (Nora@example.com) would see “Cruise”."

test "an edit asks before it tells a guest, and Cancel keeps what she typed" with test_tabs {
  play(() => {
    ((ann, id), bride) = (anns_weekend(), joined("nora"))
    tab = ann.open_tab("/plan/{id}/events/{publish(ann, id, cruise())}")
    for control in ["Remove Cover 1", "Save", "Edit Cruise"] { tab.click(control) }
    pick(tab, truth_box, "Nora")
    tab.click("Save")
    expect question(tab) == [about_nora]
    cancel(tab)
    expect titles(bride, id).is_empty() and tab.has_text(css(".truth"), "Nora")
    expect tab.count(css(".form-error")) == 0

    tab.click("Save")
    tab.set_network(each(:ok, :lost_reply(1)))
    tab.click("Tell them")
    wait(45s)
    expect titles(bride, id) == ["Cruise"]
    tab.click("Edit Cruise")
    tab.type("Event name", "Voyage")
    tab.click("Save")
    expect question(tab).is_empty() and titles(bride, id) == ["Voyage"]
  })
}

test "publishing asks about a reader from before a spell as a draft, and a restart" with test_tabs {
  play(() => {
    (ann, id) = anns_weekend()
    event_id = publish(ann, id, cruise())
    move_to(ann, id, event_id, :draft)
    save_event(ann, id, event_id, uncovered([bo, nora]))
    kill()
    start([])
    tab = ann.open_tab("/plan/{id}")
    tab.click("Publish Cruise")
    expect question(tab) == [about_nora]
    cancel(tab)
    expect saved_event(ann, id, event_id).stage is :draft
    for control in ["Publish Cruise", "Tell them"] { tab.click(control) }
    expect titles(joined("nora"), id) == ["Cruise"]
  })
}

test "an event that has only ever been a draft is kept from nobody" with test_tabs {
  play(() => {
    (ann, id) = anns_weekend()
    save_event(ann, id, ann.send(Server.events.add(id, cruise())), uncovered([bo, nora]))
    ann.open_tab("/plan/{id}").click("Publish Cruise")
    expect titles(joined("nora"), id) == ["Cruise"]
  })
}

test "changing an address asks about each event that's kept from it" with test_tabs {
  play(() => {
    ((ann, id), bride) = (anns_weekend(), joined("nora"))
    var fireworks = cruise()
    fireworks.real.title = "Fireworks"
    _ = (publish(ann, id, cruise()), publish(ann, id, fireworks))
    tab = ann.open_tab("/plan/{id}/guests")
    for (name, email) in [("Nora", ""), ("Bo", "bo2@example.com"), ("Bo", "NORA@example.com")] {
      tab.click("Edit {name}")
      tab.type("Guest's email", email)
      tab.click("Save")
    }

    expect question(tab)
      == ["Bo (NORA@example.com) would see “Cruise”. Bo (NORA@example.com) would see “Fireworks”."]
    cancel(tab)
    expect tab.value("Guest's email") == "NORA@example.com"
    expect titles(bride, id) fails e and e.kind is :not_found
    for control in ["Save", "Tell them"] { tab.click(control) }
    expect titles(bride, id) == ["Cruise", "Fireworks"] and tab.count(css("dialog")) == 0
  })
}

test "a screen that's out of date asks too" with test_tabs {
  play(() => {
    (ann, id) = anns_weekend()
    event_id = publish(ann, id, cruise())
    tab = ann.open_tab("/plan/{id}/events/{event_id}")
    pick(tab, truth_box, "Sam")
    tab.set_network(:offline)
    tab.click("Save")
    for email in ["new@example.com", ""] { save_address(ann, id, nora, email) }
    save_address(ann, id, sam, "nora@example.com")
    tab.set_network(:ok)
    wait(10s)
    expect question(tab) == ["Sam (nora@example.com) would see “Cruise”."]

    // By the time that she answers, the question is out of date as well.
    save_address(ann, id, sam, "new@example.com")
    tab.click("Tell them")
    latest = "Sam (new@example.com) would see “Cruise”."
    expect tab.has_text(css(".form-error"), latest)
    expect saved_event(ann, id, event_id).details == cruise()
    tab.click("Save")
    expect question(tab) == [latest]
  })
}

test "telling Sam leaves Nora's screens as they were, and is no leave to tell her" with test_tabs {
  play(() => {
    ((ann, id), bride) = (anns_weekend(), joined("nora"))
    save_address(ann, id, sam, "")
    var for_two = cruise()
    for_two.covers[0].readers.push(sam)
    event_id = publish(ann, id, for_two)
    hers = [bride.open_tab("/weekend/{id}"), bride.open_tab("/")]
    (screens, plan) = (hers.map(it => it.screen()), ann.send(Server.weekends.get(id)))
    his = Telling { event: event_id, guest: sam, address: none }
    expect save_event(ann, id, event_id, uncovered([bo, nora, sam]), [his]) fails e
      and e.message.ends_with(about_nora)
    expect ann.send(Server.weekends.get(id)) == plan

    tab = ann.open_tab("/plan/{id}/events/{event_id}")
    tab.press_in(first_box, "backspace")  // This takes off the last reader.
    pick(tab, truth_box, "Sam")
    tab.click("Save")
    expect question(tab) == ["Sam would see “Cruise”."]
    always(
      () => hers.map(it => it.screen()) == screens,
      () => {
        tab.click("Tell them")
        wait(10s)
      },
    )

    for it in hers { it.reload() }
    expect hers.map(it => it.screen()) == screens
    tab.visit("/plan/{id}/guests/{sam}")
    expect tab.texts(css(".slot h3")) == ["Cruise"]
  })
}

test "Add everyone else leaves out a former reader, even of an event that's back in draft"
    with test_tabs {
  play(() => {
    (ann, id) = anns_weekend()
    event_id = publish(ann, id, cruise())
    save_event(ann, id, event_id, uncovered([bo]))
    move_to(ann, id, event_id, each(Stage.published, :draft))
    rosa = ann.send(Server.guests.add(id, Contact { name: "Rosa" }))
    tab = ann.open_tab("/plan/{id}/events/{event_id}")
    for control in ["Add everyone else", "Save"] { tab.click(control) }
    expect saved_event(ann, id, event_id).details.guests == [bo, sam, rosa]
  })
}

test "Add everyone else leaves out a new guest with a reader's address, who can still be picked"
    with test_tabs {
  play(() => {
    (ann, id) = anns_weekend()
    event_id = publish(ann, id, cruise())
    ann.send(Server.guests.remove(id, Seen.of(small_plan().guests[0])))
    _ = ann.send(Server.guests.add(id, Contact { name: "Nora B", email: "nora@example.com" }))
    tab = ann.open_tab("/plan/{id}/events/{event_id}")
    tab.click("Add everyone else")
    expect not tab.has_text(css(".truth"), "Nora B") and tab.is_disabled("Add everyone else")
    pick(tab, truth_box, "Nora B")
    tab.click("Save")
    expect question(tab) == ["Nora B (nora@example.com) would see “Cruise”."]
  })
}

test "Add everyone else adds a former reader to another event, or after the reveal" with test_tabs {
  play(() => {
    (ann, id) = anns_weekend()
    (surprise, ordinary) = (publish(ann, id, cruise()), publish(ann, id, uncovered([bo, sam])))
    var for_sam = cruise()
    for_sam.covers[0].readers = [sam]
    save_event(ann, id, surprise, for_sam)
    move_to(ann, id, surprise, :revealed)
    for event_id in [ordinary, surprise] {
      tab = ann.open_tab("/plan/{id}/events/{event_id}")
      for control in ["Add everyone else", "Save"] { tab.click(control) }
      expect saved_event(ann, id, event_id).details.guests.has(nora)
    }
  })
}
