// The proofs are about the exports that they name. These tests are about every route, and the
// screens.
import calls { Edit, Seen }
import test_tabs { css }
import server/scenarios { TestClient, anonymous, becomes_true, kill, start, wait }
import server/two_worlds
import ../share/atlas { Venue }
import ../share/cover { Cover, Escort }
import ../share/event { Details, Event }
import ../share/guest { Contact }
import ../share/kept { Telling }
import ./account { joined, mailed_code, signed_in }
import ./events
import ./fixtures {
  anns_weekend, bo, cruise, inn, move_to, nora, pier, publish, retimed, sam, saturday, saved_event,
  small_plan, spa,
}
import ./itineraries
import ./main { play }
import ./places
import ./guests
import ./reset

with scenarios

// Changes all that Nora mustn't know, and leaves her story as it is.
fn change_everything_hidden(ann: TestClient, id: Str, event_id: Int) {
  cave = ann.send(Server.places.add(id, Venue { name: "Cave" }))
  _ = ann.send(Server.places.set_travel(id, inn, cave, retimed(none, 1)))
  _ = ann.send(Server.places.set_travel(id, spa, cave, retimed(none, 1)))
  _ = ann.send(Server.places.set_travel(id, inn, pier, retimed(30, 45)))
  _ = ann.send(Server.places.update(id, pier, Edit.of(small_plan().atlas.places[2].venue, Venue {
    name: "Jetty",
  })))

  var rave = Details { ..cruise(), real: saturday("Rave", cave, "17:10", "02:00"), guests: [] }
  rave.real.note = "Bo has the glow sticks."
  rave.covers.insert(0, Cover {
    id: 2,
    readers: [bo],
    story: saturday("Swim", spa, "17:00", "18:00"),
  })

  rave.covers[1].readers.push(sam)
  _ = ann.send(Server.events.update(id, event_id, Edit.of(cruise(), rave)))
  _ = publish(ann, id, Details {
    real: saturday("Sound check", cave, "09:00", "10:00"),
    guests: [bo],
  })

  _ = ann.send(Server.events.add(id, Details {
    real: saturday("Encore", cave, "08:00", "09:00"),
    guests: [nora],
  }))

  // Gran is flying in as a surprise, and the rehearsal for that is called off.
  gran = ann.send(Server.guests.add(id, Contact { name: "Nan" }))
  _ = ann.send(Server.guests.update(id, gran, Edit.of(Contact { name: "Nan" }, secret_guest)))
  rehearsal = publish(ann, id, Details {
    real: saturday("Rehearsal", cave, "11:00", "12:00"),
    guests: [gran],
  })

  ann.send(Server.events.delete(id, Seen.of(saved_event(ann, id, rehearsal))))
  tell_others(ann, id, event_id)
}

// Cy is given a cover story, then the truth and Nora to escort, and then the address of Sam, who's
// still a reader.
fn tell_others(ann: TestClient, id: Str, event_id: Int) {
  (cy, sams) = (Contact { name: "Cy" }, small_plan().guests[1].contact)
  (cy_id, details) = (ann.send(Server.guests.add(id, cy)), saved_event(ann, id, event_id).details)
  var covered = copy details, escorting = copy details
  covered.covers[1].readers.push(cy_id)
  escorting.guests.push(cy_id)
  escorting.covers[1].escort = Escort { guest: cy_id, meets: :at_start }
  var agreed = Telling { event: event_id, guest: cy_id, address: none }
  _ = ann.send(Server.events.update(id, event_id, Edit.of(details, covered)))
  _ = ann.send(Server.events.update(id, event_id, Edit.of(covered, escorting), [agreed]))

  agreed.address = "sam@example.com"
  _ = ann.send(Server.guests.update(id, sam, Edit.of(sams, Contact { name: "Sam" })))
  _ = ann.send(Server.guests.update(id, cy_id, Edit.of(cy, Contact { ..sams, name: "Cy" }), [
    agreed,
  ]))
}

const secret_guest = Contact { name: "Gran", email: "gran@example.com" }

fn real_drinks() -> Details { Details { real: cruise().covers[0].story, guests: [nora] } }

// Sends the calls that two_worlds can't make up. Each guess is right in just one of the worlds
// below, so a refusal that depended on the plan would differ. They're tried with every id in use.
fn send_guesses(outsider: TestClient, id: Str) {
  for guessed in 7..=14 {
    drinks = Event { id: guessed, details: real_drinks(), stage: :published }
    _ = outsider.post_call(Server.events.add(id, Details { ..massage(), guests: [guessed] }))
    _ = outsider.post_call(Server.events.update(id, guessed, Edit.of(real_drinks(), massage())))
    _ = outsider.post_call(Server.events.set_stage(id, Seen.of(drinks), :revealed))
    _ = outsider.post_call(Server.events.delete(id, Seen.of(drinks)))
    _ = outsider.post_call(Server.guests.update(id, guessed, Edit.of(secret_guest, secret_guest)))
  }

  _ = outsider.post_call(Server.guests.add(id, secret_guest))
}

fn massage() -> Details {
  Details { real: saturday("Massage", spa, "14:00", "15:00"), guests: [nora, bo] }
}

test "editing hidden details leaves Nora's screens exactly as they were" with test_tabs {
  play(() => {
    ((ann, id), bride) = (anns_weekend(), joined("nora"))
    (event_id, _) = (publish(ann, id, cruise()), publish(ann, id, massage()))
    tab = if each(true, false) { bride.open_tab("/weekend/{id}") } else { bride.open_tab("/") }
    before = tab.screen()
    expect before.contains("Nora & Sam")
      and not before.contains("Cruise")
      and not before.contains("Pier")

    always(
      () => tab.screen() == before,
      () => {
        change_everything_hidden(ann, id, event_id)
        wait(10s)
      },
    )
    tab.reload()
    expect tab.screen() == before
  })
}

test "no call tells Nora whether her drinks are real, or a cover for something else" {
  set_time_limit(5m)
  two_worlds.run(play, worlds => {
    ((ann, id), bride) = (anns_weekend(), joined("nora"))
    outsiders = [bride, signed_in("admin"), anonymous()]
    _ = worlds.secretly_either(
      owner: ann,
      outsiders: outsiders,
      () => {
        change_everything_hidden(ann, id, publish(ann, id, cruise()))
        publish_massage(ann, id)
      },
      () => {
        _ = publish(ann, id, real_drinks())
        publish_massage(ann, id)
      },
    )

    for outsider in outsiders { send_guesses(outsider, id) }

    // The test only copies a call that has worked, and this one needs a mailed code.
    (_, since) = (joined("sam"), scenarios.checkpoint())
    anonymous().send(Server.reset.send_link("sam@example.com"))
    anonymous().send(Server.reset.set_password(mailed_code("sam", since), "another-password"))
  })
}

// This comes after the secret, so its id is different in the two worlds.
fn publish_massage(ann: TestClient, id: Str) -> scenarios.Reply {
  draft = saved_event(ann, id, ann.send(Server.events.add(id, massage())))
  ann.post_call(Server.events.set_stage(id, Seen.of(draft), :published))
}

test "a reveal reaches Nora's open screen, frees Bo to talk, and outlasts a restart"
    with test_tabs {
  play(() => {
    (ann, id) = anns_weekend()
    event_id = publish(ann, id, cruise())
    (hers, his) = (joined("nora").open_tab("/weekend/{id}"), joined("bo").open_tab("/weekend/{id}"))
    expect hers.texts(css(".slot h3")) == ["Drinks"] and hers.count(css(".secret")) == 0
    expect his.texts(css(".slot h3")) == ["Cruise"]
    expect his.texts(css(".secret"))
      == ["Don't tell Nora! They're expecting “Drinks” at Inn, 5:00 pm to 7:00 pm."]

    move_to(ann, id, event_id, :revealed)
    expect becomes_true(
      3s,
      () => hers.texts(css(".slot h3")) == ["Cruise"] and his.count(css(".secret")) == 0,
    )
    expect hers.is_visible("A surprise for you: Cruise") and his.count(css(".news")) == 0
    kill()
    start([])
    hers.reload()
    expect hers.texts(css(".surprise"))
      == ["Surprise! Forget “Drinks”. If you're at Inn, leave by 5:30 pm."]
    expect hers.texts(css(".when")) == ["6:00 pm to 9:00 pm"]
    expect joined("sam").send(Server.itineraries.mine(id)).entries.is_empty()
  })
}

test "revealing one of two surprises leaves the other hidden, though they're just alike" {
  play(() => {
    ((ann, id), chosen) = (anns_weekend(), each(0, 1))
    twins = [publish(ann, id, cruise()), publish(ann, id, cruise())]
    move_to(ann, id, twins[chosen], :revealed)
    expect saved_event(ann, id, twins[1 - chosen]).stage is :published
    expect joined("nora").send(Server.itineraries.mine(id)).entries.map(it => it.title)
      == ["Drinks", "Cruise"]
  })
}

test "a surprise isn't revealed just because its day has passed" {
  play(() => {
    (ann, id) = anns_weekend()
    var last_year = cruise()
    last_year.real.when.day.year = 2026
    last_year.covers[0].story.when.day.year = 2026
    _ = publish(ann, id, last_year)
    expect joined("nora").send(Server.itineraries.mine(id)).entries.map(it => it.title)
      == ["Drinks"]
  })
}
