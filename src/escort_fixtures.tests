// The small wedding, with another friend and somewhere for an escort to come from.
import calls { Edit }
import server/scenarios { TestClient }
import ../share/atlas { Venue }
import ../share/cover { Cover, Escort }
import ../share/event { Details }
import ../share/guest { Contact }
import ./fixtures {
  anns_weekend, bo, change, clock, cruise, escorted, inn, nora, pier, publish, retimed, sam,
  saturday, small_plan, spa,
}
import ./guests
import ./places

pub const rosa = 7
pub const cruise_id = 8
pub const sauna_id = 9

// Bo and Rosa are in on Nora's cruise. He's at the spa until 17:15, which is 10 minutes from the
// pier. Nobody is bringing Nora from the inn.
pub fn without_an_escort() -> (TestClient, Text) {
  (ann, id) = anns_weekend()
  venue = small_plan().atlas.places[0].venue
  _ = ann.send(Server.places.update(id, inn, Edit.of(venue, Venue {
    ..venue,
    address: "1 Mill Lane",
  })))

  _ = ann.send(Server.places.set_travel(id, spa, pier, retimed(none, 10)))
  expect ann.send(Server.guests.add(id, Contact { name: "Rosa", email: "rosa@example.com" }))
    == rosa
  sauna = Details { real: saturday("Sauna", spa, "16:00", "17:15"), guests: [bo] }
  expect publish(ann, id, Details { ..cruise(), guests: [bo, rosa], covers: [noras_cover()] })
    == cruise_id
  expect publish(ann, id, sauna) == sauna_id
  (ann, id)
}

pub fn bo_picks_nora_up() -> (TestClient, Text) {
  (ann, id) = without_an_escort()
  change(ann, id, cruise_id, (edit it) => { it = escorted(it, bo) })
  (ann, id)
}

pub fn noras_cover() -> Cover {
  drinks = saturday("Drinks", inn, "17:00", "19:00", bring: ["Coat", "Hat"])
  Cover { id: 1, readers: [nora], story: drinks }
}

pub fn sams_cover() -> Cover {
  Cover { id: 2, readers: [sam], story: saturday("Swim", spa, "17:00", "19:00", bring: ["Coat"]) }
}

pub fn end_sauna_at(ann: TestClient, id: Str, ends: Str) {
  change(ann, id, sauna_id, (edit it) => { it.real.when.ends = clock(ends) })
}

// The warning if the sauna ends at 17:16.
pub const bo_is_late =
  "Bo: “Sauna” and the lead-in to “Cruise” are 14 min apart, but Spa to Inn takes 15 min."

// Gives Bo a surprise of his own: Rosa takes him from the sauna to a tasting at the pier.
pub fn make_sauna_a_cover(ann: TestClient, id: Str) {
  change(ann, id, sauna_id, (edit it) => {
    sauna = Cover { id: 1, readers: [bo], story: it.real, escort: Escort { guest: rosa } }
    it = Details {
      real: saturday("Tasting", pier, "16:10", "17:00"),
      guests: [rosa],
      covers: [sauna],
    }
  })
}
