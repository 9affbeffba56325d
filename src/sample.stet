// A made-up wedding to look around in. It has three surprises, and one draft that needs mending.
import time
import ../share/atlas { Atlas, Place, Route, Venue }
import ../share/cover { Cover, Escort }
import ../share/event { Details, Event, Updated }
import ../share/guest { Contact, Guest, GuestId }
import ../share/hours { Hours }
import ../share/listing { Listing, Note, Things }
import ../share/plan { Heading, Name, Plan }

table Spot | title: Str       | address: Str {
  inn      | "The Heron Inn"  | "12 Mill Lane"
  spa      | "Willow Spa"     | "3 Bath Street"
  pier     | "Lantern Pier"   | "North Quay"
  barn     | "Orchard Barn"   | "Pippin Hill Farm"
  meadow   | "Skylark Meadow" | "Off the Ridge Road"
}

type Person = nora | sam | rosa | priya | theo | june | marcus | elena

pub fn wedding(saturday: time.Date) -> Plan {
  claim every event in result.events { event.updated == Updated {} }

  var plan = Plan {
    heading: Heading { title: "Nora & Sam", wedding_day: saturday },
    atlas: Atlas { places: Spot.all.map(place), routes: routes() },
    guests: Person.all.map(guest),
    last_id: Spot.all.size + Person.all.size,
  }

  (friday, sunday) = (saturday.plus_days(-1) else never, saturday.plus_days(1) else never)
  for details in on_friday(friday) + on_saturday(saturday) + on_sunday(sunday) {
    id = plan.new_id()
    plan.events.push(Event { id, details, stage: :published })
  }

  id = plan.new_id()
  plan.events.push(Event { id, details: rushed_photos(saturday) })
  plan
}

fn place(spot: Spot) -> Place {
  Place { id: Int(spot), venue: Venue { name: spot.title, address: spot.address } }
}

// They have no email addresses, so the sample never turns up on a stranger's home screen.
fn guest(person: Person) -> Guest {
  name = person.name.first_bytes(1).upper_ascii() + person.name[1..]
  Guest { id: Int(person), contact: Contact { name } }
}

fn routes() -> List<Route> {
  [
    route(:inn, :spa, 10), route(:inn, :pier, 20), route(:inn, :barn, 25), route(:inn, :meadow, 30),
    route(:spa, :pier, 15), route(:spa, :barn, 30), route(:barn, :meadow, 10),
  ]
}

fn route(a: Spot, b: Spot, minutes: Int) -> Route { Route { a: Int(a), b: Int(b), minutes } }

fn on_friday(day: time.Date) -> List<Details> {
  [
    Details {
      real: at(
        :inn,
        "Welcome lunch",
        span(day, "12:30", "14:00"),
        note: "Drop your bags at the desk, and find us on the terrace.",
      ),
      guests: all_but([]),
    },
    Details {
      real: at(:spa, "Spa afternoon", span(day, "14:30", "16:30"), bring: ["Swimsuit"]),
      guests: ids([:nora, :rosa, :priya, :june]),
    },
    Details {
      real: at(
        :pier,
        "Sunset cruise",
        span(day, "18:30", "21:30"),
        bring: ["Warm layer"],
        note: "Their college band is hiding below deck.",
      ),
      guests: all_but([:nora, :sam]),
      covers: [
        told_to(
          :nora,
          at(:spa, "Manicure, then supper outside", span(day, "17:15", "20:00"), bring: [
            "Warm layer",
          ]),
          escort: Escort { guest: Int(Person.priya), meets: :at_start },
        ),
        told_to(
          :sam,
          at(:inn, "Drinks in the garden", span(day, "17:45", "20:00"), bring: ["Warm layer"]),
          escort: Escort { guest: Int(Person.theo), meets: :at_set_off },
        ),
      ],
    },
  ]
}

fn on_saturday(day: time.Date) -> List<Details> {
  [
    Details {
      real: at(:inn, "Hair and makeup", span(day, "10:00", "13:00"), bring: ["Button-up shirt"]),
      guests: ids([:nora, :rosa, :priya, :june]),
    },
    Details {
      real: at(
        :barn,
        "The ceremony",
        span(day, "15:00", "16:30"),
        note: "Under the old pear tree, or indoors if it rains.",
      ),
      guests: all_but([]),
    },
    Details {
      real: at(:barn, "Rosa's 80th birthday toast", span(day, "17:00", "18:00"), bring: [
        "Reading glasses",
      ]),
      guests: all_but([:rosa]),
      covers: [
        told_to(:rosa, at(:barn, "Signing the guest book", span(day, "17:00", "18:00"), bring: [
          "Reading glasses",
        ])),
      ],
    },
    Details {
      real: at(:barn, "Dinner and dancing", span(day, "18:30", "00:30"), bring: ["Flat shoes"]),
      guests: all_but([]),
    },
  ]
}

fn on_sunday(day: time.Date) -> List<Details> {
  things: Things = ["Flat shoes", "Sunglasses"]
  [
    Details {
      real: at(
        :meadow,
        "Hot-air balloon",
        span(day, "09:00", "10:30"),
        bring: things,
        note: "Sam's wedding present.",
      ),
      guests: ids([:sam, :theo]),
      covers: [
        told_to(
          :nora,
          at(:inn, "Coffee and a river walk", span(day, "08:15", "10:30"), bring: things),
          escort: Escort { guest: Int(Person.sam), meets: :at_start },
        ),
      ],
    },
    Details { real: at(:inn, "Farewell brunch", span(day, "11:30", "13:30")), guests: all_but([]) },
  ]
}

// Nora can't get here from the inn in time.
fn rushed_photos(day: time.Date) -> Details {
  Details {
    real: at(:meadow, "First-look photos", span(day, "13:15", "14:30")),
    guests: ids([:nora, :sam]),
  }
}

fn at(spot: Spot, title: Name, when: Hours, bring: Things = [], note: Note = "") -> Listing {
  Listing { title, place: Int(spot), when, note, bring }
}

fn span(day: time.Date, starts: Str, ends: Str) -> Hours {
  Hours {
    day,
    starts: time.TimeOfDay.parse(starts) else never,
    ends: time.TimeOfDay.parse(ends) else never,
  }
}

fn told_to(reader: Person, story: Listing, escort: Escort? = none) -> Cover {
  Cover { id: Int(reader), readers: ids([reader]), story, escort }
}

fn ids(people: [Person]) -> List<GuestId> { people.map(person => Int(person)) }

fn all_but(people: [Person]) -> List<GuestId> {
  ids(Person.all.filter(person => not people.has(person)))
}
