// A weekend's places, and how long it takes to get from one to another.
import ./plan { Name }

pub type PlaceId = Int
pub type Address = Text where it.char_count() <= 200, "Keep the address to 200 characters."
pub type Minutes = Int where 0 <= it <= 1440, "Enter from 0 to 1,440 minutes."

pub data Venue { name: Name, address: Address = "" }
pub data Place { key id: PlaceId, venue: Venue }

// A journey takes as long in either direction.
pub data Route { a: PlaceId, b: PlaceId, minutes: Minutes }

fn Route.joins(self, from: PlaceId, to: PlaceId) -> Bool {
  (@a == from and @b == to) or (@a == to and @b == from)
}

pub data Atlas { places: List<Place> = [], routes: List<Route> = [] }

pub fn Atlas.venue(self, id: PlaceId) -> Venue? {
  claim (result is none) == every place in @places { place.id != id }
  claim if result is some(found) {
    any place in @places { place.id == id and place.venue == found }
  }

  @places.first_where(place => place.id == id)?.venue
}

pub fn Atlas.name(self, id: PlaceId) -> Text { @venue(id)?.name else "a place that was removed" }

// Returns none if the planner hasn't entered this journey. It's never worked out by way of a third
// place, since that might be a secret one, and its times would then show on a guest's screen.
pub fn Atlas.travel(self, from: PlaceId, to: PlaceId) -> Minutes? {
  claim if from != to and result is some(minutes) {
    any route in @routes {
      route.minutes == minutes
        and min(route.a, route.b) == min(from, to)
        and max(route.a, route.b) == max(from, to)
    }
  }

  claim if from == to { result == 0 }

  if from == to { return 0 }
  @routes.first_where(route => route.joins(from, to))?.minutes
}

pub fn Atlas.set_travel(edit self, from: PlaceId, to: PlaceId, minutes: Minutes?) {
  claim if from != to {
    @travel(from, to) == minutes and @travel(to, from) == minutes
  }

  claim @has_other_times_of(old self, from, to)
  claim identical(@places, old @places)

  @routes.retain(route => not route.joins(from, to))
  if minutes is some(known) { @routes.push(Route { a: from, b: to, minutes: known }) }
}

// Every journey takes as long as it did, apart from the one between these two places.
pub spec fn Atlas.has_other_times_of(self, was: Atlas, from: PlaceId, to: PlaceId) -> Bool {
  every a: PlaceId {
    every b: PlaceId {
      (a, b) == (from, to) or (a, b) == (to, from) or @travel(a, b) == was.travel(a, b)
    }
  }
}

pub fn Atlas.remove(edit self, id: PlaceId) {
  claim @differs_only_at(old self, id)

  @places.retain(place => place.id != id)
  @routes.retain(route => route.a != id and route.b != id)
}

// The other places are as they were, and so are the journeys between them.
pub spec fn Atlas.differs_only_at(self, was: Atlas, id: PlaceId) -> Bool {
  (every a: PlaceId { a == id or identical(@venue(a), was.venue(a)) }) and every a: PlaceId {
    every b: PlaceId { a == id or b == id or @travel(a, b) == was.travel(a, b) }
  }
}
