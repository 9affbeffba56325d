// A planner's changes to her places and travel times.
import calls { Edit, Seen }
import unicode
import server/backend { User }
import ../share/atlas { Atlas, Minutes, Place, PlaceId, Venue }
import ./access
import ./state { State }
import ./weekends

const max_places = 30

export mutation add(user: User, edit db: State, id: Text, venue: Venue) -> PlaceId {
  claim if succeeds { changes_only(old db, db, id, place: result) }

  var plan = access.own_plan(db, user, id)
  if plan.atlas.places.size >= max_places {
    fail calls.invalid("A weekend can have up to {max_places} places.")
  }

  place = Place { id: plan.new_id(), venue }
  check_name(plan.atlas, place)
  plan.atlas.places.push(place)
  weekends.save(edit db, user, id, plan)
  place.id
}

export mutation update(
  user: User,
  edit db: State,
  id: Text,
  place_id: PlaceId,
  change: Edit<Venue>,
) -> Venue {
  claim if succeeds { changes_only(old db, db, id, place: place_id) }

  var plan = access.own_plan(db, user, id)
  at = position(plan.atlas, place_id)
  place = Place { id: place_id, venue: change.over(plan.atlas.places[at].venue) }
  check_name(plan.atlas, place)
  plan.atlas.places[at] = place
  weekends.save(edit db, user, id, plan)
  place.venue
}

export mutation remove(user: User, edit db: State, id: Text, seen: Seen<Place>) {
  claim if succeeds { changes_only(old db, db, id, place: seen.value.id) }

  var plan = access.own_plan(db, user, id)
  place = seen.value
  seen.check_unchanged(plan.atlas.places[position(plan.atlas, place.id)])
  if plan.events.first_where(it => it.details.places().has(place.id)) is some(event) {
    fail calls.invalid(
      "“{event.details.real.title}” uses {place.venue.name}. Move that event first."
    )
  }

  plan.atlas.remove(place.id)
  weekends.save(edit db, user, id, plan)
}

export mutation set_travel(
  user: User,
  edit db: State,
  id: Text,
  from: PlaceId,
  to: PlaceId,
  change: Edit<Minutes?>,
) -> Minutes? {
  claim if succeeds { changes_only(old db, db, id, place: from) }
  claim if succeeds { changes_only(old db, db, id, place: to) }

  // What's saved is the time that was typed, in both directions, and no other journey changes.
  claim if succeeds {
    (old db).saved_plan(id) is some(was)
      and db.saved_plan(id) is some(now)
      and change.over(was.atlas.travel(from, to)) returns typed
      and now.atlas.travel(from, to) == typed
      and now.atlas.travel(to, from) == typed
      and now.atlas.has_other_times_of(was.atlas, from, to)
  }

  var plan = access.own_plan(db, user, id)
  if position(plan.atlas, from) == position(plan.atlas, to) {
    fail calls.invalid("Choose two different places.")
  }

  minutes = change.over(plan.atlas.travel(from, to))
  plan.atlas.set_travel(from, to, minutes)
  weekends.save(edit db, user, id, plan)
  minutes
}

// The saved plan is as it was, apart from this place and its travel times.
spec fn changes_only(before: State, after: State, id: Str, place: PlaceId) -> Bool {
  before.saved_plan(id) is some(was)
    and after.saved_plan(id) is some(now)
    and now.differs_only_at(was, place)
}

fn position(map: Atlas, id: PlaceId) -> Size {
  map.places.find_where(place => place.id == id)
    else fail calls.not_found("That place has been removed.")
}

fn check_name(map: Atlas, place: Place) {
  name = unicode.name_key(place.venue.name)
  if map.places.any(other => other.id != place.id and unicode.name_key(other.venue.name) == name) {
    fail calls.invalid("You already have a place with that name.")
  }
}
