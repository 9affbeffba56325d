// Proofs about what a signed-in guest is sent. They call the exports themselves, before and after
// an edit, and compare refusals as well as results. Nothing calls them.
import calls { Edit, Seen }
import server/backend { Tx, User }
import ../../share/atlas { Minutes, Place, PlaceId, Venue }
import ../../share/event { Details, Event, EventId, Stage }
import ../../share/kept { Telling }
import ../access
import ../events
import ../itineraries
import ../itinerary
import ../packing
import ../places
import ../state { State }
import ../weekends
import ./hidden { is_hidden_edit, is_secret_from, is_sent_to }

type Reply<T, E> = sent(T) | refused(E)

fn reply<T, E>(call: fn() -> T fails E) -> Reply<T, E> {
  :sent(call() catch refusal { return :refused(refusal) })
}

// One plan was edited, but not its heading, its guest list or the itinerary that it has for
// `guest`.
spec fn is_unnoticed(before: State, after: State, id: Str, guest: User) -> Bool {
  after.plans.differs_only_at(before.plans, id)
    and identical(after.emails, before.emails)
    and identical(after.packed, before.packed)
    and after.plans.row(id)?.owner == before.plans.row(id)?.owner
    and before.saved_plan(id) is some(was)
    and after.saved_plan(id) is some(now)
    and identical(now.heading, was.heading)
    and identical(now.guests, was.guests)
    and if access.as_guest(before, guest, id) is some(reader) {
      itinerary.is_same_in(was, now, reader)
    }
}

// ## A hidden edit goes unnoticed

pub type PlaceEdit =
  | add(Venue)
  | update(PlaceId, Edit<Venue>)
  | remove(Seen<Place>)
  | time_from(PlaceId, to: PlaceId, Edit<Minutes?>)
  | time_to(PlaceId, from: PlaceId, Edit<Minutes?>)

// A guest doesn't notice any change to a place that they haven't been told of. This returns it.
pub fn edit_a_place(
  edit db: State,
  planner: User,
  id: Text,
  call: PlaceEdit,
  guest: User,
) -> PlaceId {
  claim if succeeds and (old db).saved_plan(id) is some(was) {
    is_hidden = if access.as_guest(old db, guest, id) is some(reader) {
      is_secret_from(was, reader, result)
    }

    if is_hidden { is_unnoticed(old db, db, id, guest) }
  }

  match call {
    :add(venue) => places.add(planner, edit db, id, venue)
    :update(place_id, change) => {
      _ = places.update(planner, edit db, id, place_id, change)
      place_id
    }
    :remove(seen) => {
      places.remove(planner, edit db, id, seen)
      seen.value.id
    }
    :time_from(from, to, change) => {
      _ = places.set_travel(planner, edit db, id, from, to, change)
      from
    }
    :time_to(to, from, change) => {
      _ = places.set_travel(planner, edit db, id, from, to, change)
      to
    }
  }
}

// A guest doesn't notice an edit that leaves them the same cover, or one to an event that they
// aren't sent, whoever else it tells.
pub fn edit_an_event(
  edit db: State,
  edit tx: Tx,
  planner: User,
  id: Text,
  event_id: EventId,
  change: Edit<Details>,
  agreed: List<Telling>,
  guest: User,
) -> Details {
  claim if succeeds and (old db).saved_plan(id) is some(was) {
    is_hidden = if access.as_guest(old db, guest, id) is some(reader) {
      every event in was.events {
        event.id != event_id or is_hidden_edit(event, Event { ..event, details: result }, reader)
      }
    }

    if is_hidden { is_unnoticed(old db, db, id, guest) }
  }

  events.update(planner, edit db, edit tx, id, event_id, change, agreed)
}

// A new event is a draft, so nobody notices it.
pub fn add_an_event(edit db: State, planner: User, id: Text, details: Details, guest: User) {
  claim if succeeds { is_unnoticed(old db, db, id, guest) }

  _ = events.add(planner, edit db, id, details)
}

// Publishing, revealing or hiding an event makes no difference to a guest who isn't going to it.
pub fn move_an_event(
  edit db: State,
  planner: User,
  id: Text,
  seen: Seen<Event>,
  stage: Stage,
  agreed: List<Telling>,
  guest: User,
) {
  claim if succeeds and (old db).saved_plan(id) is some(was) {
    is_hidden = if access.as_guest(old db, guest, id) is some(reader) {
      every event in was.events {
        event.id != seen.value.id or is_hidden_edit(event, Event { ..event, stage }, reader)
      }
    }

    if is_hidden { is_unnoticed(old db, db, id, guest) }
  }

  events.set_stage(planner, edit db, id, seen, stage, agreed)
}

pub fn delete_an_event(edit db: State, planner: User, id: Text, seen: Seen<Event>, guest: User) {
  claim if succeeds and (old db).saved_plan(id) is some(was) {
    is_hidden = if access.as_guest(old db, guest, id) is some(reader) {
      every event in was.events { event.id != seen.value.id or not is_sent_to(event, reader) }
    }

    if is_hidden { is_unnoticed(old db, db, id, guest) }
  }

  events.delete(planner, edit db, id, seen)
}

// ## After an unnoticed edit, each of a guest's calls gets the same reply

pub fn same_itinerary(
  before: State,
  after: State,
  id: Str,
  guest: User,
  asked: Text,
) -> ProofOnly<Bool> fails nothing {
  proved require is_unnoticed(before, after, id, guest)
  claim result

  first = reply(() => itineraries.mine(guest, before, asked))
  second = reply(() => itineraries.mine(guest, after, asked))
  proof_only(identical(first, second))
}

pub fn same_packing(
  before: State,
  after: State,
  id: Str,
  guest: User,
  asked: Text,
) -> ProofOnly<Bool> fails nothing {
  proved require is_unnoticed(before, after, id, guest)
  claim result

  first = reply(() => packing.list(guest, before, asked))
  second = reply(() => packing.list(guest, after, asked))
  proof_only(identical(first, second))
}

pub fn same_tick(
  edit before: State,
  edit after: State,
  id: Str,
  guest: User,
  asked: Text,
  thing: Text,
  is_packed: Bool,
) -> ProofOnly<Bool> fails nothing {
  proved require is_unnoticed(before, after, id, guest)
  claim result

  first = reply(() => packing.set_packed(guest, edit before, thing, asked, is_packed))
  second = reply(() => packing.set_packed(guest, edit after, thing, asked, is_packed))
  proof_only(
    identical(first, second)
      and identical(before.packed.row((asked, guest.id)), after.packed.row((asked, guest.id)))
  )
}

pub fn same_invitations(before: State, after: State, id: Str, guest: User) -> ProofOnly<Bool>
    fails nothing {
  proved require is_unnoticed(before, after, id, guest)
  claim result

  (a, b) = (access.invitations_for(before, guest), access.invitations_for(after, guest))
  proof same_members_sorted(a, b, (x, y) => x < y)
  one = reply(() => itineraries.invited_to(before, guest, a))
  other = reply(() => itineraries.invited_to(after, guest, b))
  prove identical(one, other)
  first = reply(() => itineraries.invitations(guest, before))
  second = reply(() => itineraries.invitations(guest, after))
  proof_only(identical(first, second))
}

pub fn same_planned(before: State, after: State, id: Str, guest: User) -> ProofOnly<Bool>
    fails nothing {
  proved require is_unnoticed(before, after, id, guest)
  claim result

  (a, b) = (access.planned_by(before, guest), access.planned_by(after, guest))
  proof same_members_sorted(a, b, (x, y) => x < y)
  first = reply(() => weekends.planned(guest, before))
  second = reply(() => weekends.planned(guest, after))
  proof_only(identical(first, second))
}
