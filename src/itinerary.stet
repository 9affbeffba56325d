// All that a guest is ever sent about a weekend. It has no ids and no lists of who else is going,
// since those would differ between an ordinary event and a cover story.
part proofs/itinerary

import ../share/atlas { Atlas, Minutes, PlaceId, Venue }
import ../share/cover { Cover }
import ../share/day_check { long_break }
import ../share/event { Event }
import ../share/guest { Guest, GuestId }
import ../share/hours { Hours, Span, minutes_a_day }
import ../share/listing { Listing }
import ../share/plan { Heading, Plan }
import ./plan_rules
import ./secrecy

pub data Itinerary { heading: Heading, guest_name: Text, entries: List<Entry> }

pub data Entry {
  title: Text,
  when: Span,
  venue: Venue,
  note: Text,
  bring: List<Text>,
  journey: Journey?,
  secrets: List<Secret>,
  replaces: OldStory?,
}

// What a guest had been told before the reveal. They may be at its place by now.
pub data OldStory { title: Text, journey: Journey? }

// A cover story, as it's told to someone who is in on the surprise and has to play along.
pub data Secret { kept_from: List<Text>, title: Text, place: Text, when: Hours }

// The way to an entry from somewhere else, such as the previous one.
pub data Journey { from: Text, minutes: Minutes }

pub fn for_address(plan: Plan, address: Str) -> Itinerary? {
  claim (result is not none) == plan.guests.any(it => it.has_email(address))
  claim if result is some(shown) {
    any it in plan.guests {
      it.has_email(address) and identical(shown, of_guest(plan, it))
    }
  }

  of_guest(plan, try plan.guest_with(address))
}

pub fn of_guest(plan: Plan, reader: Guest) -> Itinerary {
  claim result.heading == plan.heading and result.guest_name == reader.contact.name

  // It has an entry for each thing that they're told, and no others, earliest first.
  claim result.entries.size == plan.events.count(event => told_to(event, reader.id) is not none)
  claim every event in plan.events {
    if told_to(event, reader.id) is some(listing) {
      any entry in result.entries { entry.shows(listing, plan.atlas) }
    }
  }

  claim every entry in result.entries {
    any event in plan.events {
      told_to(event, reader.id) is some(listing) and entry.shows(listing, plan.atlas)
    }
  }

  claim every i in 1..result.entries.size {
    result.entries[i - 1].when.start <= result.entries[i].when.start
  }

  // Each says how to get there from the one before.
  claim every i in 1..result.entries.size {
    result.entries[i].follows(result.entries[i - 1], plan.atlas)
  }

  told = versions_for(plan.events, reader.id)
  Itinerary {
    heading: plan.heading,
    guest_name: reader.contact.name,
    entries: lay_out(told, plan.atlas, plan.guests),
  }
}

// Which listing of an event a guest should be reading, if any.
pub spec fn told_to(event: Event, guest: GuestId) -> Listing? {
  match (event.stage, event.details.story_for(guest)) {
    (:draft, _) => none
    (:published, some(story)) => story
    (:revealed, some(_)) => event.details.real
    (_, none) => if event.details.guests.has(guest) { event.details.real } else { none }
  }
}

pub spec fn Entry.shows(self, listing: Listing, map: Atlas) -> Bool {
  @title == listing.title
    and (@when.start, @when.end) == (listing.when.start(), listing.when.end())
    and identical(map.venue(listing.place), some(@venue))
    and @note == listing.note
    and @bring == listing.bring
}

spec fn Entry.follows(self, previous: Entry, map: Atlas) -> Bool {
  any from: PlaceId {
    any to: PlaceId { @has_journey(previous, map, from, to) }
  }
}

// It has the journey between their two places, if that's been timed and no night comes first.
spec fn Entry.has_journey(self, previous: Entry, map: Atlas, from: PlaceId, to: PlaceId) -> Bool {
  map.venue(from) == previous.venue and map.venue(to) == @venue and match map.travel(from, to) {
    some(minutes) if from != to and not is_night(previous.when.end, @when.start - minutes) =>
      @journey is some(way) and way.from == previous.venue.name and way.minutes == minutes
    else => @journey is none
  }
}

// A night lasts six hours or more, and the clocks reach 5 am during it.
spec fn is_night(from: Int, until: Int) -> Bool {
  until - from >= 360 and (from - 300).floor_div(1440) < (until - 300).floor_div(1440)
}

// What one guest is told about an event.
data Version { shown: Listing, covers_to_keep: List<Cover> = [], replaces: Listing? = none }

fn versions_for(events: [Event], reader: GuestId) -> List<Version> {
  events.filter_map(event => version_for(event, reader))
}

fn version_for(event: Event, reader: GuestId) -> Version? {
  // An empty itinerary would keep every secret, so these say what a reader does get.
  claim if event.details.story_for(reader) is some(told) and event.stage is :published {
    result?.shown == told
  }

  claim if event.details.story_for(reader) is not none and event.stage is :revealed {
    result?.shown == event.details.real
  }

  claim identical(result?.shown, told_to(event, reader))

  // An event stops being kept from a guest just when they're sent it as it really is.
  claim if not event.shows_cover_to(reader) { event.is_given_to(reader) == (result is not none) }

  if event.stage is :draft { return none }
  if event.details.story_for(reader) is some(story) {
    if event.stage is :published { return Version { shown: story } }
    return Version { shown: event.details.real, replaces: story }
  }

  if not event.details.guests.has(reader) { return none }
  Version { shown: event.details.real, covers_to_keep: event.standing_covers() }
}

// This is given no events but the guest's versions, so the order and the journeys can't hint at
// more.
fn lay_out(told: [Version], map: Atlas, guests: [Guest]) -> List<Entry> {
  claim result.size == told.size
  claim every it in told {
    any entry in result { entry.shows(it.shown, map) }
  }

  claim every entry in result {
    any it in told { entry.shows(it.shown, map) }
  }

  claim every i in 1..result.size { result[i - 1].when.start <= result[i].when.start }
  claim every i in 1..result.size { result[i].follows(result[i - 1], map) }

  in_order = earliest_first(told)
  List.filled_by(in_order.size, at => entry_at(in_order, at, map, guests))
}

fn earliest_first(told: [Version]) -> List<Version> {
  told.sorted_by(it => (it.shown.when.start(), it.shown.when.end(), Text(it.shown.title)))
}

fn entry_at(in_order: [Version], at: Size, map: Atlas, guests: [Guest]) -> Entry {
  require at < in_order.size
  claim result.shows(in_order[at].shown, map)
  claim every previous: Entry {
    if at > 0 and previous.shows(in_order[at - 1].shown, map) {
      result.has_journey(previous, map, in_order[at - 1].shown.place, in_order[at].shown.place)
    }
  }

  Version { shown, covers_to_keep, replaces } = in_order[at]
  Entry {
    title: shown.title,
    when: shown.when.span(),
    venue: map.venue(shown.place) else panic("a place that's in use can't be removed"),
    note: shown.note,
    bring: shown.bring,
    journey: if at > 0 { next_journey(map, in_order[at - 1].shown, shown) } else { none },
    secrets: covers_to_keep.map(it => secret_of(it, map, guests)),
    replaces: replaces.map(story => OldStory {
      title: story.title,
      journey: journey_between(map, story, shown),
    }),
  }
}

fn secret_of(told: Cover, map: Atlas, guests: [Guest]) -> Secret {
  Secret {
    kept_from: guests.filter(it => told.readers.has(it.id)).map(it => Text(it.contact.name)),
    title: told.story.title,
    place: map.name(told.story.place),
    when: told.story.when,
  }
}

// Nobody sets off in the morning from where they were last night.
fn next_journey(map: Atlas, earlier: Listing, later: Listing) -> Journey? {
  way = try journey_between(map, earlier, later)
  (free_from, set_off) = (earlier.when.end(), later.when.start() - way.minutes)
  last_dawn = set_off - (set_off - dawn).floor_mod(minutes_a_day)
  if free_from < last_dawn and set_off - free_from >= long_break { none } else { way }
}

const dawn = 5 * 60

fn journey_between(map: Atlas, earlier: Listing, later: Listing) -> Journey? {
  if earlier.place == later.place { return none }
  Journey { from: map.name(earlier.place), minutes: try map.travel(earlier.place, later.place) }
}
