// All that a guest is ever sent about a weekend. It has no ids and no lists of who else is going,
// since those would differ between an ordinary event and a cover story.
part proofs/arrivals
part proofs/same_itinerary

import ../share/atlas { Atlas, Minutes, PlaceId, Venue }
import ../share/cover { Cover, Trip }
import ../share/day_check { long_break }
import ../share/event { Event }
import ../share/guest { Guest, GuestId, names_of }
import ../share/hours { Hours, Minute, Span, minutes_a_day }
import ../share/listing { Listing }
import ../share/plan { Heading, Plan }
import ../share/wording
import ./plan_rules
import ./proofs/hidden

pub data Itinerary { heading: Heading, guest_name: Text, entries: List<Entry> }

pub data Entry {
  title: Text,
  when: Span,
  venue: Venue,
  note: Text = "",
  bring: List<Text>,
  updated: Moment? = none,
  journey: Journey? = none,
  secrets: List<Secret> = [],
  replaces: OldStory? = none,
  step: Step? = none,
  was_to_bring: OldStep? = none,
}

// An entry that has this isn't an event, but an escort's trip to one. It starts at the meeting.
pub data Step { readers: List<Text>, expected: Text, event: Text, set_off: Minute }

// What a guest had been told before the reveal. They may be at its place by now.
pub data OldStory { title: Text, journey: Journey? }

// Whom an escort was to bring before the reveal. They too may be at the cover's place.
pub data OldStep { readers: List<Text>, journey: Journey? }

// A cover story, as it's told to someone who is in on the surprise and has to play along.
pub data Secret {
  kept_from: List<Text>,
  title: Text,
  place: Text,
  when: Hours,
  escort: Text?,  // This is none on the escort's own itinerary.
}

// The way to an entry from somewhere else, such as the previous one.
pub data Journey { from: Text, minutes: Minutes }

pub fn for_address(plan: Plan, address: Str) -> Itinerary? {
  claim (result is not none) == plan.guests.any(it => it.has_email(address))
  claim if result is some(shown) {
    any it in plan.guests {
      it.has_email(address) and identical(shown, of_guest(plan, it))
    }
  }

  of_guest(plan, try plan.guest_with(address))
}

pub fn of_guest(plan: Plan, reader: Guest) -> Itinerary {
  claim result.heading == plan.heading and result.guest_name == reader.contact.name

  // It has an entry for each thing that they're told, a step for each cover whose readers they have
  // to bring, and no others, earliest first.
  claim result.entries.size
    == plan.events.count(event => told_to(event, reader.id) is not none)
      + plan.events.count(event => duty_of(event, reader.id) is not none)
  claim every event in plan.events {
    if told_to(event, reader.id) is some(listing) {
      any entry in result.entries { entry.shows(listing, time_for(event, reader.id), plan.atlas) }
    }
  }

  claim every event in plan.events {
    if duty_of(event, reader.id) is some(duty) {
      any entry in result.entries {
        entry.is_step(duty, event.details.real, plan.atlas, plan.guests)
      }
    }
  }

  claim every entry in result.entries {
    any event in plan.events {
      (told_to(event, reader.id) is some(listing)
          and entry.shows(listing, time_for(event, reader.id), plan.atlas))
        or (duty_of(event, reader.id) is some(duty)
          and entry.is_step(duty, event.details.real, plan.atlas, plan.guests))
    }
  }

  claim is_earliest_first(result.entries)

  // Each says how to get there from the one before.
  claim every i in 1..result.entries.size {
    result.entries[i].follows(result.entries[i - 1], plan.atlas)
  }

  versions = versions_for(plan.events, reader.id)
  prove versions.size == plan.events.count(event => told_to(event, reader.id) is not none)
  prove versions.count(it => it.to_bring is not none)
    == plan.events.count(event => duty_of(event, reader.id) is not none)
  Itinerary {
    heading: plan.heading,
    guest_name: reader.contact.name,
    entries: lay_out(versions, plan.atlas, plan.guests),
  }
}

// Which listing of an event a guest should be reading, if any.
pub spec fn told_to(event: Event, guest: GuestId) -> Listing? {
  match (event.stage, event.details.story_for(guest)) {
    (:draft, _) => none
    (:published, some(story)) => story
    (:revealed, some(_)) => event.details.real
    (_, none) => if event.details.guests.has(guest) { event.details.real } else { none }
  }
}

// When what they're reading was last updated.
pub spec fn time_for(event: Event, guest: GuestId) -> Moment? {
  is_reader = event.stage is :published and event.details.story_for(guest) is not none
  if is_reader { event.updated.stories.get(guest) } else { event.updated.real }
}

// The cover whose readers a guest should be bringing to an event, if any.
spec fn duty_of(event: Event, guest: GuestId) -> Cover? {
  knows = event.details.guests.has(guest) and event.details.story_for(guest) is none
  if event.stage is :published and knows { event.details.cover_escorted_by(guest) } else { none }
}

// Of two that start together, the one that ends sooner is first.
spec fn is_earliest_first(entries: [Entry]) -> Bool {
  every i in 0..entries.size {
    every j in i..entries.size {
      (a, b) = (entries[i].when, entries[j].when)
      a.start < b.start or (a.start == b.start and a.end <= b.end)
    }
  }
}

pub spec fn Entry.shows(self, listing: Listing, updated: Moment?, map: Atlas) -> Bool {
  @title == listing.title
    and (@when.start, @when.end) == (listing.when.start(), listing.when.end())
    and identical(map.venue(listing.place), some(@venue))
    and @note == listing.note
    and @bring == listing.bring
    and @updated == updated
    and @step is none
}

spec fn Entry.is_step(self, duty: Cover, real: Listing, map: Atlas, guests: [Guest]) -> Bool {
  @step is some(step)
    and duty.has_times(Trip { meet: @when.start, set_off: step.set_off }, map, real)
    and @when.end == real.when.start()
    and identical(map.venue(duty.story.place), some(@venue))
    and step.readers
      == guests.filter(it => duty.readers.has(it.id)).map(it => Text(it.contact.name))
    and step.expected == duty.story.title
    and @updated is none
    and if duty.escort?.meets is some(:at_start) {
      @bring == duty.story.bring
    } else {
      @bring.is_empty()
    }
}

spec fn Entry.follows(self, previous: Entry, map: Atlas) -> Bool {
  any from: PlaceId {
    any to: PlaceId { @has_journey(previous, map, from, to) }
  }
}

// It has the journey between their two places, if that's been timed and no night comes first.
spec fn Entry.has_journey(self, previous: Entry, map: Atlas, from: PlaceId, to: PlaceId) -> Bool {
  map.venue(from) == previous.venue and map.venue(to) == @venue and match map.travel(from, to) {
    some(minutes) if from != to and not is_night(previous.when.end, @when.start - minutes) =>
      @journey is some(way) and way.from == previous.venue.name and way.minutes == minutes
    else => @journey is none
  }
}

// A night lasts six hours or more, and the clocks reach 5 am during it.
spec fn is_night(from: Int, until: Int) -> Bool {
  until - from >= 360 and (from - 300).floor_div(1440) < (until - 300).floor_div(1440)
}

// What one guest is told about an event.
data Version {
  shown: Listing,
  updated: Moment? = none,
  covers_to_keep: List<Cover> = [],
  replaces: Listing? = none,
  to_bring: Cover? = none,
  was_to_bring: Cover? = none,
}

fn versions_for(events: [Event], reader: GuestId) -> List<Version> {
  events.filter_map(event => version_for(event, reader))
}

fn version_for(event: Event, reader: GuestId) -> Version? {
  // An empty itinerary would keep every secret, so these say what a guest does get.
  claim identical(result?.shown, told_to(event, reader))
  claim if result is some(version) { version.updated == time_for(event, reader) }
  claim identical(result?.to_bring, duty_of(event, reader))

  // An event stops being kept from a guest just when they're sent it as it really is.
  claim if not event.shows_cover_to(reader) { event.is_given_to(reader) == (result is not none) }

  if event.stage is :draft { return none }
  (shown, updated) = (event.details.real, event.updated.real)
  if event.details.story_for(reader) is some(story) {
    if event.stage is :published {
      return Version { shown: story, updated: event.updated.stories.get(reader) }
    }

    return Version { shown, updated, replaces: story }
  }

  if not event.details.guests.has(reader) { return none }
  duty = event.details.cover_escorted_by(reader)
  if event.stage is :revealed { return Version { shown, updated, was_to_bring: duty } }
  Version { shown, updated, covers_to_keep: event.details.covers, to_bring: duty }
}

// This is given no events but the guest's versions, so the order and the journeys can't hint at
// more.
fn lay_out(versions: [Version], map: Atlas, guests: [Guest]) -> List<Entry> {
  claim result.size == versions.size + versions.count(it => it.to_bring is not none)
  claim every it in versions {
    any entry in result { entry.shows(it.shown, it.updated, map) }
  }

  claim every it in versions {
    if it.to_bring is some(duty) {
      any entry in result { entry.is_step(duty, it.shown, map, guests) }
    }
  }

  claim every entry in result {
    any it in versions {
      entry.shows(it.shown, it.updated, map)
        or (it.to_bring is some(duty) and entry.is_step(duty, it.shown, map, guests))
    }
  }

  claim is_earliest_first(result)
  claim every i in 1..result.size { result[i].follows(result[i - 1], map) }

  placed = all_entries(versions, map, guests)
  prove every it in versions {
    if it.to_bring is some(duty) {
      any made in placed { made.entry.is_step(duty, it.shown, map, guests) }
    }
  }

  prove every made in placed {
    any it in versions {
      made.entry.shows(it.shown, it.updated, map)
        or (it.to_bring is some(duty) and made.entry.is_step(duty, it.shown, map, guests))
    }
  }

  join_up(placed, map)
}

// An entry that has no journey yet.
data Placed { entry: Entry, place: PlaceId }

fn all_entries(versions: [Version], map: Atlas, guests: [Guest]) -> List<Placed> {
  event_entries(versions, map, guests) + step_entries(versions, map, guests)
}

fn event_entries(versions: [Version], map: Atlas, guests: [Guest]) -> List<Placed> {
  versions.map(it => event_entry(it, map, guests))
}

fn step_entries(versions: [Version], map: Atlas, guests: [Guest]) -> List<Placed> {
  versions.filter_map(it => step_entry(it, map, guests))
}

// Puts the entries in order, and gives each its journey.
fn join_up(take placed: List<Placed>, map: Atlas) -> List<Entry> {
  proved require every it in placed { map.venue(it.place) == it.entry.venue }
  claim result.size == placed.size
  claim every it in placed {
    any entry in result {
      identical(entry, Entry { ..it.entry, journey: entry.journey })
    }
  }

  claim every entry in result {
    any it in placed {
      identical(entry, Entry { ..it.entry, journey: entry.journey })
    }
  }

  claim is_earliest_first(result)
  claim every i in 1..result.size { result[i].follows(result[i - 1], map) }

  in_order = earliest_first(placed)
  List.filled_by(in_order.size, at => entry_at(in_order, at, map))
}

// A step ends as its event starts, so it always comes before that.
fn earliest_first(take placed: List<Placed>) -> List<Placed> {
  placed.sort_by(it => (it.entry.when.start, it.entry.when.end, Text(it.entry.title)))
  placed
}

fn entry_at(in_order: [Placed], at: Size, map: Atlas) -> Entry {
  require at < in_order.size
  claim identical(result, Entry { ..in_order[at].entry, journey: result.journey })
  claim every previous: Entry {
    if at > 0
        and previous.when == in_order[at - 1].entry.when
        and map.venue(in_order[at - 1].place) == previous.venue
        and map.venue(in_order[at].place) == result.venue {
      result.has_journey(previous, map, in_order[at - 1].place, in_order[at].place)
    }
  }

  journey = if at > 0 { next_journey(map, in_order[at - 1], in_order[at]) } else { none }
  Entry { ..in_order[at].entry, journey }
}

fn event_entry(version: Version, map: Atlas, guests: [Guest]) -> Placed {
  claim result.entry.shows(version.shown, version.updated, map)
    and result.place == version.shown.place

  shown = version.shown
  entry = Entry {
    title: shown.title,
    when: shown.when.span(),
    venue: venue_of(map, shown),
    note: shown.note,
    bring: shown.bring,
    updated: version.updated,
    secrets: version.covers_to_keep.map(
      it => secret_of(it, version.to_bring?.escort?.guest, map, guests)
    ),
    replaces: version.replaces.map(story => OldStory {
      title: story.title,
      journey: journey_between(map, story.place, shown.place),
    }),
    was_to_bring: version.was_to_bring.map(duty => OldStep {
      readers: names_of(guests, duty.readers),
      journey: journey_between(map, duty.story.place, shown.place),
    }),
  }

  Placed { entry, place: shown.place }
}

fn step_entry(version: Version, map: Atlas, guests: [Guest]) -> Placed? {
  claim (result is none) == (version.to_bring is none)
  claim if result is some(made) and version.to_bring is some(duty) {
    made.entry.is_step(duty, version.shown, map, guests) and made.place == duty.story.place
  }

  duty = try version.to_bring
  trip = duty.trip(map, version.shown) else panic("a saved cover works until it's revealed")
  readers = names_of(guests, duty.readers)
  entry = Entry {
    title: "Meet {wording.name_list(readers)}",
    when: Span { start: trip.meet, end: version.shown.when.start() },
    venue: venue_of(map, duty.story),
    bring: if duty.escort?.meets is some(:at_start) { duty.story.bring } else { [] },
    step: Step {
      readers,
      expected: duty.story.title,
      event: version.shown.title,
      set_off: trip.set_off,
    },
  }

  Placed { entry, place: duty.story.place }
}

fn venue_of(map: Atlas, listing: Listing) -> Venue {
  map.venue(listing.place) else panic("a place that's in use can't be removed")
}

fn secret_of(told: Cover, unnamed: GuestId?, map: Atlas, guests: [Guest]) -> Secret {
  Secret {
    kept_from: names_of(guests, told.readers),
    title: told.story.title,
    place: map.name(told.story.place),
    when: told.story.when,
    escort: guests.first_where(it => told.is_escorted_by(it.id) and it.id != unnamed)?.contact.name,
  }
}

// Nobody sets off in the morning from where they were last night.
fn next_journey(map: Atlas, earlier: Placed, later: Placed) -> Journey? {
  way = try journey_between(map, earlier.place, later.place)
  (free_from, set_off) = (earlier.entry.when.end, later.entry.when.start - way.minutes)
  last_dawn = set_off - (set_off - dawn).floor_mod(minutes_a_day)
  if free_from < last_dawn and set_off - free_from >= long_break { none } else { way }
}

const dawn = 5 * 60

fn journey_between(map: Atlas, from: PlaceId, to: PlaceId) -> Journey? {
  if from == to { return none }
  Journey { from: map.name(from), minutes: try map.travel(from, to) }
}
