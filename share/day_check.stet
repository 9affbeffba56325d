// Whether one guest can get through their weekend, as it really is and as they believe it to be.
part proofs/day_check

import time
import ./atlas { Atlas, PlaceId }
import ./cover
import ./event { Event, EventId }
import ./guest { GuestId }
import ./hours { Minute }
import ./listing { Listing }
import ./plan { Plan }

pub type Side = real | pretend

// A stretch of a guest's time. On their real day, a surprise takes them up from the start of its
// cover story, since that's where they'll really go, and on both of an escort's days it does from
// the meeting. So it can start at one place and end at another. A cover whose times don't work, as
// in a half-written form, leads nobody to the real event.
pub data Stop {
  event: EventId,
  title: Text,
  day: time.Date,
  start: Minute,
  first_place: PlaceId,
  main_start: Minute,  // This is when the thing that's named by the title starts.
  end: Minute,
  last_place: PlaceId,
  is_secret: Bool,
  is_draft: Bool,
}

// Drafts count too, so that the planner hears of trouble before her guests can.
pub fn stops(plan: Plan, guest: GuestId, side: Side) -> List<Stop> {
  claim is_permutation(result, plan.events.filter_map(it => stop_at(plan.atlas, it, guest, side)))
  claim every i in 0..result.size {
    every j in i..result.size { result[i].start <= result[j].start }
  }

  plan.events.filter_map(it => stop_at(plan.atlas, it, guest, side)).sorted_by(it => it.start)
}

fn stop_at(map: Atlas, event: Event, guest: GuestId, side: Side) -> Stop? {
  claim (result is not none)
    == (event.details.guests.has(guest) or event.details.covers.any(it => it.readers.has(guest)))

  claim if result is some(stop) {
    truth = event.details.real
    stop.event == event.id and match (event.details.story_for(guest), event.stage, side) {
      (_, :revealed, _) => stop.runs(from: truth, to: truth)
      (none, _, _) => if event.details.cover_escorted_by(guest) is some(told)
          and told.trip(map, truth) is some(trip) {
        stop.runs_from(trip.meet, told.story.place, to: truth)
      } else {
        stop.runs(from: truth, to: truth)
      }
      (some(story), _, :pretend) => stop.runs(from: story, to: story)
      (some(story), _, :real) =>
        stop.runs(from: if cover.gets_there(map, story, truth) { story } else { truth }, to: truth)
    }
  }

  claim if result is some(stop) { stop.is_draft == (event.stage is :draft) }

  // No stop runs backward, or has a lead-in that nobody could be taken along.
  claim if result is some(stop) { stop.start <= stop.main_start < stop.end }
  claim if result is some(stop) and stop.start < stop.main_start {
    any told in event.details.covers { cover.gets_there(map, told.story, event.details.real) }
  }

  real = event.details.real
  if event.details.story_for(guest) is some(story) {
    if event.stage is :revealed { return stop_for(event, real, from: start_of(real)) }
    if side is :pretend {
      return stop_for(event, story, from: start_of(story), is_secret: true)
    }

    has_lead_in = cover.timing(map, story, real) is :on_time(_)
    from = if has_lead_in { start_of(story) } else { start_of(real) }
    return stop_for(event, real, from, is_secret: true)
  }

  if not event.details.guests.has(guest) { return none }
  stop_for(event, real, from: meeting_of(map, event, guest) else start_of(real))
}

// When and where a guest is first due.
data Start { day: time.Date, at: Minute, place: PlaceId }

fn start_of(listing: Listing) -> Start {
  Start { day: listing.when.day, at: listing.when.start(), place: listing.place }
}

// Returns none unless this guest has readers to bring, from a cover whose times work.
fn meeting_of(map: Atlas, event: Event, guest: GuestId) -> Start? {
  if event.stage is :revealed { return none }
  told = try event.details.cover_escorted_by(guest)
  at = try told.trip(map, event.details.real)?.meet
  Start { day: hours.day_of(at), at, place: told.story.place }
}

fn stop_for(event: Event, shown: Listing, from: Start, is_secret: Bool = false) -> Stop {
  Stop {
    event: event.id,
    title: shown.title,
    day: from.day,
    start: from.at,
    first_place: from.place,
    main_start: shown.when.start(),
    end: shown.when.end(),
    last_place: shown.place,
    is_secret,
    is_draft: event.stage is :draft,
  }
}

// It starts when and where one listing does, and ends when and where the other does.
spec fn Stop.runs(self, from: Listing, to: Listing) -> Bool {
  @day == from.when.day and @runs_from(from.when.start(), from.place, to)
}

spec fn Stop.runs_from(self, start: Minute, place: PlaceId, to: Listing) -> Bool {
  (@day.day_number(), @start, @first_place) == (start.floor_div(1440), start, place)
    and (@main_start, @end, @last_place) == (to.when.start(), to.when.end(), to.place)
    and @title == to.title
}

// After a break of this many minutes, such as a night's sleep, a journey needn't have been timed.
pub const long_break = 6 * 60

pub type Trouble = clash | untimed | too_far(minutes: Int)
pub data Conflict { earlier: Stop, later: Stop, trouble: Trouble }

fn trouble_between(map: Atlas, earlier: Stop, later: Stop) -> Trouble? {
  spec journey = map.travel(earlier.last_place, later.first_place)
  claim (result is none) == can_make_it(map, earlier, later)
  claim (result is some(:clash)) == (later.start < earlier.end)
  claim if result is some(:untimed) { journey is none }
  claim if result is some(:too_far(needed)) { journey is some(timed) and timed == needed }

  gap = later.start - earlier.end
  if gap < 0 { return :clash }
  match map.travel(earlier.last_place, later.first_place) {
    some(minutes) if minutes > gap => :too_far(minutes)
    none if gap < long_break => :untimed
    else => none
  }
}

spec fn can_make_it(map: Atlas, earlier: Stop, later: Stop) -> Bool {
  earlier.end + (map.travel(earlier.last_place, later.first_place) else 360) <= later.start
}

// A day has to work both with its drafts and without them, which is how its guest has it for now.
pub fn all_conflicts(map: Atlas, in_order: [Stop]) -> List<Conflict> {
  claim every it: Conflict {
    result.has(it)
      == (conflicts(map, in_order).has(it)
        or conflicts(map, in_order.filter(stop => not stop.is_draft)).has(it))
  }

  with_drafts = conflicts(map, in_order)
  published = in_order.filter(stop => not stop.is_draft)
  if published == in_order { return with_drafts }
  listed = Set.of(with_drafts)
  with_drafts + conflicts(map, published).filter(it => not listed.has(it))
}

// The events that a guest can't come from in time for this one, and those that they can't go on to.
pub data Obstacles { earlier: List<EventId>, later: List<EventId> }

pub fn obstacles(plan: Plan, guest: GuestId, event: EventId) -> Obstacles {
  claim every other: EventId {
    result.earlier.has(other) == has_conflict(plan, guest, earlier: other, later: event)
  }

  claim every other: EventId {
    result.later.has(other) == has_conflict(plan, guest, earlier: event, later: other)
  }

  found = on_either_day(plan, guest)
  prove every it in found { has_conflict(plan, guest, it.earlier.event, it.later.event) }
  Obstacles {
    earlier: found.filter(it => it.later.event == event).map(it => it.earlier.event),
    later: found.filter(it => it.earlier.event == event).map(it => it.later.event),
  }
}

fn on_either_day(plan: Plan, guest: GuestId) -> List<Conflict> {
  claim every side: Side {
    every it in all_conflicts(plan.atlas, stops(plan, guest, side)) { result.has(it) }
  }

  claim every it in result {
    any side: Side { all_conflicts(plan.atlas, stops(plan, guest, side)).has(it) }
  }

  all_conflicts(plan.atlas, stops(plan, guest, :real))
    + all_conflicts(plan.atlas, stops(plan, guest, :pretend))
}

pub spec fn has_conflict(plan: Plan, guest: GuestId, earlier: EventId, later: EventId) -> Bool {
  any side: Side {
    any it in all_conflicts(plan.atlas, stops(plan, guest, side)) {
      it.earlier.event == earlier and it.later.event == later
    }
  }
}

// Compares each stop with those that it overlaps, and with the first one after those.
pub fn conflicts(map: Atlas, in_order: [Stop]) -> List<Conflict> {
  claim result.is_empty()
    == every i in 1..in_order.size { can_make_it(map, in_order[i - 1], in_order[i]) }

  // It finds each impossible journey from one stop to the next, and every two stops that overlap.
  claim every i in 0..in_order.size { has_conflicts_of(result, map, in_order, i) }

  // It makes nothing up.
  claim every it in result {
    in_order.has(it.earlier)
      and in_order.has(it.later)
      and trouble_between(map, it.earlier, it.later) == it.trouble
  }

  var found = List<Conflict>()
  for i, earlier in in_order {
    invariant found.is_empty()
      == every k in 1..min(i + 1, in_order.size) { can_make_it(map, in_order[k - 1], in_order[k]) }
    invariant every k in 0..i { has_conflicts_of(found, map, in_order, k) }

    found.append(conflicts_after(map, earlier, in_order[i + 1..]))
  }

  found
}

// Any trouble between stop `i` and a later one is listed, if it overlaps all those between them.
spec fn has_conflicts_of(found: [Conflict], map: Atlas, day: [Stop], i: Int) -> Bool {
  require 0 <= i < day.size

  every j in i + 1..day.size {
    if (every k in i + 1..j { day[k].start < day[i].end })
        and trouble_between(map, day[i], day[j]) is some(trouble) {
      found.has(Conflict { earlier: day[i], later: day[j], trouble })
    }
  }
}

fn conflicts_after(map: Atlas, earlier: Stop, rest: [Stop]) -> List<Conflict> {
  claim result.is_empty() == (rest.is_empty() or can_make_it(map, earlier, rest[0]))
  claim every it in result { it.earlier == earlier and rest.has(it.later) }
  claim every it in result { trouble_between(map, it.earlier, it.later) == it.trouble }
  claim every k in 0..rest.size {
    if (every skipped in 0..k { rest[skipped].start < earlier.end })
        and trouble_between(map, earlier, rest[k]) is some(kind) {
      result.has(Conflict { earlier, later: rest[k], trouble: kind })
    }
  }

  var found = List<Conflict>()
  for later in rest {
    trouble = trouble_between(map, earlier, later) else break
    found.push(Conflict { earlier, later, trouble })
    if trouble is not :clash { break }
  }

  found
}
