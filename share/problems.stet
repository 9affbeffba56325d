// The planner's warnings, in words: her guests' conflicts, and the covers that lack an escort.
part proofs/problems

import ./atlas { Atlas }
import ./cover { Cover }
import ./day_check { Conflict, Side, Stop }
import ./event { Event, EventId }
import ./guest { Guest, GuestId }
import ./hours { Minute }
import ./plan { Plan }
import ./wording { length }

pub type Cause = conflict(earlier: EventId, later: EventId) | no_escort(EventId)

pub data Problem {
  cause: Cause,
  text: Text,
  only_on: Side?,  // This is none if the real day and the pretend day both have it.
  guests: List<GuestId> = [],
}

pub fn Problem.involves(self, event: EventId) -> Bool {
  match @cause {
    :conflict(earlier, later) => earlier == event or later == event
    :no_escort(surprise) => surprise == event
  }
}

pub fn in_plan(plan: Plan) -> List<Problem> { conflicts_in(plan) + missing_escorts(plan) }

pub fn of_event(plan: Plan, event: EventId) -> List<Problem> {
  claim every it in in_plan(plan) { result.has(it) == it.involves(event) }
  claim every it in result { it.involves(event) and it.has_its_cause(plan) }

  found = in_plan(plan)
  proof day_check.conflicts_are_in_the_plan(plan)
  prove every it in found {
    if it.cause is :no_escort(_) { it.is_missing_escort(plan) }
  }

  prove every it in found {
    if it.cause is :no_escort(_) { it.has_its_cause(plan) }
  }

  prove every it in found {
    if it.cause is :conflict(_, _) { it.has_its_cause(plan) }
  }

  found.filter(it => it.involves(event))
}

fn missing_escorts(plan: Plan) -> List<Problem> {
  claim every it in result { it.is_missing_escort(plan) }

  plan.events.flat_map(event => {
    lacking = event.standing_covers().filter(it => it.lacks_escort(event.details.real))
    lacking.map(it => describe_missing_escort(plan.atlas, event, it))
  })
}

fn describe_missing_escort(map: Atlas, event: Event, told: Cover) -> Problem {
  (from, to) = (map.name(told.story.place), event.details.real.title)
  Problem {
    cause: :no_escort(event.id),
    text: "There's no escort to bring them from {from} to “{to}”.",
    only_on: none,
    guests: told.readers,
  }
}

// The guests who have the same conflict are listed together.
fn conflicts_in(plan: Plan) -> List<Problem> {
  // Listing guests together loses none of their problems.
  claim every guest in plan.guests {
    every problem in for_guest(plan, guest.id) {
      any it in result { it.is_like(problem) and it.guests.has(guest.id) }
    }
  }

  // Nobody is named in a warning that isn't theirs.
  claim every it in result {
    not it.guests.is_empty() and every id in it.guests {
      any problem in for_guest(plan, id) { it.is_like(problem) }
    }
  }

  var guests_with = Map<Problem, List<GuestId>>()
  for done, guest in plan.guests {
    invariant lists_all(guests_with, plan, plan.guests[..done])
    invariant lists_only_theirs(guests_with, plan)

    theirs = for_guest(plan, guest.id)
    for at, problem in theirs {
      invariant lists_all(guests_with, plan, plan.guests[..done])
      invariant lists_only_theirs(guests_with, plan)
      invariant every it in theirs[..at] { guests_with.get(it) is some(ids) and ids.has(guest.id) }

      guests_with.get_or_insert(problem, []).push(guest.id)
    }
  }

  guests_with.map((problem, guests) => Problem { ..problem, guests })
}

fn for_guest(plan: Plan, guest: GuestId) -> List<Problem> {
  claim every side: Side {
    every conflict in day_check.all_conflicts(plan.atlas, day_check.stops(plan, guest, side)) {
      any it in result { it.tells_of(conflict, side) }
    }
  }

  claim every it in result {
    every side: Side {
      if it.only_on is none or it.only_on == side {
        any conflict in day_check.all_conflicts(plan.atlas, day_check.stops(plan, guest, side)) {
          it.tells_of(conflict, side)
        }
      }
    }
  }

  real = day_check.all_conflicts(plan.atlas, day_check.stops(plan, guest, :real))
  pretend = day_check.all_conflicts(plan.atlas, day_check.stops(plan, guest, :pretend))
  var found = real.map(it => describe(plan.atlas, it, if pretend.has(it) { none } else { :real }))
  for at, it in pretend {
    invariant found.size >= real.size
    invariant every i in 0..real.size {
      found[i].tells_of(real[i], :real) and (not pretend.has(real[i]) or found[i].only_on is none)
    }

    invariant every conflict in pretend[..at] {
      any said in found { said.tells_of(conflict, :pretend) }
    }

    if not real.has(it) { found.push(describe(plan.atlas, it, :pretend)) }
  }

  found
}

fn describe(map: Atlas, conflict: Conflict, only_on: Side?) -> Problem {
  claim result.cause == :conflict(conflict.earlier.event, conflict.later.event)
  claim result.only_on == only_on

  Conflict { earlier, later, trouble } = conflict
  lead_in = if later.start < later.main_start { "the lead-in to " } else { "" }
  both = "“{earlier.title}” and {lead_in}“{later.title}”"
  journey = "{map.name(earlier.last_place)} to {map.name(later.first_place)}"
  text = match trouble {
    :clash => {
      (from, to) = (later.start, min(earlier.end, later.end))
      (first, second) = (part_of(earlier, from, to, "The"), part_of(later, from, to, "the"))
      "{first} and {second} overlap by {length(to - from)}."
    }
    :untimed => "{both} need a travel time from {journey}."
    :too_far(minutes) =>
      "{both} are {length(later.start - earlier.end)} apart, but {journey} takes {length(minutes)}."
  }

  Problem { cause: :conflict(earlier.event, later.event), text, only_on }
}

// Names the part of a stop that's between two times.
fn part_of(stop: Stop, from: Minute, to: Minute, article: Str) -> Text {
  if to <= stop.main_start { return "{article} lead-in to “{stop.title}”" }
  if from < stop.main_start { "“{stop.title}” with its lead-in" } else { "“{stop.title}”" }
}

spec fn Problem.is_like(self, other: Problem) -> Bool {
  @cause == other.cause and @text == other.text and @only_on == other.only_on
}

// It names the conflict's two events, and doesn't say that it's only on the other day.
spec fn Problem.tells_of(self, conflict: Conflict, side: Side) -> Bool {
  @cause == :conflict(conflict.earlier.event, conflict.later.event)
    and (@only_on is none or @only_on == side)
}
