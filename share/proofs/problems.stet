// Proofs that the planner's warnings are exactly her guests' conflicts and her missing escorts, and
// then the definitions that they share with the claims in ../problems.stet.
part of problems

// Each conflict on either of a guest's days is in a warning that names them and both events. That
// goes for the day with its drafts, and for the one that they have for now, so no draft hides one.
pub fn every_conflict_is_a_warning(plan: Plan, guest: Guest, side: Side) -> ProofOnly<Bool> {
  claim result

  if not plan.guests.has(guest) { return proof_only(true) }
  day = day_check.stops(plan, guest.id, side)
  with_drafts = day_check.conflicts(plan.atlas, day)
  without_drafts = day_check.conflicts(plan.atlas, day.filter(it => not it.is_draft))
  checked = day_check.all_conflicts(plan.atlas, day)
  theirs = for_guest(plan, guest.id)
  prove every conflict in checked {
    any it in theirs { it.tells_of(conflict, side) }
  }

  warnings = in_plan(plan)
  prove are_listed(checked, warnings, guest.id, side)
  proof_only(
    are_listed(with_drafts, warnings, guest.id, side)
      and are_listed(without_drafts, warnings, guest.id, side)
  )
}

spec fn are_listed(found: [Conflict], warnings: [Problem], guest: GuestId, side: Side) -> Bool {
  every conflict in found {
    any it in warnings { it.tells_of(conflict, side) and it.guests.has(guest) }
  }
}

// A guest who's named in a warning does have that conflict, on each day that it says, or else does
// have nobody to bring them.
pub fn every_warning_is_true(plan: Plan, guest: GuestId, side: Side) -> ProofOnly<Bool> {
  claim result

  found = day_check.all_conflicts(plan.atlas, day_check.stops(plan, guest, side))
  warnings = in_plan(plan)
  proof_only(
    every it in warnings {
      if it.guests.has(guest) and (it.only_on is none or it.only_on == side) {
        (any conflict in found { it.tells_of(conflict, side) }) or it.is_missing_escort(plan)
      }
    }
  )
}

// Readers who have nobody to bring them are in a warning that names them and the event.
pub fn every_missing_escort_is_a_warning(plan: Plan) -> ProofOnly<Bool> {
  claim result

  warnings = in_plan(plan)
  proof_only(
    every event in plan.events {
      every told in event.details.covers {
        if is_stranded(event, told) {
          any it in warnings { it.names(event, told) }
        }
      }
    }
  )
}

spec fn is_stranded(event: Event, told: Cover) -> Bool {
  event.stage is not :revealed
    and told.story.place != event.details.real.place
    and told.escort is none
}

spec fn Problem.is_missing_escort(self, plan: Plan) -> Bool {
  any event in plan.events {
    any told in event.details.covers { is_stranded(event, told) and @names(event, told) }
  }
}

spec fn Problem.names(self, event: Event, told: Cover) -> Bool {
  @cause == :no_escort(event.id) and @guests == told.readers
}

spec fn lists_all(guests_with: Map<Problem, List<GuestId>>, plan: Plan, done: [Guest]) -> Bool {
  every guest in done {
    every it in for_guest(plan, guest.id) { guests_with.get(it) is some(ids) and ids.has(guest.id) }
  }
}

spec fn lists_only_theirs(guests_with: Map<Problem, List<GuestId>>, plan: Plan) -> Bool {
  every problem, ids in guests_with {
    not ids.is_empty() and every id in ids { for_guest(plan, id).has(problem) }
  }
}

// Each guest that it names has that conflict between two of the plan's events, or else its event
// does lack an escort.
pub spec fn Problem.has_its_cause(self, plan: Plan) -> Bool {
  match @cause {
    :conflict(earlier, later) => every guest in @guests {
      day_check.has_conflict(plan, guest, earlier, later)
        and plan.events.any(it => it.id == earlier)
        and plan.events.any(it => it.id == later)
    }
    :no_escort(id) => any event in plan.events {
      event.id == id and any told in event.details.covers { is_stranded(event, told) }
    }
  }
}
