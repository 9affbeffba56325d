// What the check of a day means for its guest.
part of day_check

// A guest whose day passes the check is never due in two places at once.
pub proof fn a_clear_day_has_no_overlap(plan: Plan, guest: GuestId, side: Side) {
  spec day = stops(plan, guest, side)
  claim if conflicts(plan.atlas, day).is_empty() {
    every i in 0..day.size {
      every j in i + 1..day.size { day[i].end <= day[j].start }
    }
  }
}

// Any two stops that overlap are reported, however many others start between them.
pub proof fn every_overlap_is_a_clash(plan: Plan, guest: GuestId, side: Side) {
  spec day = stops(plan, guest, side)
  claim every i in 0..day.size {
    every j in i + 1..day.size {
      if day[j].start < day[i].end {
        conflicts(plan.atlas, day).has(Conflict { earlier: day[i], later: day[j], trouble: :clash })
      }
    }
  }

  prove every i in 0..day.size {
    every j in i + 1..day.size {
      if day[j].start < day[i].end {
        trouble_between(plan.atlas, day[i], day[j]) is some(:clash)
          and every k in i + 1..j { day[k].start < day[i].end }
      }
    }
  }
}

// Whatever stops are made of, a guest whose real day passes isn't going to two real events at once.
pub proof fn a_clear_real_day_double_books_nobody(plan: Plan, guest: GuestId, a: Event, b: Event) {
  require can_attend(plan, guest, a) and can_attend(plan, guest, b) and a.id != b.id

  spec first = a.details.real.when
  spec second = b.details.real.when
  claim if conflicts(plan.atlas, stops(plan, guest, :real)).is_empty() {
    first.end() <= second.start() or second.end() <= first.start()
  }

  a_clear_day_has_no_overlap(plan, guest, :real)  // No two stops overlap.
  a_real_day_spans(plan, guest, a)                // One stop has the whole of this event,
  a_real_day_spans(plan, guest, b)                // and another has the whole of this one.
}

// The guest is going to it, and its covers work, as they do in any saved plan.
spec fn can_attend(plan: Plan, guest: GuestId, event: Event) -> Bool {
  plan.events.has(event)
    and (event.details.guests.has(guest) or event.details.story_for(guest) is not none)
    and (event.stage is :revealed or every told in event.details.covers {
      cover.works(plan.atlas, told.story, event.details.real)
    })
}

proof fn a_real_day_spans(plan: Plan, guest: GuestId, event: Event) {
  require can_attend(plan, guest, event)

  spec when = event.details.real.when
  claim any stop in stops(plan, guest, :real) {
    stop.event == event.id and stop.start <= when.start() and stop.end == when.end()
  }
}

// An escort whose day passes has time to reach the meeting from whatever they do before it.
pub proof fn a_clear_day_gets_an_escort_there(
  plan: Plan,
  guest: GuestId,
  side: Side,
  event: Event,
) {
  require can_attend(plan, guest, event) and event.stage is not :revealed
  require event.details.is_in_on_it(guest)

  spec day = stops(plan, guest, side)
  claim if event.details.cover_escorted_by(guest) is some(told)
      and conflicts(plan.atlas, day).is_empty() {
    told.trip(plan.atlas, event.details.real) is some(trip) and any i in 0..day.size {
      day[i].event == event.id
        and day[i].runs_from(trip.meet, told.story.place, to: event.details.real)
        and (i == 0
          or day[i - 1].end + (plan.atlas.travel(day[i - 1].last_place, told.story.place) else 360)
            <= trip.meet)
    }
  }

  prove stop_at(plan.atlas, event, guest, side) is some(stop) and day.has(stop)
}

// Both events of a conflict are the plan's.
pub proof fn conflicts_are_in_the_plan(plan: Plan) {
  claim every guest: GuestId {
    every side: Side {
      every it in all_conflicts(plan.atlas, stops(plan, guest, side)) {
        it.earlier.is_in(plan) and it.later.is_in(plan)
      }
    }
  }

  prove every guest: GuestId {
    every side: Side {
      day = stops(plan, guest, side)
      every it in all_conflicts(plan.atlas, day) { day.has(it.earlier) and day.has(it.later) }
    }
  }
}

spec fn Stop.is_in(self, plan: Plan) -> Bool {
  any it in plan.events { it.id == @event }
}
