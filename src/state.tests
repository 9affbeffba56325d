// These tests break each rule in `State.rules` on purpose. The mutations never do, so nothing else
// would notice if a rule were weakened or removed.
import ../share/cover { Cover }
import ../share/event { Details, Updated }
import ../share/kept { Kept }
import ./fixtures { bo, cruise, escorted, inn, nora, pier, plan_with, sam }

fn anns_plan() -> Plan { plan_with([cruise()]) }

fn delete_weekend(edit current: State) {
  current.plans.remove("1")
  current.packed.remove(("1", "bo"))
}

fn may_save(changed: Plan) -> Bool {
  is_allowed("ann", current => current.plans.put("1", Private("ann", changed)))
}

// Returns whether the rules let `user_id` make this edit, starting from a State in which Ann has
// one plan.
fn is_allowed(user_id: Str, role: Int = 0, make_edit: fn(edit State)) -> Bool {
  var before = State {}
  before.plans.insert("1", Private("ann", anns_plan()))
  before.emails.insert("ann", "ann@example.com")
  before.packed.insert(("1", "bo"), ["coat"])
  var after = copy before, tx = saved_state.fake_tx(user_id, Moment.epoch(), role)
  make_edit(edit after)
  saved_state.run_rules(before, after, edit tx)
  tx.broken_rule is none  // It's an Error, whose text() is the rule's message, or else its name.
}

test "only staff can set someone else's name" {
  expect is_allowed("ann", current => current.names.put("ann", "Ann"))
  expect not is_allowed("bo", current => current.names.put("ann", "Ann"))
  expect is_allowed("bo", Role.staff.rank(), current => current.names.put("ann", "Ann"))
}

test "only its planner can change a plan" {
  expect is_allowed("ann", delete_weekend)
  expect is_allowed("bo", current => current.plans.put("2", Private("bo", anns_plan())))
  expect not is_allowed("bo", delete_weekend)
  expect not is_allowed("bo", Role.admin.rank(), delete_weekend)
  expect not is_allowed("bo", current => current.plans.put("1", Private("bo", anns_plan())))
  expect not is_allowed("bo", current => current.plans.put("2", Private("ann", anns_plan())))
}

test "an account's email address never changes" {
  expect is_allowed("bo", current => current.emails.put("bo", "bo@example.com"))
  expect not is_allowed("ann", current => current.emails.put("ann", "bo@example.com"))
}

test "every cover story works" {
  var slower = anns_plan()
  slower.atlas.set_travel(inn, pier, 60)
  expect may_save(slower)
  slower.atlas.set_travel(inn, pier, 61)
  expect not may_save(slower)
}

test "an escort is in on the surprise, and has one cover" {
  var details = escorted(cruise(), bo)
  expect may_save(plan_with([details]))
  expect not may_save(plan_with([escorted(cruise(), each(nora, sam, 99))]))
  details.covers.push(Cover { ..details.covers[0], id: 2, readers: [sam] })
  expect not may_save(plan_with([details]))
}

test "an event is kept from its readers, and not from its guests" {
  var edited = anns_plan()
  edited.events[0].details.covers = []
  expect may_save(edited)
  edited.events[0].details.guests = [nora]
  expect not may_save(edited)
  expect not may_save(Plan { ..anns_plan(), kept: Kept {} })
}

test "a reveal opens one surprise, and does nothing else" {
  var revealed = anns_plan(), both = plan_with([cruise(), cruise()])
  revealed.events[0].stage = :revealed
  for edit event in both.events { event.stage = :revealed }
  revealed.kept = Kept {}
  both.kept = Kept {}
  expect may_save(revealed) and not may_save(both)
  revealed.events[0].details.real.title = "Voyage"
  expect not may_save(revealed)
}

test "an event's time is when a change to it was saved" {
  is_for_nora = each(true, false)
  var timed = anns_plan(), late = anns_plan()
  timed.events[0].updated = time_for(is_for_nora, Moment.epoch())
  late.events[0].updated = time_for(is_for_nora, Moment.epoch() + 1ms)
  expect not may_save(timed)
  expect not is_allowed("ann", current => current.plans.put("2", Private("ann", timed)))

  timed.events[0].details.real.title = "Voyage"
  late.events[0].details.real.title = "Voyage"
  expect may_save(timed) and not may_save(late)
}

fn time_for(is_for_nora: Bool, at: Moment) -> Updated {
  if is_for_nora { Updated { stories: Map.of_pairs([(nora, at)]) } } else { Updated { real: at } }
}

test "a plan's events, places and guests agree" {
  expect not may_save(plan_with([Details { ..cruise(), guests: [bo, each(bo, 99)] }]))
  var twins = anns_plan(), lost = anns_plan()
  twins.guests[1].contact.email = "nora@example.com"
  lost.atlas.places.clear()
  expect not may_save(twins) and not may_save(lost)
}

test "no two guests, events or places have the same id" {
  var guests = anns_plan(), events = anns_plan(), places = anns_plan()
  guests.guests[1].id = bo
  events.events.push(anns_plan().events[0])
  events.kept = kept.after_save(events)
  places.atlas.places[1].id = pier
  expect not may_save(guests) and not may_save(events) and not may_save(places)
}

test "only a guest can change their ticks, until the weekend is deleted" {
  expect is_allowed("bo", current => current.packed.put(("1", "bo"), []))
  expect not is_allowed("ann", current => current.packed.remove(("1", "bo")))
  expect is_allowed("ann", delete_weekend)
}

test "a deleted weekend leaves no ticks behind" {
  expect not is_allowed("ann", current => current.plans.remove("1"))
}
