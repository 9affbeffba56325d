// The claims say which events are on an itinerary. These test what's printed around them.
import ../share/event { Details }
import ./fixtures { bo, cruise, escorted, inn, nora, pier, plan_with, sam, saturday, spa }

// Nora expects drinks at the inn, and Sam expects to go fishing at the pier.
fn cruise_for_two() -> Details {
  var details = cruise()
  story = saturday("Fishing", pier, "17:45", "19:00", bring: ["Coat", "Rod"])
  details.covers.push(Cover { id: 2, readers: [sam], story })
  details
}

fn entries_for(plan: Plan, guest: GuestId) -> List<Entry> {
  of_guest(plan, plan.guest(guest) else never).entries
}

test "each reader gets just their own story, and a guest who's in on it is told both" {
  plan = plan_with([cruise_for_two()])
  expect entries_for(plan, nora).map(it => (it.title, it.secrets.size)) == [("Drinks", 0)]
  expect entries_for(plan, sam).map(it => (it.title, it.secrets.size)) == [("Fishing", 0)]

  secrets = copy entries_for(plan, bo)[0].secrets
  expect secrets.map(it => "{it.kept_from.join(", ")}: {it.title} at {it.place}")
    == ["Nora: Drinks at Inn", "Sam: Fishing at Pier"]
  expect secrets.map(it => it.when) == cruise_for_two().covers.map(it => it.story.when)
}

test "a reader's next journey starts from their cover, and from the real place after the reveal" {
  nightcap = Details { real: saturday("Nightcap", spa, "22:00", "23:00"), guests: [nora] }
  var plan = plan_with([nightcap, cruise()])
  plan.atlas.set_travel(pier, spa, 40)
  expect entries_for(plan, nora)[1].journey == Journey { from: "Inn", minutes: 15 }
  plan.events[1].stage = :revealed
  expect entries_for(plan, nora)[1].journey == Journey { from: "Pier", minutes: 40 }
}

test "a guest who's in on it is warned about every reader of a shared story" {
  var details = cruise()
  details.covers[0].readers = [sam, nora]
  expect entries_for(plan_with([details]), bo)[0].secrets.map(it => it.kept_from.join(", "))
    == ["Nora, Sam"]
}

test "after the reveal, an escort is only told when to leave if there's a timed journey to make" {
  var plan = plan_with([escorted(cruise(), bo)])
  plan.events[0].stage = :revealed
  plan.events[0].details.covers[0].story.place = each(spa, pier)
  expect entries_for(plan, bo).map(it => it.was_to_bring)
    == [OldStep { readers: ["Nora"], journey: none }]
}
