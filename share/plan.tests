import ../src/fixtures { cruise, nora, plan_with, sam }

test "in a plan that was saved earlier, a published event is kept from its readers" {
  var plan = Plan { ..plan_with([cruise(), cruise(), cruise()]), last_id: 12 }
  plan.events[0].details.covers[0].readers.push(sam)
  plan.events[1].stage = :draft
  plan.events[2].stage = :revealed
  plan.guests[1].contact.email = ""
  Plan { heading, atlas, guests, events, last_id, .. } = plan
  remembered = Kept {
    guests: Map.of_pairs([(nora, [10]), (sam, [10])]),
    addresses: Map.of_pairs([("nora@example.com", [10])]),
  }

  expect PlanV1 { heading, atlas, guests, events, last_id }.upgraded()
    == Plan { ..plan, kept: remembered }
}
