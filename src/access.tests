import calls { Edit, Seen }
import server/access_test { Customer }
import server/scenarios { TestClient, anonymous }
import server/two_worlds
import ../share/atlas { Venue }
import ../share/cover { Cover }
import ../share/event { Details }
import ../share/guest { Contact }
import ./account { joined, signed_in }
import ./events
import ./fixtures {
  bo, cruise, escorted, move_to, sam, enter_small_plan, inn, nora, publish, saturday, saved_event,
  small_plan,
}
import ./main { play }
import ./packing
import ./people { invited }
import ./places
import ./guests

// This fails if a user can see or change what's another's, or use what's only for staff. It finds
// each export by itself.
test "each route keeps users apart" with scenarios {
  set_time_limit(5m)
  access_test.run(play, set_up_users, [
    :shared("/_calls/account/join"),
    :shared("/_calls/reset/*"),
  ])
}

// The test above lets a `:shared` route send anything. This one plays a scene twice, changing only
// a secret, and fails if any route then sends an outsider something different.
test "only staff can tell what a member's email address is" with scenarios {
  set_time_limit(5m)
  two_worlds.run(play, worlds => {
    (admin, (member, _)) = (signed_in("admin"), invited("cy"))
    _ = worlds.secretly_either(
      owner: admin,
      outsiders: [member, anonymous()],
      () => admin.post_call(Server.people.invite("Ann", "ann@example.com", :member)),
      () => admin.post_call(Server.people.invite("Ann", "amy@example.com", :member)),
    )

    use_every_route(member, "cy")

    // Nor can a planner find out who has an account by putting them on her guest list.
    id = enter_small_plan(member)
    _ = member.send(Server.guests.add(id, Contact { name: "Ann", email: "ann@example.com" }))
  })
}

// List what a lower role may use after `except`, so that a route that's added later is refused too.
const only_for_admins = """
  /_calls/people/* except /_calls/people/list /_calls/people/invite /_calls/people/withdraw
  /_calls/people/set_disabled
  """

// This is called for each of two users, on one server. If the test can't make an export work, it
// prints a line to add here, and a release waits for that.
fn set_up_users(name: Str) -> Customer {
  (user, signed_out, admin) = (joined(name), joined("old-{name}"), signed_in("admin"))
  expect signed_out.post("/_calls/sign_out", "").status() == 204
  ((clerk, _), (leaver, leaver_id)) =
    (invited("clerk-{name}", :staff), invited("left-{name}", :staff))
  use_every_route(user, name)
  Customer {
    people: [user],
    staff: [copy admin, copy clerk],  // They may see every user's data.
    staff_only: ["/_calls/people/*"],
    refused: [(signed_out, "/_calls/account/my_name"), (clerk, only_for_admins)],
    leavers: [(leaver, admin.new_call(Server.people.set_disabled(leaver_id, true)))],
  }
}

// The test copies these requests, and has the other user try each of them.
fn use_every_route(user: TestClient, name: Str) {
  (id, plan) = (enter_small_plan(user), small_plan())
  _ = user.send(Server.places.update(id, inn, Edit.of(plan.atlas.places[0].venue, Venue {
    name: "Chez {name}",
  })))

  themselves = Contact { name: "Aunt {name}", email: "{name}@example.com" }
  _ = user.send(Server.guests.update(id, nora, Edit.of(plan.guests[0].contact, themselves)))
  usher = user.send(Server.guests.add(id, Contact { name: "Usher" }))
  var surprise = escorted(Details { ..cruise(), guests: [usher] }, usher, :at_start)
  surprise.covers[0].readers.push(sam)
  surprise.covers.push(Cover { ..cruise().covers[0], id: 2, readers: [bo] })
  event_id = publish(user, id, surprise)
  move_to(user, id, event_id, :revealed)
  user.send(Server.events.delete(id, Seen.of(saved_event(user, id, event_id))))
  user.send(Server.places.remove(id, Seen.of(plan.atlas.places[2])))
  user.send(Server.guests.remove(id, Seen.of(plan.guests[1])))

  lunch = Details {
    real: saturday("Lunch with {name}", inn, "12:00", "13:00", bring: ["Hat"]),
    guests: [nora, bo],
  }

  kept = publish(user, id, lunch)
  _ = user.send(Server.events.update(id, kept, Edit.of(lunch, Details {
    ..lunch,
    guests: [bo, nora],
  })))

  user.send(Server.packing.set_packed("Hat", id, true))
}
