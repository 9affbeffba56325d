// Whichever mutation would break a rule, the planner is told why in her own terms.
import calls { Edit, Seen }
import tasks
import server/scenarios
import ../share/cover { Cover }
import ../share/guest { Contact }
import ./events
import ./fixtures {
  anns_weekend, bo, clock, cruise, escorted, inn, pier, publish, retimed, saved_event, small_plan,
}
import ./guests
import ./main { play }
import ./places
import ./weekends

with scenarios

test "a cover that's late is refused, even in a draft" {
  play(() => {
    (ann, id) = anns_weekend()
    var late = cruise()
    late.covers[0].story.when.starts = clock("17:45")
    expect ann.send(Server.events.add(id, late)) fails e
      and e.message
        == "The cover story “Drinks” wouldn't work for Nora. They'd reach Pier 15 min late. It has to start by 5:30 pm."
    expect ann.send(Server.weekends.get(id)).events.is_empty()
  })
}

test "no later change can break a cover" {
  play(() => {
    (ann, id) = anns_weekend()
    event_id = publish(ann, id, cruise())
    var earlier = cruise(), wetter = cruise()
    earlier.real.when.starts = clock("17:15")
    wetter.real.bring = ["Coat", "Towel"]
    expect ann.send(Server.events.update(id, event_id, Edit.of(cruise(), earlier))) fails e
      and e.message.contains("15 min late")
    expect ann.send(Server.events.update(id, event_id, Edit.of(cruise(), wetter))) fails e
      and e.message.contains("bring: Towel.")
    expect ann.send(Server.places.set_travel(id, pier, inn, retimed(30, 61))) fails e
      and e.message.contains("1 min late")
    expect ann.send(Server.places.set_travel(id, inn, pier, retimed(30, none))) fails e
      and e.message.contains("needs a travel time")
    expect ann.send(Server.places.remove(id, Seen.of(small_plan().atlas.places[0]))) fails e
      and e.message.contains("uses Inn")
  })
}

test "of two changes at once that would break a cover between them, just one is saved" {
  play(() => {
    (ann, id) = anns_weekend()
    event_id = publish(ann, id, cruise())
    var earlier = cruise()
    earlier.real.when.starts = clock("17:30")
    simulate(only: [], () => {
      replies = tasks.map_index(2, i => if i == 0 {
        ann.post_call(Server.events.update(id, event_id, Edit.of(cruise(), earlier)))
      } else {
        ann.post_call(Server.places.set_travel(id, inn, pier, retimed(30, 60)))
      })

      expect replies.map(reply => reply.status()).sorted() == [200, 400]
    })
  })
}

test "a cover needs a reader, and goes with its last one" {
  play(() => {
    (ann, id) = anns_weekend()
    var unread = cruise()
    unread.covers[0].readers = []
    expect ann.send(Server.events.add(id, unread)) fails e
      and e.message.contains("Choose who is told")

    event_id = publish(ann, id, cruise())
    ann.send(Server.guests.remove(id, Seen.of(small_plan().guests[0])))
    expect saved_event(ann, id, event_id).details.covers.is_empty()
  })
}

test "an event can have six covers, and no more" {
  play(() => {
    (ann, id) = anns_weekend()
    var details = escorted(cruise(), bo)
    story = copy details.covers[0].story
    for n in 2..=7 {
      reader = ann.send(Server.guests.add(id, Contact { name: "Cousin {n}" }))
      details.covers.push(Cover { id: n, readers: [reader], story })
    }

    expect ann.send(Server.events.add(id, details)) fails e
      and e.message == "An event can have up to 6 cover stories."
    details.covers.truncate(6)
    expect saved_event(ann, id, ann.send(Server.events.add(id, details))).details == details
  })
}
