// A surprise is only given to someone that it's kept from once the planner has agreed to that.
import calls { Edit, Seen }
import tasks
import server/scenarios { TestClient }
import ../share/event { Details, EventId }
import ../share/guest { Contact, GuestId }
import ../share/kept { Telling }
import ./account { joined }
import ./events
import ./fixtures { anns_weekend, bo, cruise, move_to, nora, publish, sam, saved_event, small_plan }
import ./guests
import ./itineraries
import ./main { play }
import ./weekends

with scenarios

fn save_event(
  planner: TestClient,
  id: Str,
  event_id: EventId,
  details: Details,
  agreed: List<Telling> = [],
) {
  change = Edit.of(saved_event(planner, id, event_id).details, details)
  _ = planner.send(Server.events.update(id, event_id, change, agreed))
}

fn save_address(planner: TestClient, id: Str, guest_id: GuestId, email: Str) {
  was = planner.send(Server.weekends.get(id)).guest(guest_id)?.contact else never
  _ = planner.send(Server.guests.update(id, guest_id, Edit.of(was, Contact { ..was, email })))
}

fn uncovered(told: List<GuestId>) -> Details { Details { real: cruise().real, guests: told } }

fn titles(reader: TestClient, id: Str) -> List<Text> {
  reader.send(Server.itineraries.mine(id)).entries.map(it => it.title)
}

test "removing a cover doesn't let a later edit show its reader the surprise" {
  play(() => {
    (ann, id) = anns_weekend()
    event_id = publish(ann, id, cruise())
    save_event(ann, id, event_id, uncovered([bo]))
    expect save_event(ann, id, event_id, uncovered([bo, nora])) fails e and e.code == "would_tell"
    expect titles(joined("nora"), id).is_empty()
  })
}

test "a reader's address can't just be given to a guest who's in on it" {
  play(() => {
    (ann, id) = anns_weekend()
    _ = publish(ann, id, cruise())
    save_address(ann, id, nora, "")
    expect save_address(ann, id, bo, "NORA@example.com") fails e and e.code == "would_tell"
    expect titles(joined("nora"), id) fails e and e.kind is :not_found
  })
}

test "a reader who's removed and added again can't just be added to the surprise" {
  play(() => {
    (ann, id) = anns_weekend()
    event_id = publish(ann, id, cruise())
    ann.send(Server.guests.remove(id, Seen.of(small_plan().guests[0])))
    again = ann.send(Server.guests.add(id, Contact { name: "Nora B", email: "nora@example.com" }))
    expect save_event(ann, id, event_id, uncovered([bo, again])) fails e and e.code == "would_tell"
    expect titles(joined("nora"), id).is_empty()
  })
}

test "a weekend remembers 500 addresses, however many events are kept from each" {
  set_time_limit(2m)
  play(() => {
    (ann, id) = anns_weekend()
    both = [publish(ann, id, cruise()), publish(ann, id, cruise())]
    for n in 2..=500 { save_address(ann, id, nora, "nora{n}@example.com") }
    expect save_address(ann, id, nora, "nora501@example.com") fails e
      and e.message.contains("up to 500 ")
    var for_two = cruise()
    for_two.covers[0].readers.push(sam)
    expect save_event(ann, id, both[0], for_two) fails e and e.message.contains("up to 500 ")
    draft = ann.send(Server.events.add(id, for_two))
    expect move_to(ann, id, draft, :published) fails e and e.message.contains("up to 500 ")

    // None of these needs another.
    save_address(ann, id, nora, "NORA2@example.com")
    save_address(ann, id, bo, "bo2@example.com")
    move_to(ann, id, both[0], :revealed)

    for it in both {
      ann.send(Server.events.delete(id, Seen.of(saved_event(ann, id, it))))
    }

    move_to(ann, id, draft, :published)
  })
}

test "agreement counts for just its own guest, event and address" {
  play(() => {
    (ann, id) = anns_weekend()
    (event_id, other) = (publish(ann, id, cruise()), publish(ann, id, cruise()))
    hers = Telling { event: event_id, guest: nora, address: "nora@example.com" }
    wrong = [Telling { ..hers, event: other }, Telling { ..hers, guest: sam }]
    expect save_event(ann, id, event_id, uncovered([nora]), wrong) fails e
      and e.code == "would_tell"
    save_address(ann, id, nora, "new@example.com")
    expect save_event(ann, id, event_id, uncovered([nora]), [hers]) fails e
      and e.code == "would_tell"
    save_event(ann, id, event_id, uncovered([nora]), [
      Telling { ..hers, address: "new@example.com" },
    ])

    // She knows, but whoever reads her old address doesn't.
    expect save_address(ann, id, nora, "nora@example.com") fails e and e.code == "would_tell"
  })
}

test "of two changes at once that would spoil a surprise between them, just one is saved" {
  play(() => {
    (ann, id) = anns_weekend()
    event_id = publish(ann, id, cruise())
    save_address(ann, id, nora, "")
    (his, with_sam) = (small_plan().guests[1].contact, Details { ..cruise(), guests: [bo, sam] })
    simulate(only: [], () => {
      replies = tasks.map_index(2, i => if i == 0 {
        ann.post_call(Server.events.update(id, event_id, Edit.of(cruise(), with_sam)))
      } else {
        hers = Contact { ..his, email: "nora@example.com" }
        ann.post_call(Server.guests.update(id, sam, Edit.of(his, hers)))
      })

      expect replies.map(reply => reply.status()).sorted() == [200, 400]
    })
  })
}
