// Makes a drawn series of saves, on the server and in a plain model of whom each event is kept
// from. The model is written from the rules in NOTES.md, and calls none of the app's code for them.
import calls { Edit, Seen }
import sim
import server/scenarios { TestClient }
import ../share/event { Details, EventId, Stage }
import ../share/guest { Contact, Guest, GuestId }
import ../share/kept { Telling }
import ./events
import ./fixtures { anns_weekend, cruise, publish, saved_event, small_plan }
import ./guests
import ./itineraries
import ./main { play }
import ./weekends

type Person = nora | sam | bo
type Outing = first | second
type Seat = away | in_on_it | reader

table Mailbox | typed: Str           | account: Str {
  blank       | ""                   | ""
  space       | "\u{a0}"             | ""
  noras       | "Nora@example.com"   | "nora"
  noras_again | " NORA@example.com " | "nora"
  sams        | "Sam@example.com"    | "sam"
  bos         | "Bo@example.com"     | "bo"
  spare       | "spare@example.com"  | "spare"
}

type Step =
  | seat(Outing, Person, Seat)
  | move(Outing, Stage)
  | readdress(Person, Mailbox)
  | remove_and_add(Person)

// A surprise takes several steps to spoil, so each run makes one long series.
fn draw_step() -> Step {
  (outing, person) = (sim.one_of(Outing.all), sim.one_of(Person.all))
  match Sim.below(10) {
    0..=3 => :seat(outing, person, sim.one_of(Seat.all))
    4..=5 => :move(outing, sim.one_of(Stage.all))
    6..=8 => :readdress(person, sim.one_of(Mailbox.all))
    else => :remove_and_add(person)
  }
}

// Each list of people's things is in the order of Person's cases.
data Party { id: EventId, stage: Stage, seats: List<Seat> }
type Whom = guest(GuestId) | account(Text)

data Model {
  ids: List<GuestId>,
  mailboxes: List<Mailbox>,
  parties: List<Party>,
  kept: Set<(EventId, Whom)> = Set(),
}

// A person counts both as a guest and as their address.
fn Model.names(self, person: Person) -> List<Whom> {
  (id, account) = (@ids[Int(person)], @mailboxes[Int(person)].account)
  if account.is_empty() { [:guest(id)] } else { [:guest(id), :account(account)] }
}

fn Model.guest(self, person: Person) -> Guest {
  name = small_plan().guests[Int(person)].contact.name
  Guest { id: @ids[Int(person)], contact: Contact { name, email: @mailboxes[Int(person)].typed } }
}

table title_for(stage: Stage, seat: Seat) -> Text? {
  :draft     | _       => none
  _          | :away   => none
  :published | :reader => "Drinks"
  _          | _       => "Cruise"
}

// Catches up with a save, and returns whom it gave an unrevealed event that was kept from them.
fn Model.catch_up(edit self) -> List<Telling> {
  var to_tell = List<Telling>()
  for party in copy @parties {
    for person in Person.all {
      title = title_for(party.stage, party.seats[Int(person)])
      pairs = @names(person).map(whom => (party.id, whom))
      if title == "Cruise" and party.stage is :published and pairs.any(it => @kept.has(it)) {
        account = @mailboxes[Int(person)].account
        address: Text? = if account.is_empty() { none } else { "{account}@example.com" }
        to_tell.push(Telling { event: party.id, guest: @ids[Int(person)], address })
      }

      is_kept = title == "Drinks" or @kept.has((party.id, :guest(@ids[Int(person)])))
      for pair in pairs {
        if is_kept { @kept.add(pair) }
        if title == "Cruise" { @kept.swap_remove(pair) }
      }
    }
  }

  to_tell
}

// Returns none for a step that's refused by one of the app's other rules.
fn Model.after(self, step: Step) -> Model? {
  var next = copy self
  match step {
    :seat(outing, person, seat) => {
      if seat is :reader and @parties[Int(outing)].stage is :revealed { return none }
      next.parties[Int(outing)].seats[Int(person)] = seat
    }
    :move(outing, stage) => {
      was = @parties[Int(outing)]
      if stage is :revealed and (was.stage is :draft or not was.seats.has(:reader)) { return none }
      next.parties[Int(outing)].stage = stage
    }
    :readdress(person, mailbox) => {
      next.mailboxes[Int(person)] = mailbox
      holders = next.mailboxes.count(it => it.account == mailbox.account)
      if holders > 1 and not mailbox.account.is_empty() { return none }
    }
    :remove_and_add(person) => {
      next.ids[Int(person)] = max(@ids.max() else never, @parties[1].id) + 1
      for edit party in next.parties { party.seats[Int(person)] = :away }
    }
  }

  next
}

fn Model.details(self, outing: Outing) -> Details {
  var details = Details { ..cruise(), guests: [] }
  details.covers[0].readers.clear()
  for i, seat in @parties[Int(outing)].seats {
    if seat is :in_on_it { details.guests.push(@ids[i]) }
    if seat is :reader { details.covers[0].readers.push(@ids[i]) }
  }

  details.covers.retain(it => not it.readers.is_empty())
  details
}

fn send(ann: TestClient, id: Str, step: Step, was: Model, now: Model, agreed: List<Telling>) {
  match step {
    :seat(outing, _, _) => {
      change = Edit.of(was.details(outing), now.details(outing))
      _ = ann.send(Server.events.update(id, now.parties[Int(outing)].id, change, agreed))
    }
    :move(outing, stage) => {
      seen = Seen.of(saved_event(ann, id, now.parties[Int(outing)].id))
      ann.send(Server.events.set_stage(id, seen, stage, agreed))
    }
    :readdress(person, _) => {
      change = Edit.of(was.guest(person).contact, now.guest(person).contact)
      _ = ann.send(Server.guests.update(id, now.guest(person).id, change, agreed))
    }
    :remove_and_add(person) => {
      ann.send(Server.guests.remove(id, Seen.of(was.guest(person))))
      expect ann.send(Server.guests.add(id, now.guest(person).contact)) == now.guest(person).id
    }
  }
}

test "in any series of saves, just those that would spoil a surprise need agreement" (_run: u8)
    with scenarios {
  set_time_limit(2m)
  play(() => {
    (ann, id) = anns_weekend()
    seats: List<Seat> = [:reader, :away, :in_on_it]
    var model = Model {
      ids: small_plan().guests.map(it => it.id),
      mailboxes: [:noras, :sams, :bos],
      parties: [
        Party { id: publish(ann, id, cruise()), stage: :published, seats },
        Party { id: ann.send(Server.events.add(id, cruise())), stage: :draft, seats },
      ],
    }

    _ = model.catch_up()
    for _ in 0..300 {
      step = draw_step()
      var next = model.after(step) else continue
      to_tell = next.catch_up()
      for unasked in to_tell {
        (before, rest) = (ann.send(Server.weekends.get(id)), to_tell.filter(it => it != unasked))
        expect send(ann, id, step, model, next, rest) fails e and e.message.contains("would spoil")
        expect ann.send(Server.weekends.get(id)) == before
      }

      if not to_tell.is_empty() and sim.one_of([true, false]) { continue }  // She cancels.
      send(ann, id, step, model, next, to_tell)
      model = next
    }

    for i, guest_id in model.ids {
      shown = ann.send(Server.itineraries.preview(id, guest_id)).entries.map(it => it.title)
      expect shown.sorted()
        == model.parties.filter_map(it => title_for(it.stage, it.seats[i])).sorted()
    }
  })
}
