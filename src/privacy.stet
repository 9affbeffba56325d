// Proofs about what a signed-in guest is sent. They call the exports themselves, before and after
// an edit, and compare refusals as well as results. Nothing calls them.
import server/backend { User }
import ./access
import ./itineraries
import ./itinerary
import ./packing
import ./state { State }
import ./weekends

type Reply<T, E> = sent(T) | refused(E)

fn reply<T, E>(call: fn() -> T fails E) -> Reply<T, E> {
  :sent(call() catch refusal { return :refused(refusal) })
}

// One plan was edited, but not its heading, its guest list or the itinerary that it has for
// `guest`.
spec fn is_unnoticed(before: State, after: State, id: Str, guest: User) -> Bool {
  after.plans.differs_only_at(before.plans, id)
    and identical(after.emails, before.emails)
    and identical(after.packed, before.packed)
    and after.plans.row(id)?.owner == before.plans.row(id)?.owner
    and before.saved_plan(id) is some(was)
    and after.saved_plan(id) is some(now)
    and identical(now.heading, was.heading)
    and identical(now.guests, was.guests)
    and if access.as_guest(before, guest, id) is some(reader) {
      if itinerary.of_guest(was, reader) returns x and itinerary.of_guest(now, reader) returns y {
        identical(x, y)
      }
    }
}

pub fn same_itinerary(
  before: State,
  after: State,
  id: Str,
  guest: User,
  asked: Text,
) -> ProofOnly<Bool> fails nothing {
  proved require is_unnoticed(before, after, id, guest)
  claim result

  first = reply(() => itineraries.mine(guest, before, asked))
  second = reply(() => itineraries.mine(guest, after, asked))
  proof_only(identical(first, second))
}

pub fn same_packing(
  before: State,
  after: State,
  id: Str,
  guest: User,
  asked: Text,
) -> ProofOnly<Bool> fails nothing {
  proved require is_unnoticed(before, after, id, guest)
  claim result

  first = reply(() => packing.list(guest, before, asked))
  second = reply(() => packing.list(guest, after, asked))
  proof_only(identical(first, second))
}

pub fn same_tick(
  edit before: State,
  edit after: State,
  id: Str,
  guest: User,
  asked: Text,
  thing: Text,
  is_packed: Bool,
) -> ProofOnly<Bool> fails nothing {
  proved require is_unnoticed(before, after, id, guest)
  claim result

  first = reply(() => packing.set_packed(guest, edit before, thing, asked, is_packed))
  second = reply(() => packing.set_packed(guest, edit after, thing, asked, is_packed))
  proof_only(
    identical(first, second)
      and identical(before.packed.row((asked, guest.id)), after.packed.row((asked, guest.id)))
  )
}

pub fn same_invitations(before: State, after: State, id: Str, guest: User) -> ProofOnly<Bool>
    fails nothing {
  proved require is_unnoticed(before, after, id, guest)
  claim result

  (a, b) = (access.invitations_for(before, guest), access.invitations_for(after, guest))
  proof same_members_sorted(a, b, (x, y) => x < y)
  prove identical(a, b)
  one = reply(() => itineraries.invited_to(before, guest, a))
  other = reply(() => itineraries.invited_to(after, guest, b))
  prove identical(one, other)
  first = reply(() => itineraries.invitations(guest, before))
  second = reply(() => itineraries.invitations(guest, after))
  proof_only(identical(first, second))
}

pub fn same_planned(before: State, after: State, id: Str, guest: User) -> ProofOnly<Bool>
    fails nothing {
  proved require is_unnoticed(before, after, id, guest)
  claim result

  (a, b) = (access.planned_by(before, guest), access.planned_by(after, guest))
  proof same_members_sorted(a, b, (x, y) => x < y)
  first = reply(() => weekends.planned(guest, before))
  second = reply(() => weekends.planned(guest, after))
  proof_only(identical(first, second))
}
