// Who may see and do what. Queries and mutations get their rows from these functions, and don't
// test the user themselves.
import calls
import server/backend { User }
import server/private_rows
import ../share/guest { Guest }
import ../share/plan { Plan }
import ./itinerary { Itinerary }
import ./state { State }

// A stranger is told the same whether or not the weekend exists.
pub const no_such_weekend =
  "We can't find that weekend. Are you signed in with the address that your planner has?"

// Returns the whole plan, with its secrets, to its planner alone.
pub fn own_plan(db: State, user: User, id: Str) -> Plan {
  claim succeeds == (db.plans.row(id) is some(row) and row.owner == user.id)
  claim if succeeds { identical(db.saved_plan(id), some(result)) }
  claim if fails refusal { identical(refusal, calls.not_found(no_such_weekend)) }

  stored = db.plans.get(id) else fail calls.not_found(no_such_weekend)
  stored.read(private_rows.read_as(user.id)) else fail calls.not_found(no_such_weekend)
}

// The ids of the weekends that the user is planning.
pub fn planned_by(db: State, user: User) -> List<Text> {
  claim every id: Text { result.has(id) == (db.plans.row(id)?.owner == user.id) }
  claim every i in 1..result.size { result[i - 1] < result[i] }

  db.plans.all_with_key(it => it.planner, user.id).keys()
}

// Who the user is on a weekend's guest list, going by the address that they've confirmed.
pub spec fn as_guest(db: State, user: User, id: Str) -> Guest? {
  (address, plan) = (try db.emails.row(user.id), try db.saved_plan(id))
  plan.guest_with(address)
}

pub spec fn is_invited(db: State, user: User, id: Str) -> Bool {
  as_guest(db, user, id) is not none
}

pub spec fn is_own_itinerary(db: State, user: User, id: Str, sent: Itinerary) -> Bool {
  db.saved_plan(id) is some(plan)
    and as_guest(db, user, id) is some(reader)
    and identical(sent, itinerary.of_guest(plan, reader))
}

// This is a guest's only way into a plan, and all that comes out is their itinerary.
pub fn own_itinerary(db: State, user: User, id: Str) -> Itinerary {
  claim succeeds == is_invited(db, user, id)
  claim if succeeds { is_own_itinerary(db, user, id, result) }
  claim if fails refusal { identical(refusal, calls.not_found(no_such_weekend)) }

  address = db.emails.get(user.id) else fail calls.not_found(no_such_weekend)
  stored = db.plans.get(id) else fail calls.not_found(no_such_weekend)
  whole = stored.read(private_rows.read_as(stored.owner)) else never
  itinerary.for_address(whole, address) else fail calls.not_found(no_such_weekend)
}

// The ids of the weekends whose guest lists have the user's address.
pub fn invitations_for(db: State, user: User) -> List<Text> {
  claim every id: Text {
    result.has(id)
      == (db.emails.row(user.id) is some(own)
        and db.saved_plan(id) is some(plan)
        and state.lists_address(plan, own))
  }

  claim every i in 1..result.size { result[i - 1] < result[i] }

  address = db.emails.get(user.id) else return []
  db.plans.all_with_key(it => it.guest_email, address).keys()
}

pub fn packed_by(db: State, user: User, id: Str) -> List<Text> {
  db.packed.get((id, user.id)) else []
}
