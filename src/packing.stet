// A guest's packing list. It's made from their itinerary alone, so it can't give anything away.
import calls
import unicode
import server/backend { User }
import ./access
import ./state { State }

pub data Thing { key name: Text, needed_for: List<Text> = [], is_packed: Bool }

// Lists each thing once, in the order that it's first needed.
export query list(user: User, db: State, id: Text) -> List<Thing> { things(db, user, id).values() }

// The thing comes first, so that the page can find its unfinished call.
export mutation set_packed(user: User, edit db: State, thing: Text, id: Text, is_packed: Bool) {
  var listed = things(db, user, id)
  edit found =
    listed.get(unicode.name_key(thing)) else fail calls.invalid("That's no longer on your list.")
  found.is_packed = is_packed
  db.packed.put((id, user.id), listed.filter((_, it) => it.is_packed).keys())
}

fn things(db: State, user: User, id: Str) -> Map<Text, Thing> {
  packed = access.packed_by(db, user, id)
  var by_key = Map<Text, Thing>()
  for entry in access.own_itinerary(db, user, id).entries {
    for name in entry.bring {
      key = unicode.name_key(name)
      by_key.get_or_insert(key, Thing { name, is_packed: packed.has(key) }).needed_for
        .push(entry.title)
    }
  }

  by_key
}
