// A guest's packing list. It's made from their itinerary alone, so it can't give anything away.
import calls
import unicode
import server/backend { User }
import ./access
import ./itinerary { Entry }
import ./state { State }

// A tick is kept while its thing is off the list, since that may come back. This is twice as many
// things as the longest list has.
const max_ticks = 4000

pub data Thing { key name: Text, needed_for: List<Text> = [], is_packed: Bool }

// Lists each thing once, in the order that it's first needed.
export query list(user: User, db: State, id: Text) -> List<Thing> {
  claim succeeds == access.is_invited(db, user, id)

  // It has all that their own itinerary says to bring and nothing else, with their own ticks.
  claim if succeeds and access.own_itinerary(db, user, id) returns mine {
    every entry in mine.entries {
      every name in entry.bring {
        any it in result { unicode.name_key(it.name) == unicode.name_key(name) }
      }
    }
  }

  claim if succeeds and access.own_itinerary(db, user, id) returns mine {
    every it in result {
      (any entry in mine.entries { entry.bring.has(it.name) })
        and it.is_packed
          == (db.packed.row((id, user.id)) is some(ticks) and ticks.has(unicode.name_key(it.name)))
    }
  }

  things(db, user, id).values()
}

// The thing comes first, so that the page can find its unfinished call.
export mutation set_packed(user: User, edit db: State, thing: Text, id: Text, is_packed: Bool) {
  claim if succeeds { access.is_invited(old db, user, id) }

  // It sets that one tick. The others stay, unless thousands have built up.
  claim if succeeds {
    (was, now) = (access.packed_by(old db, user, id), access.packed_by(db, user, id))
    now.has(unicode.name_key(thing)) == is_packed and every other: Text {
      other == unicode.name_key(thing) or was.size >= 4000 or now.has(other) == was.has(other)
    }
  }

  (listed, key) = (things(db, user, id), unicode.name_key(thing))
  if not listed.has(key) { fail calls.invalid("That's no longer on your list.") }
  var ticks = worth_keeping(access.packed_by(db, user, id), listed).filter(it => it != key)
  if is_packed { ticks.push(key) }
  db.packed.put((id, user.id), ticks)
}

fn worth_keeping(ticks: [Text], listed: Map<Text, Thing>) -> List<Text> {
  ticks.filter(it => ticks.size < max_ticks or listed.has(it))
}

fn things(db: State, user: User, id: Str) -> Map<Text, Thing> {
  gather(access.own_itinerary(db, user, id).entries, access.packed_by(db, user, id))
}

fn gather(entries: [Entry], packed: [Text]) -> Map<Text, Thing> {
  claim every entry in entries {
    every name in entry.bring { result.has(unicode.name_key(name)) }
  }

  claim every key, thing in result {
    key == unicode.name_key(thing.name)
      and thing.is_packed == packed.has(key)
      and any entry in entries { entry.bring.has(thing.name) }
  }

  var by_key = Map<Text, Thing>()
  for entry in entries {
    for name in entry.bring {
      key = unicode.name_key(name)
      by_key.get_or_insert(key, Thing { name, is_packed: packed.has(key) }).needed_for
        .push(entry.title)
    }
  }

  by_key
}
