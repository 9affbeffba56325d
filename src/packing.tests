import test_tabs { css }
import server/scenarios
import ../share/event { Details }
import ./account { joined }
import ./fixtures { anns_weekend, bo, cruise, inn, move_to, nora, publish, saturday }
import ./main { play }
import ./weekends

with scenarios

test "a guest's things are listed once each, and their ticks are their own" with test_tabs {
  play(() => {
    (ann, id) = anns_weekend()
    walk = Details {
      real: saturday("Walk", inn, "09:00", "10:00", bring: ["Boots", "coat"]),
      guests: [nora, bo],
    }

    for details in [cruise(), walk] { _ = publish(ann, id, details) }

    tab = joined("nora").open_tab("/weekend/{id}")
    tab.click(css("summary"))
    expect tab.texts(css(".packing label")) == ["Boots", "coat"]
    expect tab.texts(css(".packing small")) == ["Walk", "Walk · Drinks"]
    for thing in ["Boots", "coat", "Boots"] { tab.click(thing) }
    tab.reload()
    tab.click(css("summary"))
    expect tab.is_visible("1 of 2 packed") and tab.is_checked("coat")
    expect joined("bo").send(Server.packing.list(id)).map(it => it.is_packed) == [false, false]
  })
}

test "nobody can tick a thing that isn't on their own list" {
  play(() => {
    (ann, id) = anns_weekend()
    _ = publish(ann, id, cruise())
    ticking = Server.packing.set_packed("Coat", id, true)
    expect joined("sam").send(ticking) fails e and e.message == "That's no longer on your list."
    expect joined("cy").send(ticking) fails e and e.kind is :not_found
  })
}

test "a weekend can be deleted after its guests have started packing" {
  play(() => {
    ((ann, id), bride) = (anns_weekend(), joined("nora"))
    _ = publish(ann, id, cruise())
    bride.send(Server.packing.set_packed("Coat", id, true))
    ann.send(Server.weekends.delete(calls.Seen.of(ann.send(Server.weekends.planned())[0])))
    expect bride.send(Server.packing.list(id)) fails e and e.kind is :not_found
  })
}

test "a tick is still there when its event comes back from being a draft" {
  play(() => {
    ((ann, id), bride) = (anns_weekend(), joined("nora"))
    walk = Details {
      real: saturday("Walk", inn, "09:00", "10:00", bring: ["Boots"]),
      guests: [nora],
    }

    (event_id, _) = (publish(ann, id, cruise()), publish(ann, id, walk))
    bride.send(Server.packing.set_packed("Coat", id, true))
    move_to(ann, id, event_id, :draft)
    bride.send(Server.packing.set_packed("Boots", id, true))
    move_to(ann, id, event_id, :published)
    expect bride.send(Server.packing.list(id)).map(it => it.is_packed) == [true, true]
  })
}

test "ticks for things that have left the list can't build up for ever" {
  listed = Map.of(["7"], name => (Text(name), Thing { name, is_packed: true }))
  ticks: List<Text> = List.filled_by(4000, n => "{n}")
  expect worth_keeping(ticks[..3999], listed).size == 3999
  expect worth_keeping(ticks, listed) == ["7"]
}
