import test_tabs { css }
import server/scenarios
import ./account { joined }
import ./fixtures { anns_weekend, cruise, nora_and_sam, publish, retimed }
import ./main { play }
import ./weekends

with scenarios

test "a planner adds, renames and removes places, and times the journeys" with test_tabs {
  play(() => {
    ann = joined("ann")
    id = ann.send(Server.weekends.start(nora_and_sam))
    tab = ann.open_tab("/plan/{id}/places")
    for name in ["Inn", "Spa", "Pier"] {
      tab.type("New place", name)
      tab.click("Add place")
    }

    tab.type("Minutes between Inn and Spa", "15")
    tab.type("Minutes between Spa and Pier", "40")
    tab.click("Edit Spa")
    tab.type("Name", "Baths")
    tab.click("Save")
    tab.reload()
    expect tab.texts(css(".places strong")) == ["Inn", "Baths", "Pier"]
    expect tab.value("Minutes between Inn and Baths") == "15"
    expect tab.value("Minutes between Inn and Pier") == ""
    expect tab.value("Minutes between Baths and Pier") == "40"

    tab.click("Remove Inn")
    tab.click("Remove")
    expect ann.send(Server.weekends.get(id)).atlas.routes.map(route => route.minutes) == [40]
    tab.type("Minutes between Baths and Pier", "")
    tab.press("enter")
    expect ann.send(Server.weekends.get(id)).atlas.routes.is_empty()
  })
}

test "a journey takes as long either way, and a stale screen can't overwrite it" {
  play(() => {
    ann = joined("ann")
    id = ann.send(Server.weekends.start(nora_and_sam))
    inn = ann.send(Server.places.add(id, Venue { name: "Inn" }))
    spa = ann.send(Server.places.add(id, Venue { name: "Spa" }))
    _ = ann.send(Server.places.set_travel(id, inn, spa, retimed(none, 15)))
    _ = ann.send(Server.places.set_travel(id, spa, inn, retimed(15, 20)))
    expect ann.send(Server.places.set_travel(id, inn, spa, retimed(15, 5))) fails e
      and e.code == "changed_elsewhere"
    expect ann.send(Server.weekends.get(id)).atlas.travel(inn, spa) == 20

    expect ann.send(Server.places.set_travel(id, inn, inn, retimed(0, 5))) fails e
      and e.message == "Choose two different places."
    expect ann.send(Server.places.set_travel(id, inn, 99, retimed(none, 5))) fails e
      and e.message == "That place has been removed."
    expect ann.send(Server.places.add(id, Venue { name: " inn" })) fails e
      and e.message.contains("already have a place")
  })
}

test "a travel time that would make a reader late is put back, with the reason" with test_tabs {
  play(() => {
    (ann, id) = anns_weekend()
    _ = publish(ann, id, cruise())
    tab = ann.open_tab("/plan/{id}/places")
    tab.type("Minutes between Inn and Pier", "75")
    tab.press("enter")
    expect tab.has_text(css(".toast"), "wouldn't work for Nora. They'd reach Pier 15 min late.")
    expect tab.value("Minutes between Inn and Pier") == "30"
  })
}
