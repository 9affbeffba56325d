import tasks
import test_tabs { css }
import server/scenarios { wait }
import ./fixtures { anns_weekend, bo }
import ./main { play }

with scenarios

test "a planner adds, edits and removes guests, who are listed by name" with test_tabs {
  play(() => {
    (ann, id) = anns_weekend()
    tab = ann.open_tab("/plan/{id}/guests")
    tab.type("New guest", "Gran")
    tab.click("Add guest")
    tab.click("Edit Bo")
    tab.type("Guest's name", "Robert")
    tab.click("Save")
    tab.click("Remove Sam")
    tab.click("Remove")
    expect tab.texts(css("tbody tr > :first-child")) == ["Gran", "Nora", "Robert"]

    tab.click("Copy the link")
    expect tab.copied() is some(link) and link.ends_with("/weekend/{id}")
  })
}

test "two guests can't share a name or an address, though several may have no address" {
  play(() => {
    (ann, id) = anns_weekend()
    for name in ["Gran", "Gramps"] { _ = ann.send(Server.guests.add(id, Contact { name })) }
    expect ann.send(Server.guests.add(id, Contact { name: "nora " })) fails e
      and e.message.contains("a guest called Nora")

    was = Contact { name: "Bo", email: "Bo@example.com" }
    change = Edit.of(was, Contact { name: "Bo", email: " NORA@example.com" })
    expect ann.send(Server.guests.update(id, bo, change)) fails e
      and e.message.contains("Nora has that email address")
  })
}

test "an address that's only an unusual space is no address, so two guests can have it" {
  play(() => {
    ((ann, id), email) = (anns_weekend(), each("\u{a0}", "\u{b}"))
    for name in ["Gran", "Gramps"] { _ = ann.send(Server.guests.add(id, Contact { name, email })) }
    expect ann.send(Server.weekends.get(id)).guests.size == 5
  })
}

test "a guest is added once, whatever the network does" with test_tabs {
  play(() => {
    (ann, id) = anns_weekend()
    tab = ann.open_tab("/plan/{id}/guests")
    tab.type("New guest", "Gran")
    tab.set_network(each(:lost_request(1), :lost_reply(1), :repeat(5s)))
    tab.click("Add guest")
    wait(45s)
    expect ann.send(Server.weekends.get(id)).guests.size == 4 and tab.value("New guest") == ""
  })
}

test "guests that are added at the same time are all kept" {
  play(() => {
    (ann, id) = anns_weekend()
    simulate(only: [], () => {
      ids = tasks.map_index(4, i => ann.send(Server.guests.add(id, Contact { name: "Cousin {i}" })))
      expect ids.sorted() == [7, 8, 9, 10]
      expect ann.send(Server.weekends.get(id)).guests.size == 7
    })
  })
}
