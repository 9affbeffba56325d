import test_tabs { css, open_tab }
import server/scenarios { anonymous, kill }
import ./account { join_by_form, joined, signed_in }
import ./fixtures { nora_and_sam }
import ./main { play }

with scenarios

test "someone joins, and starts, renames and deletes a weekend" with test_tabs {
  play(() => {
    tab = open_tab("/")
    join_by_form(tab, "ann")
    tab.click("Plan a weekend")
    tab.type("Whose wedding is it?", "Nora & Sam")
    tab.type("Wedding day", "2027-06-12")
    tab.click("Start planning")
    expect tab.texts(css("h1")) == ["Nora & Sam"] and tab.is_visible("Saturday, June 12, 2027")

    tab.click("Settings")
    tab.type("Whose wedding is it?", "Sam & Nora")
    tab.click("Save")
    tab.visit("/")
    expect tab.texts(css(".weekend h3")) == ["Sam & Nora"]

    tab.click("Plan Sam & Nora")
    tab.click("Settings")
    tab.click("Delete weekend")
    tab.click("Delete")
    expect tab.address() == "/" and tab.count(css(".weekend")) == 0
  })
}

test "a weekend is started once, even if it's sent again after the server is killed" {
  play(() => {
    ann = joined("ann")
    same_call = ann.with_header("idempotency-key", "k1")
    id = same_call.send(Server.weekends.start(nora_and_sam))
    kill()
    scenarios.start([])
    expect same_call.send(Server.weekends.start(nora_and_sam)) == id
    expect ann.send(Server.weekends.planned()) == [Weekend { id, heading: nora_and_sam }]
  })
}

test "nobody else can read a plan, not even an admin" {
  play(() => {
    reading = Server.weekends.get(joined("ann").send(Server.weekends.start(nora_and_sam)))
    expect anonymous().send(reading) fails e and e.kind is :signed_out
    expect joined("bo").send(reading) fails e and e.kind is :not_found
    expect signed_in("admin").send(reading) fails e and e.kind is :not_found
  })
}

test "one person can plan twenty weekends, and no more" {
  play(() => {
    ann = joined("ann")
    for _ in 0..20 { _ = ann.send(Server.weekends.start(nora_and_sam)) }
    expect ann.send(Server.weekends.start(nora_and_sam)) fails e and e.message.contains("up to 20")
  })
}
