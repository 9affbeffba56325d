// The chart of each guest's real and pretend day, on the Checks screen.
import test_tabs { css }
import server/scenarios
import ../share/event { Details }
import ./escort_fixtures { bo_picks_nora_up, cruise_id, end_sauna_at }
import ./fixtures {
  anns_weekend, bo, change, cruise, escorted, inn, lunch, nora, pier, publish, retimed, sam,
  saturday,
}
import ./main { play }
import ./places
import ./screen_fixtures { warnings }

with scenarios, test_tabs

test "the chart draws each guest's real and pretend day to scale" {
  play(() => {
    (ann, id) = anns_weekend()
    tab = ann.open_tab("/plan/{id}/checks")
    expect tab.is_visible("Add an event, and its guests' days appear here.")

    var brunch = Details { ..lunch(), guests: [sam, bo] }
    brunch.real.when.day.day = 13
    nightcap = Details { real: saturday("Nightcap", inn, "21:15", "21:45"), guests: [nora] }
    for details in [cruise(), nightcap, brunch] { _ = publish(ann, id, details) }
    tab.reload()
    expect tab.texts(css(".names")) == ["Nora", "Bo"]
    expect tab.texts(css(".real .bar")) == ["Cruise", "Nightcap", "Cruise"]
    expect tab.texts(css(".pretend .bar")) == ["Drinks", "Nightcap"]
    expect tab.texts(css(".bar.troubled")) == ["Cruise", "Nightcap"]
    expect tab.texts(css(".problem")) == [
      "Nora (real day): “Cruise” and “Nightcap” are 15 min apart, but Pier to Inn takes 30 min.",
      "Nora: There's no escort to bring them from Inn to “Cruise”.",
    ]

    // The chart runs from 5 to 10, so an hour is 20%.
    expect tab.texts(css(".ruler small")) == ["5:00 pm", "7:00 pm", "9:00 pm"]
    expect tab.attribute(css(".track .lead-in"), "style") == "left: 0%; width: 20%;"
    expect tab.attribute(css(".real .bar.hushed"), "style") == "left: 20%; width: 60%;"
    expect tab.attribute(css(".pretend .bar.hushed"), "style") == "left: 0%; width: 40%;"

    tab.click("Sunday, Jun 13")
    expect tab.texts(css(".names")) == ["Sam and Bo"] and tab.texts(css(".bar")) == ["Lunch"]
  })
}

test "an escort who's there from the start is busy from then, and the chart draws that" {
  play(() => {
    (ann, id) = bo_picks_nora_up()
    desk = ann.open_tab("/")
    change(ann, id, cruise_id, (edit it) => { it = escorted(it, bo, :at_start) })
    expect warnings(desk, id) == ["Bo: “Sauna” and the lead-in to “Cruise” overlap by 15 min."]
    end_sauna_at(ann, id, "16:45")
    expect warnings(desk, id).is_empty()

    // The chart runs from 4 to 9, so an hour is 20%.
    expect desk.texts(css(".names")) == ["Nora", "Bo", "Rosa"]
    expect desk.count(css(".track .lead-in")) == 2 and desk.count(css(".lane.pretend")) == 1
    expect desk.attribute(css(".people:nth-child(3) .lead-in"), "style") == "left: 20%; width: 20%;"
  })
}

test "the chart has the day of a meeting, even if nothing else starts on it" {
  play(() => {
    (ann, id) = anns_weekend()
    _ = ann.send(Server.places.set_travel(id, inn, pier, retimed(30, 1440)))
    var details = escorted(cruise(), bo)
    details.real = saturday("Stars", pier, "00:10", "01:00")
    details.real.when.day.day = 14
    details.covers[0].story = saturday("Nightcap", inn, "23:00", "00:30")
    _ = publish(ann, id, details)
    desk = ann.open_tab("/plan/{id}/checks")
    desk.click("Sunday, Jun 13")
    expect desk.texts(css(".names")) == ["Bo"] and desk.texts(css(".bar")) == ["Stars"]
  })
}
