import ../src/fixtures {
  bo, clock, cruise, escorted, inn, nora, pier, plan_with, sam, saturday, spa,
}
import ./event { Details }
import ./listing { Listing }

fn outing(
  title: Str,
  place: Int,
  starts: Str,
  ends: Str,
  guests: List<GuestId> = [nora],
) -> Details {
  Details { real: saturday(title, place, starts, ends), guests }
}

fn escorted_cruise() -> Details { escorted(cruise(), bo) }

fn found_in(plan: Plan) -> List<Text> {
  in_plan(plan).map(it => "{plan.names(it.guests)}, {it.only_on?.name else "both"}: {it.text}")
}

test "a clash is listed once, for just the guests who are at both events" {
  plan = plan_with([
    outing("Tea", inn, "12:40", "14:00", guests: [nora, sam, bo]),
    outing("Lunch", inn, "12:00", "13:00", guests: [bo, nora]),
  ])
  expect found_in(plan) == ["Nora and Bo, both: “Lunch” and “Tea” overlap by 20 min."]
}

test "a journey may take all of a gap, but not a minute more" {
  lunch = outing("Lunch", inn, "12:00", "13:00")
  expect found_in(plan_with([lunch, outing("Swim", spa, "13:15", "14:00")])).is_empty()
  expect found_in(plan_with([lunch, outing("Tea", inn, "13:00", "14:00")])).is_empty()
  expect found_in(plan_with([lunch, outing("Swim", spa, "13:14", "14:00")]))
    == ["Nora, both: “Lunch” and “Swim” are 14 min apart, but Inn to Spa takes 15 min."]
}

test "a journey needs a travel time, unless there are six hours for it" {
  swim = outing("Swim", spa, "08:00", "09:00")
  expect found_in(plan_with([swim, outing("Vows", pier, "15:00", "16:00")])).is_empty()
  expect found_in(plan_with([swim, outing("Vows", pier, "14:59", "16:00")]))
    == ["Nora, both: “Swim” and “Vows” need a travel time from Spa to Pier."]
}

test "a long event is compared with each one inside it, and with the next" {
  plan = plan_with([
    outing("Fair", inn, "10:00", "16:00"),
    outing("Tea", inn, "10:00", "11:00"),
    outing("Lunch", inn, "12:00", "13:30"),
    outing("Vows", pier, "16:10", "17:00"),
  ])
  expect found_in(plan) == [
    "Nora, both: “Fair” and “Tea” overlap by 1 hr.",
    "Nora, both: “Fair” and “Lunch” overlap by 1 hr 30 min.",
    "Nora, both: “Fair” and “Vows” are 10 min apart, but Inn to Pier takes 30 min.",
  ]
}

test "a real day can be impossible while its pretend day looks fine" {
  plan = plan_with([escorted_cruise(), outing("Nightcap", inn, "21:10", "22:00")])
  expect found_in(plan)
    == ["Nora, real: “Cruise” and “Nightcap” are 10 min apart, but Pier to Inn takes 30 min."]
}

test "a pretend day can clash while its real day is fine, until the reveal" {
  var long_drinks = escorted_cruise()
  long_drinks.covers[0].story.when.ends = clock("00:30")
  var plan = plan_with([long_drinks, outing("Stars", pier, "22:00", "23:00")])
  expect found_in(plan) == ["Nora, pretend: “Drinks” and “Stars” overlap by 1 hr."]
  plan.events[0].stage = :revealed
  expect found_in(plan).is_empty()
}

test "a reader really has to get to their cover, where the others go straight to the surprise" {
  plan = plan_with([cruise(), outing("Crabbing", pier, "15:00", "16:45", guests: [nora, bo])])
  expect found_in(plan) == [
    "Nora, real: “Crabbing” and the lead-in to “Cruise” are 15 min apart, but Pier to Inn takes 30 min.",
    "Nora, pretend: “Crabbing” and “Drinks” are 15 min apart, but Pier to Inn takes 30 min.",
    "Nora, both: There's no escort to bring them from Inn to “Cruise”.",
  ]
}

test "an event that's over before a surprise starts isn't said to overlap it" {
  expect found_in(plan_with([escorted_cruise(), outing("Tea", inn, "17:05", "17:20")])) == [
    "Nora, real: The lead-in to “Cruise” and “Tea” overlap by 15 min.",
    "Nora, pretend: “Drinks” and “Tea” overlap by 15 min.",
  ]
}

test "a clash names just the parts of a surprise that it's with, and counts their minutes" {
  times: List<Text> = ["16:30", "17:00", "17:30", "18:00", "19:00", "21:00", "22:00"]
  for i, starts in times {
    for ends in times[i + 1..] {
      tea = outing("Tea", inn, starts, ends)
      (before, during) = (shared(tea, "17:00", "18:00"), shared(tea, "18:00", "21:00"))
      clashes = in_plan(plan_with([escorted_cruise(), tea]))
        .filter(it => it.only_on is some(:real) and it.text.contains("overlap"))
      expect clashes.size == min(before + during, 1)
      for it in clashes {
        expect it.text.ends_with(" overlap by {length(before + during)}.")
        expect it.text.contains("lead-in to “Cruise”") == (during == 0)
        expect it.text.contains("“Cruise” with its lead-in") == (before > 0 and during > 0)
      }
    }
  }
}

// How many of an event's minutes are between these two times.
fn shared(details: Details, starts: Str, ends: Str) -> Int {
  (own, other) = (details.real.when, saturday("Other", inn, starts, ends).when)
  max(0, min(own.end(), other.end()) - max(own.start(), other.start()))
}

type Nearby = Int where -1 <= it <= 1
type Hour = Int where 0 <= it <= 23
type HourCount = Int where 1 <= it <= 23

// Whole hours, on the wedding day or one beside it.
data Slot { day: Nearby, starts: Hour, lasts: HourCount }

fn Slot.hours(self) -> List<Int> { List.filled_by(@lasts, n => @day * 24 + @starts + n) }

fn Slot.listing(self, title: Str, place: Int) -> Listing {
  (starts, ends) = ("{@starts.zero_pad(2)}:00", "{((@starts + @lasts) % 24).zero_pad(2)}:00")
  var made = saturday(title, place, starts, ends)
  made.when.day.day += @day
  made
}

test "a warning's overlap and lead-in are really there, whatever a form's cover says" (
  real: Slot,
  story: Slot,
  tea: Slot,
  is_timed: Bool,
) {
  var details = escorted_cruise()
  details.real = real.listing("Cruise", pier)
  details.covers[0].story = story.listing("Drinks", if is_timed { pier } else { spa })
  plan = plan_with([details, Details { real: tea.listing("Tea", pier), guests: [nora] }])

  // There's only a lead-in if she can be taken from her cover to the cruise.
  (starts, at_cover) = (real.hours()[0], story.hours())
  is_taken = is_timed and at_cover[0] <= starts <= at_cover[0] + at_cover.size
  before = tea.hours().count(hour => is_taken and at_cover[0] <= hour < starts)
  during = tea.hours().count(hour => real.hours().has(hour))
  said = in_plan(plan).filter(it => it.only_on is some(:real)).map(it => it.text)
  expect said.size == min(before + during, 1)
  for text in said {
    expect text.ends_with(" overlap by {before + during} hr.")
    expect text.contains("lead-in") == (before > 0)
  }
}
