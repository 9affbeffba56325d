import time
import zone
import ../src/fixtures { inn, pier, saturday, small_plan, spa }
import ./atlas { Minutes }
import ./hours { Hours }

// The inn is 30 minutes away, so anyone who is there has to set off at 17:30.
fn cruise() -> Listing {
  saturday("Cruise", pier, "18:00", "21:00", bring: ["Coat", "Flat shoes"])
}

fn drinks(place: Int, starts: Str, ends: Str) -> Listing {
  saturday("Drinks", place, starts, ends, bring: ["flat shoes ", "Purse", "COAT"])
}

fn faults_of(story: Listing, real: Listing = cruise()) -> List<Text> {
  found = faults(small_plan().atlas, story, real)
  expect works(small_plan().atlas, story, real) == found.is_empty()
  found
}

test "a story may start or end at the very minute of setting off" {
  expect faults_of(drinks(inn, "17:30", "19:00")).is_empty()
  expect faults_of(drinks(inn, "16:00", "17:30")).is_empty()
  expect faults_of(drinks(pier, "18:00", "19:00")).is_empty()
}

test "a story that's a minute out is refused" {
  expect faults_of(drinks(inn, "17:31", "19:00"))
    == ["They'd reach Pier 1 min late. It has to start by 5:30 pm."]
  expect faults_of(drinks(inn, "16:00", "17:29"))
    == ["It ends 1 min before they set off at 5:30 pm, so they'd have gone."]
}

test "a journey that nobody has timed isn't taken on trust" {
  expect faults_of(drinks(spa, "09:00", "19:00"))
    == ["It needs a travel time between Spa and Pier."]
}

test "a story has to list everything" {
  expect faults_of(saturday("Drinks", inn, "17:00", "19:00", bring: ["Coat", "Shoes"]))
    == ["It doesn't tell them to bring: Flat shoes."]
}

test "a story can run past midnight into its surprise, but can't be on the wrong day" {
  var stars = saturday("Stars", pier, "00:15", "01:00")
  stars.when.day = time.Date { year: 2027, month: 6, day: 13 }
  expect faults_of(drinks(inn, "23:00", "00:30"), real: stars).is_empty()
  expect faults_of(drinks(pier, "00:00", "00:30"), real: stars).size == 1
}

test "a journey over the end of a month or a year is timed to the minute" {
  (eve, morning) = each(
    ("2027-12-31", "2028-01-01"),
    ("2028-02-29", "2028-03-01"),
    ("1969-12-31", "1970-01-01"),
    ("9998-12-31", "9999-01-01"),
  )

  var stars = saturday("Stars", pier, "00:15", "01:00"), story = drinks(inn, "23:45", "00:30")
  story.when.day = time.Date.parse(eve) else never
  stars.when.day = time.Date.parse(morning) else never
  expect faults_of(story, real: stars).is_empty()
  story.when.starts.minute = 46
  expect faults_of(story, real: stars)
    == ["They'd reach Pier 1 min late. It has to start by 11:45 pm."]
}

test "a fault names the year if that's wrong too, and can reach before the first day" {
  var moved = cruise()
  moved.when.day.year = 2021
  expect faults_of(drinks(inn, "17:00", "19:00"), real: moved)[0]
    .ends_with(" by 5:30 pm on Saturday, Jun 12, 2021.")
  moved = saturday("Stars", pier, "00:15", "01:00")
  moved.when.day = time.Date { year: 0, month: 1, day: 1 }
  expect faults_of(drinks(inn, "17:00", "19:00"), real: moved)[0]
    .ends_with(" by 11:45 pm on the day before the calendar begins.")
}

type Offset = Int where -3000 <= it <= 3000

// The day and the time of day that are this many minutes after the cruise starts.
fn after_cruise(minutes: Int) -> Moment {
  cruise().when.day.at(cruise().when.starts) + Duration.from_ms(minutes * 60_000)
}

test "a fault's time, on the day that it names or else the story's, is when to set off" (
  offset: Offset,
  journey: Minutes,
) {
  var map = small_plan().atlas, story = drinks(inn, "17:00", "19:00")
  map.set_travel(inn, pier, journey)
  (starts, ends, set_off) =
    (after_cruise(offset), after_cruise(offset + 90), after_cruise(-journey))
  story.when = Hours {
    day: time.date(starts),
    starts: time.time_of_day(starts),
    ends: time.time_of_day(ends),
  }

  pattern = if time.date(set_off) == story.when.day {
    "%-I:%M %P"
  } else {
    "%-I:%M %P on %A, %b %-d"
  }

  said = zone.format(pattern, set_off)
  found = faults(map, story, cruise())
  expect found.is_empty() == (starts <= set_off <= ends)
  expect found.all(
    it => it.ends_with(" by {said}.") or it.ends_with(" at {said}, so they'd have gone.")
  )
}
