// Cover stories, and what it takes for one to be accepted.
import unicode
import ./atlas { Atlas }
import ./guest { GuestId }
import ./hours { Minute }
import ./listing { Listing }
import ./wording { clock_time, length, time_and_day }

// What some guests are told in place of the real event. The id only tells a form's rows apart.
// Since `cover` is this module, a variable that holds one is called `told`, and no other is.
pub data Cover { key id: Int, readers: List<GuestId>, story: Listing, escort: Escort? = none }

// A guest who is in on the surprise. They meet the readers at the story's place, and bring them.
pub data Escort { guest: GuestId, meets: Meets = :at_set_off }
pub type Meets = at_set_off | at_start

pub fn Cover.is_escorted_by(self, id: GuestId) -> Bool { @escort?.guest == id }

pub fn Cover.lacks_escort(self, real: Listing) -> Bool {
  @escort is none and @story.place != real.place
}

// A reader turns up where and when their story says, and is taken on from there.
pub type Timing =
  | on_time(set_off: Minute)
  | unknown_journey
  | starts_too_late(set_off: Minute)
  | ends_too_soon(set_off: Minute)

pub fn timing(map: Atlas, story: Listing, real: Listing) -> Timing {
  minutes = map.travel(story.place, real.place) else return :unknown_journey
  set_off = real.when.start() - minutes
  if story.when.start() > set_off { return :starts_too_late(set_off) }
  if story.when.end() < set_off { return :ends_too_soon(set_off) }
  :on_time(set_off)
}

// When an escort meets the readers, and when they all set off.
pub data Trip { meet: Minute, set_off: Minute }

// Returns none if there's no escort, or if the story's times don't work, as in a half-written form.
pub fn Cover.trip(self, map: Atlas, real: Listing) -> Trip? {
  claim (result is not none) == (@escort is not none and gets_there(map, @story, real))
  claim if result is some(trip) { @has_times(trip, map, real) }

  // The readers are there to be met, and nobody sets off before that.
  claim if result is some(trip) {
    @story.when.start() <= trip.meet <= trip.set_off <= @story.when.end()
  }

  meets = try @escort?.meets
  :on_time(set_off) = timing(map, @story, real) else return none
  Trip { meet: if meets is :at_start { @story.when.start() } else { set_off }, set_off }
}

// They meet when the planner chose, and reach the real place just as the event starts.
pub spec fn Cover.has_times(self, trip: Trip, map: Atlas, real: Listing) -> Bool {
  map.travel(@story.place, real.place) is some(minutes)
    and trip.set_off + minutes == real.when.start()
    and match @escort?.meets {
      some(:at_set_off) => trip.meet == trip.set_off
      some(:at_start) => trip.meet == @story.when.start()
      none => false
    }
}

// Every save runs this for every cover, and a name's key is slow to make.
pub fn missing_things(story: Listing, real: Listing) -> List<Text> {
  listed = story.bring.map(thing => unicode.name_key(thing))
  real.bring.filter(needed => not listed.has(unicode.name_key(needed)))
}

pub fn works(map: Atlas, story: Listing, real: Listing) -> Bool {
  claim result == (gets_there(map, story, real) and lists_everything(story.bring, real))

  // Someone who believes the story, and only turns up as it starts, is never late.
  claim if result {
    map.travel(story.place, real.place) is some(minutes)
      and story.when.start() + minutes <= real.when.start()
  }

  // Nor are they by std's calendar, which shares none of our sums. Seconds don't count.
  claim if result and map.travel(story.place, real.place) is some(minutes) {
    story.when.day.at(story.when.starts).ms() + minutes * 60_000
      < real.when.day.at(real.when.starts).ms() + 60_000
  }

  timing(map, story, real) is :on_time(_) and missing_things(story, real).is_empty()
}

// Setting off at some point of the story brings its reader to the real event just as that starts.
pub spec fn gets_there(map: Atlas, story: Listing, real: Listing) -> Bool {
  map.travel(story.place, real.place) is some(minutes)
    and story.when.start() + minutes <= real.when.start() <= story.when.end() + minutes
}

pub spec fn lists_everything(things: [Text], real: Listing) -> Bool {
  every needed in real.bring {
    any listed in things { unicode.name_key(listed) == unicode.name_key(needed) }
  }
}

// Says what's wrong with a story and how to mend it, in a sentence or two for each fault.
pub fn faults(map: Atlas, story: Listing, real: Listing) -> List<Text> {
  (from, to) = (map.name(story.place), map.name(real.place))
  var found = List<Text>()
  match timing(map, story, real) {
    :on_time(_) => {}
    :unknown_journey => found.push("It needs a travel time between {from} and {to}.")
    :starts_too_late(set_off) => {
      late = length(story.when.start() - set_off)
      latest = time_and_day(set_off, story.when.day)
      found.push("They'd reach {to} {late} late. It has to start by {latest}.")
    }
    :ends_too_soon(set_off) => {
      early = length(set_off - story.when.end())
      leaving = time_and_day(set_off, story.when.day)
      found.push("It ends {early} before they set off at {leaving}, so they'd have gone.")
    }
  }

  missing = missing_things(story, real)
  if not missing.is_empty() {
    found.push("It doesn't tell them to bring: {missing.join(", ")}.")
  }

  found
}

// Tells the planner how to get a working cover's readers to the real event.
pub fn handover(map: Atlas, story: Listing, real: Listing) -> Text {
  :on_time(set_off) = timing(map, story, real) else return ""
  if story.place == real.place {
    return "They'll be at {map.name(real.place)} from {clock_time(story.when.start())}."
  }

  "Set off from {map.name(story.place)} by {clock_time(set_off)}."
}
