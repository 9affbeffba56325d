// The pieces that the planner's schedule and a guest's itinerary are both made of.
import icons { Icon }
import locale
import time
import ../../share/hours { Minute, Span }
import ../../share/wording

// Each of the days once, in order.
pub fn distinct_days(days: [time.Date]) -> List<time.Date> {
  var found = List<time.Date>()
  for day in days.sorted() {
    if found.last() != day { found.push(day) }
  }

  found
}

pub fn day_name(day: time.Date) -> Text {
  "{locale.date(day, :weekday)}, {locale.date(day, :month_and_day)}"
}

// What this device's clock shows at that moment.
pub fn local_minute(at: Moment) -> Minute {
  local = at + (locale.utc_offset(at) else 0s)
  hours.minute_at(time.date(local), time.time_of_day(local))
}

pub view Day(day: time.Date, wedding_day: time.Date, children: view()) {
  <div class="day stack">
    <div class="row">
      // A year is only news if it's a typing mistake, or the weekend spans New Year.
      <h2>
        {day_name(day)} if day.year != wedding_day.year { ", {day.year}" }
      </h2>
      if day == wedding_day { <span class="badge primary">"Wedding day"</span> }
    </div>
    children()
  </div>
}

// A card, with its times beside it.
pub view Slot(when: Span, children: view(), ...article) {
  <div class="slot">
    <p class="when">
      <strong>{wording.clock_time(when.start)}</strong>
      if when.start < when.end { <small>" to {wording.end_time(when)}"</small> }
    </p>
    <article class="card" ...>children()</article>
  </div>
}

// One line of a card.
pub view Fact(icon: icons.Drawing, children: view(), ...div) {
  <div class="fact" ...><Icon name={icon}/><p>children()</p></div>
}

pub view ThingsToBring(things: [Text]) {
  if not things.is_empty() {
    <Fact icon={icons.shopping_bag} class="bring">"Bring: {things.join(", ")}"</Fact>
  }
}
