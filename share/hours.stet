// When something happens. Times are what the clocks at the wedding show, in no particular zone.
import time

// An end that's before the start is on the next day.
pub data Hours { day: time.Date, starts: time.TimeOfDay, ends: time.TimeOfDay }
  where minute_of_day(starts) != minute_of_day(ends), "It can't end at the time that it starts."

// A time on the wedding's clocks, in minutes since the start of 1970.
pub type Minute = Int

pub const minutes_a_day = 24 * 60

fn minute_of_day(clock: time.TimeOfDay) -> Int { clock.hour * 60 + clock.minute }

pub fn midnight(day: time.Date) -> Minute { day.day_number() * minutes_a_day }

pub fn minute_at(day: time.Date, clock: time.TimeOfDay) -> Minute {
  midnight(day) + minute_of_day(clock)
}

pub fn Hours.start(self) -> Minute { minute_at(@day, @starts) }

pub fn Hours.ends_next_day(self) -> Bool { minute_of_day(@ends) < minute_of_day(@starts) }

pub fn Hours.end(self) -> Minute {
  claim @start() < result < @start() + minutes_a_day

  minute_at(@day, @ends) + if @ends_next_day() { minutes_a_day } else { 0 }
}
