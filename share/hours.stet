// When something happens. Times are what the clocks at the wedding show, in no particular zone.
import time

// An end that's before the start is on the next day.
pub data Hours { day: time.Date, starts: time.TimeOfDay, ends: time.TimeOfDay }
  where minute_of_day(starts) != minute_of_day(ends), "It can't end at the time that it starts."

// A time on the wedding's clocks, in minutes since the start of 1970.
pub type Minute = Int

pub const minutes_a_day = 24 * 60

fn minute_of_day(clock: time.TimeOfDay) -> Int { clock.hour * 60 + clock.minute }

pub fn midnight(day: time.Date) -> Minute { day.day_number() * minutes_a_day }

pub fn day_of(at: Minute) -> time.Date {
  claim midnight(result) <= at < midnight(result) + 1440

  time.Date.from_day_number(at.floor_div(minutes_a_day))
}

pub fn minute_at(day: time.Date, clock: time.TimeOfDay) -> Minute {
  // It's the minute that std's calendar puts this date and time in.
  claim result == day.at(clock).ms().floor_div(60_000)

  midnight(day) + minute_of_day(clock)
}

pub fn Hours.start(self) -> Minute {
  claim result == @day.at(@starts).ms().floor_div(60_000)

  minute_at(@day, @starts)
}

fn Hours.ends_next_day(self) -> Bool { minute_of_day(@ends) < minute_of_day(@starts) }

pub fn Hours.end(self) -> Minute {
  // It's the first time after the start that the clocks show `ends`.
  claim @start() < result < @start() + minutes_a_day
  claim result.floor_mod(1440) == @ends.hour * 60 + @ends.minute

  minute_at(@day, @ends) + if @ends_next_day() { minutes_a_day } else { 0 }
}

// Unlike Hours, this can take no time at all, or over a day.
pub data Span { start: Minute, end: Minute }

pub fn Hours.span(self) -> Span { Span { start: @start(), end: @end() } }

pub fn Span.day(self) -> time.Date { day_of(@start) }
