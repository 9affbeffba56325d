// Times and names in words. The server's refusals use these too, so that they read as the screens
// do.
import time
import zone
import ./hours { Hours, Minute, Span, midnight, minutes_a_day }

pub fn clock_time(at: Minute) -> Text {
  (hour, minute) = (at.floor_mod(minutes_a_day) / 60, at.floor_mod(60))
  "{(hour + 11) % 12 + 1}:{minute.zero_pad(2)} {if hour < 12 { "am" } else { "pm" }}"
}

expect [0, 65, 720, 1439, -10].map(at => clock_time(at))
  == ["12:00 am", "1:05 am", "12:00 pm", "11:59 pm", "11:50 pm"]

// A time, with its day and year if they'd be mistaken for those of `usual`.
pub fn time_and_day(at: Minute, usual: time.Date) -> Text {
  day = usual.plus_days((at - midnight(usual)).floor_div(minutes_a_day))
    else return "{clock_time(at)} on the day before the calendar begins"
  if day == usual { return clock_time(at) }
  year = if day.year == usual.year { "" } else { ", {day.year}" }
  "{clock_time(at)} on {zone.format("%A, %b %-d", day.start_of_day())}{year}"
}

pub fn end_time(when: Span) -> Text {
  match when.end.floor_div(minutes_a_day) - when.start.floor_div(minutes_a_day) {
    0 => clock_time(when.end)
    1 => "{clock_time(when.end)} next day"
    days => "{clock_time(when.end)}, {days} days later"
  }
}

expect [-1, 0, 1439, 1440].map(end => end_time(Span { start: -60, end }))
  == ["11:59 pm", "12:00 am next day", "11:59 pm next day", "12:00 am, 2 days later"]

pub fn time_span(when: Hours) -> Text { "{clock_time(when.start())} to {end_time(when.span())}" }

pub fn length(minutes: Int) -> Text {
  match (minutes / 60, minutes % 60) {
    (0, rest) => "{rest} min"
    (whole, 0) => "{whole} hr"
    (whole, rest) => "{whole} hr {rest} min"
  }
}

expect [0, 59, 60, 135].map(minutes => length(minutes))
  == ["0 min", "59 min", "1 hr", "2 hr 15 min"]

pub fn name_list(names: [Text]) -> Text {
  match names.size {
    0 => "Nobody yet"
    1 => names[0]
    2..=8 => "{names[..names.size - 1].join(", ")} and {names[names.size - 1]}"
    else => "{names[..6].join(", ")} and {names.size - 6} others"
  }
}
