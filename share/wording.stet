// Times in words. The server's refusals use these too, so that they read as the screens do.
import ./hours { Hours, Minute, minutes_a_day }

pub fn clock_time(at: Minute) -> Text {
  (hour, minute) = (at.floor_mod(minutes_a_day) / 60, at.floor_mod(60))
  "{(hour + 11) % 12 + 1}:{minute.zero_pad(2)} {if hour < 12 { "am" } else { "pm" }}"
}

expect [0, 65, 720, 1439, -10].map(at => clock_time(at))
  == ["12:00 am", "1:05 am", "12:00 pm", "11:59 pm", "11:50 pm"]

pub fn end_time(when: Hours) -> Text {
  if when.ends_next_day() { "{clock_time(when.end())} next day" } else { clock_time(when.end()) }
}

pub fn time_span(when: Hours) -> Text { "{clock_time(when.start())} to {end_time(when)}" }

pub fn length(minutes: Int) -> Text {
  match (minutes / 60, minutes % 60) {
    (0, rest) => "{rest} min"
    (whole, 0) => "{whole} hr"
    (whole, rest) => "{whole} hr {rest} min"
  }
}

expect [0, 59, 60, 135].map(minutes => length(minutes))
  == ["0 min", "59 min", "1 hr", "2 hr 15 min"]
