// How times are written, both on the page and in the server's refusals.
import time { Date }
import ./spans { Span, minutes_in_day }

pub const weekdays: List<Text> = [
  "Monday", "Tuesday", "Wednesday", "Thursday", "Friday", "Saturday", "Sunday",
]

pub fn date_text(date: Date) -> Text {
  "{weekdays[date.weekday() - 1]}, {time.month_names[date.month - 1]} {date.day}"
}

// For where nothing else on the screen gives the year.
pub fn full_date_text(date: Date) -> Text { "{date_text(date)}, {date.year}" }

// If `this_year` is given, a date in any other has its year.
pub fn date_text_in(date: Date, this_year: Int?) -> Text {
  if this_year is some(year) and year != date.year { full_date_text(date) } else { date_text(date) }
}

pub fn clock_text(minute: Int) -> Text { "{minute / 60}:{(minute % 60).zero_pad(2)}" }

pub fn span_text(span: Span) -> Text {
  if span.size() == minutes_in_day { return "all day" }
  "{clock_text(span.from)}–{clock_text(span.to)}"
}

pub fn length_text(minutes: Int) -> Text {
  match (minutes / 60, minutes % 60) {
    (0, rest) => "{rest} min"
    (hours, 0) => "{hours} h"
    (hours, rest) => "{hours} h {rest} min"
  }
}

pub fn pause_text(minutes: Int) -> Text { "{length_text(minutes)} pause" }

expect [0, 45, 60, 135].map(length_text) == ["0 min", "45 min", "1 h", "2 h 15 min"]
expect span_text(Span { from: 545, to: 780 }) == "9:05–13:00"
expect date_text(Date { year: 2027, month: 3, day: 7 }) == "Sunday, March 7"
