// What the page calls a day and an hour.
import ../house/weather

// The last morning runs from the midnight after the last day until spring.
type Day = numbered(Int) | last_morning | spring

fn day_of(minute: Size) -> Day {
  if minute >= weather.spring_minute { return :spring }
  number = weather.day_of(minute)
  if number > weather.day_count { :last_morning } else { :numbered(number) }
}

pub fn day_name(minute: Size) -> Text {
  claim (result == "Spring") == (minute >= weather.spring_minute)

  match day_of(minute) {
    :numbered(number) => "Day {number} of {weather.day_count}"
    :last_morning => "Last morning"
    :spring => "Spring"
  }
}

// The day in the middle of a sentence.
pub fn day_phrase(minute: Size) -> Text {
  match day_of(minute) {
    :numbered(number) => "on day {number}"
    :last_morning => "on the last morning"
    :spring => "in spring"
  }
}

// The clock goes by ten minutes at a time.
pub fn clock_time(minute: Size) -> Text {
  "{(minute / 60 % 24).zero_pad(2)}:{(minute % 60 / 10 * 10).zero_pad(2)}"
}

expect clock_time(1440 + 7 * 60 + 59) == "07:50"

// `minute` is the first of that hour.
pub fn hour_name(minute: Size) -> Text { "{clock_time(minute)} {day_phrase(minute)}" }

expect [14, 24, 239, 240, 249].map(hour => hour_name(hour * 60)) == [
  "14:00 on day 1",
  "00:00 on day 2",
  "23:00 on day 10",
  "00:00 on the last morning",
  "09:00 in spring",
]
