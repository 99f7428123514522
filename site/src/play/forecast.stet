// Whether the coal will last.
import ../house/weather
import ./diary { Diary }

// The minute at which the coal will be gone if it's burned as fast as in the last day, unless
// spring comes first.
pub fn coal_gone_at(diary: Diary) -> Size? {
  // It never names a minute that's over, and so nor a day.
  claim if result is some(minute) and diary.entries.last() is some(latest) {
    minute >= latest.minute or any entry in diary.entries { entry.minute > latest.minute }
  }

  now = try diary.entries.last()
  earlier = diary.entries[max(diary.entries.size - 25, 0)]
  if earlier.coal <= now.coal { return none }
  gone_at = now.minute + now.coal * (now.minute - earlier.minute) / (earlier.coal - now.coal)
  if gone_at >= weather.spring_minute { return none }
  gone_at
}
