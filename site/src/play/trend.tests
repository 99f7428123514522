import ../house/plan { Room }
import ./arrows { arrow_for }
import ./playing { hour_with, with_dew }

test "for an arrow or the news, a trend takes more than 10 ml, and more than a tenth" {
  cases = [
    (100, 110, Trend.steady),
    (200, 180, :steady),
    (5, 15, :steady),
    (100, 111, :wetter),
    (5, 16, :wetter),
    (200, 179, :drier),
  ]

  for (yesterday, today, trend) in cases {
    var diary = with_dew([(:attic, today)])
    diary.entries[5].dew[Int(Room.attic)] = yesterday
    expect arrow_for(diary, :attic) == trend

    var hour = hour_with([(:attic, today)])
    hour.theirs.dew[Int(Room.attic)] = yesterday
    expect hour.trend(:attic) == trend
  }
}
