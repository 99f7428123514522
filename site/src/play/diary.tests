// A diary of 30 hours, in which every room has 40 wet cells and 5 kg of coal is burned each hour.
fn uneventful(coal_at_end: Size) -> Diary {
  Diary {
    entries: List.filled_by(30, hour => Entry {
      minute: (hour + 15) * 60,
      coal: coal_at_end + (29 - hour) * 5000,
      wet: List.filled(Room.all.size, 40),
      has_mildew: false,
      is_anyone_cold: false,
    }),
  }
}

fn with_wet(changes: [(Room, Int)]) -> Diary {
  var diary = uneventful(2_000_000)
  for edit entry in diary.entries[24..] {
    for (room, wet) in changes { entry.wet[Int(room)] = wet }
  }

  diary
}

test "a small change is no trend" {
  diary = with_wet([(:attic, 44), (:toe, 50), (:parlor, 30)])
  expect [Room.attic, :toe, :parlor].map(room => diary.trend(room)) == [:steady, :wetter, :drier]
}

test "trouble is said to have gone upstairs only if the air could have taken it there" {
  var fittings = Fittings()
  diary = with_wet([(:bathroom, 20), (:nursery, 60), (:attic, 60), (:kitchen, 60)])
  expect diary.remarks_on_trends(fittings).is_empty()

  fittings.toggle(plan.find_opening(:bathroom, :door) else panic("no door"))
  expect diary.remarks_on_trends(fittings)
    == ["The bathroom is drier than yesterday, but upstairs the attic is wetter."]

  fittings.toggle(plan.find_opening(:bathroom, :grate) else panic("no grate"))
  expect diary.remarks_on_trends(fittings)
    == ["The bathroom is drier than yesterday, but upstairs the nursery is wetter."]
}

test "the coal's last day is worked out from the last day's burning" {
  // It's 20:00 on day 2, and 240 kg will last 48 hours.
  expect uneventful(240_000).last_day_of_coal() == 4
  expect uneventful(1_000_000).last_day_of_coal() == 10  // It would go on the last night.
  expect uneventful(1_100_000).last_day_of_coal() is none
  expect Diary {}.last_day_of_coal() is none
}

test "nothing is said twice" {
  var diary = uneventful(5000)
  entry = Entry { ..diary.entries[29], coal: 0 }
  expect diary.record(entry, Fittings()) == ["The coal has run out."]
  expect diary.record(entry, Fittings()).is_empty()
}
