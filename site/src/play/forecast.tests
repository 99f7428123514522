import ./playing { hour, uneventful }

test "the coal's end is worked out from the last day's burning" {
  // It's 20:00 on day 2, and 240 kg will last 48 hours.
  expect coal_gone_at(uneventful(240_000)) == hour(4, 20)
  expect coal_gone_at(uneventful(1_000_000)) == hour(11, 4)  // That's the last morning.
  expect coal_gone_at(uneventful(1_100_000)) is none
  expect coal_gone_at(Diary {}) is none
}

test "the forecast goes by the last day alone, in which nothing may have been burned" {
  var diary = uneventful(240_000)
  for edit entry in diary.entries[..5] { entry.coal = 1_400_000 }
  expect coal_gone_at(diary) == hour(4, 20)

  for edit entry in diary.entries[5..] { entry.coal = 240_000 }
  expect coal_gone_at(diary) is none
}
