fn keep(edit patch: Patch, is_damp: Bool, minutes: Int) {
  for _ in 0..minutes { patch = patch.after_minute(is_damp) }
}

test "mildew starts in the minute after eight damp hours" {
  var patch = Patch()
  keep(edit patch, true, 480)
  expect patch.growth == 0
  keep(edit patch, true, 1)
  expect patch.growth == 1
}

test "one dry minute in every eight hours keeps a wall clean for a week" {
  var patch = Patch()
  for _ in 0..21 {
    keep(edit patch, true, 479)
    keep(edit patch, false, 1)
  }

  expect patch.growth == 0
}

test "a patch turns black after five more damp days, and stays so" {
  var patch = Patch()
  keep(edit patch, true, 480 + 5 * 1440 - 1)
  expect patch.growth == fully_grown - 1
  keep(edit patch, true, 100)
  expect patch.growth == fully_grown
}

test "drying stops mildew, but leaves its stain" {
  var patch = Patch()
  keep(edit patch, true, 600)
  keep(edit patch, false, 600)
  keep(edit patch, true, 400)
  expect patch.growth == 120
}
