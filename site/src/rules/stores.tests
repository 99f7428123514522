test "the last shovelful is short, and then there's nothing" {
  var coal = Coal()
  expect coal.burn(winter_coal_grams - 5) == winter_coal_grams - 5
  expect coal.burn(20) == 5
  expect coal.burn(20) == 0
}

test "when the quilts run out, one has to come down before another goes up" {
  var quilts = Quilts()
  for cell in 0..=quilt_count { quilts.hang(cell) }
  expect quilts.spare == 0 and not quilts.hung[quilt_count]

  quilts.take_down(3)
  quilts.hang(quilt_count)
  expect quilts.hung[quilt_count] and not quilts.hung[3]
}
