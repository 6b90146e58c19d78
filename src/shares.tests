test "a share that comes out whole isn't raised" {
  expect share_of(1000, 1, 4) == 250
  expect share_of(1000, 3, 3) == 1000
}

test "any fraction of a newton is rounded up" {
  expect share_of(1000, 1, 3) == 334
  expect share_of(1000.001, 1, 4) == 251
  expect share_of(0.001, 1, 1_000_000) == 1
}

test "no weight or no parts is no share" {
  expect share_of(0, 1, 4) == 0
  expect share_of(1000, 0, 4) == 0
}

test "the largest numbers don't overflow" {
  most = Int.max_value()
  expect share_of(Force.units(most), most, most) == 9_223_372_036_854_776
  expect share_of(Force.units(most), most, i128(most) * 4) == 2_305_843_009_213_694
}
