test "a share that comes out whole isn't raised" {
  expect share_of(1000, 100, 1, 4) == 250
  expect share_of(1000, 100, 3, 3) == 1000
}

test "any fraction of a newton is rounded up" {
  expect share_of(1000, 100, 1, 3) == 334
  expect share_of(1000.001, 100, 1, 4) == 251
  expect share_of(0.001, 100, 1, 1_000_000) == 1
}

test "no weight or no parts is no share" {
  expect share_of(0, 100, 1, 4) == 0
  expect share_of(1000, 100, 0, 4) == 0
}

test "the largest numbers don't overflow" {
  most = Int.max_value()
  expect share_of(Force.units(most), 100, most, most) == 9_223_372_036_854_776
  expect share_of(Force.units(most), 100, most, i128(most) * 4) == 2_305_843_009_213_694
}

test "a percentage is applied before the one rounding" {
  expect share_of(10, 150, 1, 3) == 5
  expect share_of(1, 150, 2, 3) == 1
  expect share_of(3000, 50, 2, 3) == 1000
  expect share_of(0.001, 1, 1, 1) == 1
  expect share_of(100.001, 1, 1, 1) == 2
}

test "the largest percentage of the largest numbers is exact" {
  most = Int.max_value()
  expect share_of(Force.units(most), 1000, most, most) == 92_233_720_368_547_759
  expect share_of(9e15, 1000, most, i128(most) * 3) == 30_000_000_000_000_000
  expect share_of(9e15, 1000, most, i128(most) * 3 - 1) == 30_000_000_000_000_001
}
