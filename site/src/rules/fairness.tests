import ./atlantic

test "twelve notes fit at the safe tenths of The Gale" {
  chart = Survey(atlantic.route[3])
  expect safe_stretches(chart) == [(3600, 6200), (8900, 9500), (16_900, 18_500)]
  expect earliest_taps(chart)
    == [3600, 4000, 4400, 4800, 5600, 6000, 8900, 9300, 16_900, 17_300, 17_700, 18_100]
}

test "only ten fit at those of The Shipping Lane" {
  chart = Survey(atlantic.route[2])
  expect safe_stretches(chart) == [(3000, 4300), (10_200, 10_800), (18_500, 20_200)]
  expect earliest_taps(chart).size == 10
}
