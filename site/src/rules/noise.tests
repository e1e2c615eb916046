const passing_ship = [Noise { racket: :ship, loudest_at: 10_000 }]

test "a ship grows louder as it comes, and fades as it goes" {
  levels = [0, 8000, 10_000, 12_000, 20_000].map(ms => level(passing_ship, 0, ms))
  expect levels == [62, 86, 102, 86, 62]
}

test "a ship covers low notes best, and a squall covers high ones" {
  squall = [Noise { racket: :squall, loudest_at: 10_000 }]
  expect level(passing_ship, 7, 10_000) == 88
  expect level(squall, 7, 10_000) == 102 and level(squall, 0, 10_000) == 88
}

test "the loudest racket is named, and none is in a calm sea" {
  noises = [Noise { racket: :ice, loudest_at: 9000 }, passing_ship[0]]
  expect loudest(noises, 0, 9000) == :ice and loudest(noises, 0, 10_000) == :ship
  expect loudest(noises, 0, 0) is none and loudest([], 0, 0) is none
}
