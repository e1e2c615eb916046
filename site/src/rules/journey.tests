import ./atlantic
import ./dive { Fate }
import ./helpers { easy_crossing, long_1_and_7, places, scales }
import ./noise { Noise }
import ./tunes

// In the first two seas, ice drowns the notes that arrive from about 2.2 s to 3.8 s.
fn icy_journey() -> Journey {
  icy = easy_crossing([Noise { racket: :ice, loudest_at: 3000 }])
  Journey([icy, icy, easy_crossing()], Song(scales))
}

test "each whale sings only what it heard, without the gaps" {
  var journey = icy_journey()
  for _ in 0..3 {
    journey.advance(14_000, :held)
    journey.pass_on()
  }

  expect journey.versions().map(places) == [
    [0, 1, 2, 3, 4, 5, 6, 7, 8, 9, 10, 11],
    [0, 4, 5, 6, 7, 8, 9, 10, 11],
    [0, 8, 9, 10, 11],
    [0, 8, 9, 10, 11],
  ]
}

test "a song can't be passed on while it's still being sung, or if none of it was heard" {
  var journey = icy_journey()
  journey.advance(4000, :held)
  journey.pass_on()
  expect journey.passed.is_empty()

  journey.dive_again()
  journey.advance(14_000, :up)
  journey.pass_on()
  expect journey.dive.is_over() and journey.passed.is_empty()
}

test "two tries don't add up" {
  var journey = icy_journey()
  journey.advance(14_000, :held)
  journey.dive_again()
  journey.advance(9500, :up)
  journey.advance(4000, :held)
  journey.pass_on()
  expect places(journey.dive.song) == [0, 1]
}

test "a whale that has lost the first two notes sings the rest at their own lengths" {
  var journey = Journey(atlantic.route, Song(tunes.presets[2].tune, long_1_and_7))
  journey.advance(2200, :up)
  journey.advance(6000, :held)
  journey.advance(20_000, :up)
  expect journey.dive.fates() == [Fate.astray, Fate.astray] + List.filled(10, Fate.heard)

  journey.pass_on()
  journey.advance(6800, :up)
  journey.advance(2800, :held)
  expect journey.dive.calls.map(call => (call.note.place + 1, Int(call.sung_at)))
    == [(3, 6800), (4, 7180), (5, 7940), (6, 8320), (7, 8700), (8, 9460)]
}

type Move = swim(u8) | sing(u8) | finish | dive_again | pass_on

test "however it's played, each version is the one before with some notes left out" (
  moves: List<Move>,
) {
  var journey = icy_journey()
  for move in moves[..min(moves.size, 20)] {
    match move {
      :swim(ticks) => journey.advance(u16(ticks) * 10, :up)
      :sing(ticks) => journey.advance(u16(ticks) * 10, :held)
      :finish => journey.advance(14_000, :up)
      :dive_again => journey.dive_again()
      :pass_on => journey.pass_on()
    }
  }

  versions = journey.versions()
  for i in 1..versions.size {
    expect versions[i].notes == versions[i - 1].notes.filter(note => versions[i].notes.has(note))
  }
}
