// Whole journeys that are played from a list of presses.
import ./fairness
import ./helpers { all_long, nth_rhythm, scales }
import ./journey { Journey, Route }
import ./oceans { Ocean }
import ./song { Rhythm, Song, Tune }
import ./survey { Survey }

// When the button goes down and up during one dive.
type Presses = List<(Int, Int)>

fn notes_across(
  route: Route,
  tune: Tune,
  presses: [Presses],
  rhythm: Rhythm = song.usual_rhythm,
) -> Int {
  var journey = Journey(route, Song(tune, rhythm))
  for dive_presses in presses {
    for (down, up) in dive_presses {
      journey.advance(u16(down - journey.dive.now), :up)
      journey.advance(u16(up - down), :pressed)
    }

    journey.advance(40_000, :up)
    if not journey.has_crossed() { return 0 }
    journey.pass_on()
  }

  journey.dive.heard().notes.size
}

fn earliest_taps(chart: Survey) -> Presses { fairness.earliest_taps(chart).map(ms => (ms, ms)) }

fn latest_taps(chart: Survey) -> Presses {
  var taps = Presses(), next_at = 99_000
  for (from, to) in reverse fairness.safe_stretches(chart) {
    for tenth in reverse from / 100..=to / 100 {
      if taps.size == 12 { break }
      if tenth * 100 + song.usual_length_ms(11 - taps.size) > next_at { continue }
      next_at = tenth * 100
      taps.insert(0, (next_at, next_at))
    }
  }

  taps
}

fn holds_through_the_gold(chart: Survey) -> Presses {
  chart.gold_for(Song(scales).notes)
    .filter(((from, to)) => to - from >= 400)
    .map(((from, to)) => (from + 100, to - 100))
}

const songs: List<Tune> = [
  [0, 0, 0, 0, 0, 0, 0, 0, 0, 0, 0, 0],
  [7, 7, 7, 7, 7, 7, 7, 7, 7, 7, 7, 7],
  [0, 7, 0, 7, 0, 7, 0, 7, 0, 7, 0, 7],
]

// The earliest taps get each song over every ocean. So do two other ways of playing.
test "presses that get a whole song over one ocean seldom get seven notes over the next" {
  set_time_limit(10m)

  // For each way and song, how many oceans let the last one's presses through.
  var too_alike = List.filled(3, [0; 3])
  for number in 1..=999 {
    route = Ocean.numbered(number).route()
    next = Ocean.numbered(number % 999 + 1).route()
    charts = route.map(water => Survey(water))
    ways = [charts.map(earliest_taps), charts.map(latest_taps), charts.map(holds_through_the_gold)]
    for way, presses in ways {
      for i, tune in songs {
        expect (number, way, notes_across(route, tune, presses)) == (number, way, 12)
        if notes_across(next, tune, presses) > 6 { too_alike[way][i] += 1 }
      }
    }
  }

  expect too_alike.all(counts => counts.all(count => count <= 99))
}

test "a song of twelve long notes crosses every ocean whole, by taps at safe tenths" {
  set_time_limit(10m)
  for number in 1..=999 {
    route = Ocean.numbered(number).route()
    taps = route.map(water => earliest_taps(Survey(water)))
    expect (number, notes_across(route, songs[2], taps, all_long)) == (number, 12)
  }
}

// At their full lengths, only seven long notes would fit at the safe tenths of its last crossing.
test "the same taps get every rhythm across Ocean 52 whole" {
  set_time_limit(2m)
  route = Ocean.numbered(52).route()
  taps = route.map(water => earliest_taps(Survey(water)))
  rhythms = List.filled_by(512, nth_rhythm)
  expect Set.of(rhythms).size == 512
  for rhythm in rhythms { expect notes_across(route, scales, taps, rhythm) == 12 }
}
