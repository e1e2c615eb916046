import ./crossing { Call }
import ./dive { Dive }
import ./helpers { all_long, any_note_of, scales }
import ./song { Pitch, Rhythm, Song, Tune }
import ./survey { Survey }

fn one_pitch(pitch: Pitch) -> Tune { List.filled(12, pitch) }

// Plays as a careful person might, by starting each note well inside the gold.
fn notes_heard_with_care(water: Crossing, tune: Tune, rhythm: Rhythm) -> Int {
  chart = Survey(water)
  var dive = Dive(water, Song(tune, rhythm))
  while not dive.is_over() {
    is_safe = dive.next_note() is some(note)
      and chart.gold_for([note]).any(((from, to)) => from + 100 <= dive.now <= to - 100)
    if is_safe { dive.advance(0, :pressed) }
    dive.advance(20, :up)
  }

  dive.heard().notes.size
}

test "a whole song can get over every crossing, whether it's low, high, both or long" {
  set_time_limit(120s)
  water = route[each(0..5)]
  for tune in [one_pitch(0), one_pitch(7), scales] {
    expect notes_heard_with_care(water, tune, song.usual_rhythm) == 12
    expect notes_heard_with_care(water, tune, all_long) == 12
  }
}

// Each note is given the pitch that has to wait longest. A note that starts sooner never holds up a
// later one, so if this song fits then every song does. Taps wait no longer in any other rhythm.
test "every song that can be written can get over every crossing whole" {
  set_time_limit(120s)
  chart = Survey(route[each(0..5)])
  var free_at = 0
  for place in 0..12 {
    var latest_end = 0
    for pitch in 0..8 {
      note = Song(one_pitch(pitch)).notes[place]
      starts = chart.gold_for([note])
        .filter(((from, to)) => max(free_at, from + 100) <= to - 100)
        .map(((from, _)) => max(free_at, from + 100))
      expect not starts.is_empty()
      latest_end = max(latest_end, starts[0] + note.length_ms())
    }

    free_at = latest_end
  }
}

// The gold is worked out, and proved, only at each tenth of a second. This tries every
// millisecond.
test "a note that's sung in the gold is heard, but for two pitches and 17 ms under the ice" {
  set_time_limit(5m)
  var misses = List<(Int, Int, Int)>()
  for leg, water in route {
    chart = Survey(water)
    golds = List.filled_by(8, pitch => chart.gold_for([any_note_of(pitch)]))
    for ms in 0..water.dive_ms() {
      rays = water.rays_at(ms)
      for pitch in 0..8 {
        if not golds[pitch].any(((from, to)) => from <= ms <= to) { continue }
        call = Call { note: any_note_of(pitch), sung_at: u32(ms), rays }
        if water.heard_at(call) is none { misses.push((leg, pitch, ms)) }
      }
    }
  }

  expect misses == List.filled_by(17, i => 10_769 + i).flat_map(ms => [(4, 4, ms), (4, 5, ms)])
}

test "whichever pitches a song has, there's gold after its dive" {
  set_time_limit(120s)
  chart = Survey(route[each(0..5)])
  for pitches in 1..256 {
    notes = Song(scales).notes.filter(note => ((pitches >> note.pitch) & 1) == 1)
    expect not chart.gold_for(notes).is_empty()
  }
}

test "holding the button from the surface loses most of the song" {
  var dive = Dive(route[each(0..5)], Song(scales))
  dive.advance(30_000, :held)
  expect dive.heard().notes.size < 6
}

test "each sea meets the next" {
  for i in 1..route.size {
    expect route[i - 1].sea.seabed.last() == route[i].sea.seabed.first()
    expect route[i - 1].sea.channel.last() == route[i].sea.channel.first()
  }
}

test "no whale swims into the seabed" {
  for water in route {
    expect water.sea.listener_depth + 300 < water.sea.seabed[sea.listener_column]
    for ms in 0..water.dive_ms() by 100 {
      singer = water.singer_at(ms)
      expect singer.depth + 300 < water.sea.seabed[singer.x / sea.column_width]
    }
  }
}
