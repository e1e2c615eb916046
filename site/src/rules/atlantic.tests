import ./dive { Dive }
import ./helpers { scales }
import ./song { Pitch, Song, Tune }
import ./survey { Survey }

fn one_pitch(pitch: Pitch) -> Tune { List.filled(12, pitch) }

// Plays as a careful person might, by starting each note well inside a window.
fn notes_heard_with_care(water: Crossing, tune: Tune) -> Int {
  chart = Survey(water)
  var dive = Dive(water, Song(tune))
  while not dive.is_over() {
    is_safe = dive.next_note() is some(note)
      and chart.windows(note).any(((from, to)) => from + 100 <= dive.now <= to - 100)
    dive.advance(0, is_safe)
    dive.advance(20, false)
  }

  dive.heard().notes.size
}

test "a whole song can get over every crossing, whether it's low, high or both" {
  set_time_limit(120s)
  water = route[each(0..5)]
  for tune in [one_pitch(0), one_pitch(7), scales] {
    expect notes_heard_with_care(water, tune) == 12
  }
}

test "holding the button from the surface loses most of the song" {
  var dive = Dive(route[each(0..5)], Song(scales))
  dive.advance(30_000, true)
  expect dive.heard().notes.size < 6
}

test "each sea meets the next" {
  for i in 1..route.size {
    expect route[i - 1].sea.seabed.last() == route[i].sea.seabed.first()
    expect route[i - 1].sea.channel.last() == route[i].sea.channel.first()
  }
}

test "no whale swims into the seabed" {
  for water in route {
    expect water.sea.listener_depth + 300 < water.sea.seabed[sea.listener_column]
    for ms in 0..water.dive_ms() by 100 {
      singer = water.singer_at(ms)
      expect singer.depth + 300 < water.sea.seabed[singer.x / sea.column_width]
    }
  }
}
