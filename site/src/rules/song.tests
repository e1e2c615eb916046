import ./helpers { long_1_and_7, scales }

test "notes that come late or come twice are kept once, in the song's order" {
  song = Song(scales)
  arrived = [9, 2, 9, 0, 2, 2].map(place => song.notes[place])
  expect song.only(arrived).notes.map(note => note.place) == [0, 2, 9]
}

test "a note that isn't in the song can't get into it" {
  expect Song(scales).only([Note { place: 0, pitch: 5 }]).notes.is_empty()
}

test "each note starts when the one before it ends" {
  song = Song(scales)
  expect song.start_ms(0) == 0 and song.start_ms(4) == 1900
  for i in 1..song.notes.size {
    expect song.start_ms(i) == song.start_ms(i - 1) + song.notes[i - 1].length_ms()
  }
}

test "a long note puts off those after it by a beat" {
  expect List.filled_by(12, i => Song(scales, long_1_and_7).start_ms(i))
    == [0, 760, 1140, 1520, 2280, 2660, 3040, 3800, 4560, 4940, 5320, 5700]
}
