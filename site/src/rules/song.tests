import ./helpers { scales }

test "notes that come late or come twice are kept once, in the song's order" {
  song = Song(scales)
  arrived = [9, 2, 9, 0, 2, 2].map(place => song.notes[place])
  expect song.only(arrived).notes.map(note => note.place) == [0, 2, 9]
}

test "a note that isn't in the song can't get into it" {
  expect Song(scales).only([Note { place: 0, pitch: 5 }]).notes.is_empty()
}

test "each note starts when the one before it ends" {
  notes = Song(scales).notes
  expect notes[0].start_ms() == 0 and notes[4].start_ms() == 1900
  for i in 1..notes.size {
    expect notes[i].start_ms() == notes[i - 1].start_ms() + notes[i - 1].length_ms()
  }
}
