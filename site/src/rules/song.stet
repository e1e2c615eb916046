// A song, and what it means for one song to be what's left of another.

pub const full_length = 12
pub const phrase_length = 4
pub const beat_ms = 380

// A note's position in the original song. It keeps that, however many notes around it are lost.
pub type Place = Int where 0 <= it < full_length

// A step of the whales' scale, from the lowest to the highest.
pub type Pitch = Int where 0 <= it <= 7

// The pitches of a whole song, one for each place.
pub type Tune = List<Pitch> where it.size == full_length

// A short note has one beat, and a long one has two.
pub type Beats = Int where 1 <= it <= 2

// The lengths of a whole song's notes, one for each place. The last of each phrase is always long.
pub type Rhythm = List<Beats>
  where it.size == full_length and it[3] == 2 and it[7] == 2 and it[11] == 2

pub const usual_rhythm: Rhythm = [1, 1, 1, 2, 1, 1, 1, 2, 1, 1, 1, 2]

pub fn ends_phrase(place: Place) -> Bool { place % phrase_length == phrase_length - 1 }

// How long the note at this place is in the usual rhythm. No rhythm has it shorter.
pub fn usual_length_ms(place: Place) -> Int {
  claim result == usual_rhythm[place] * beat_ms

  if ends_phrase(place) { 2 * beat_ms } else { beat_ms }
}

pub data Note { place: Place, pitch: Pitch, beats: Beats = 1 }
  where beats == 2 or not ends_phrase(place)

pub fn Note.length_ms(self) -> Int {
  claim result >= usual_length_ms(@place) >= beat_ms

  @beats * beat_ms
}

pub type Song { pub readonly notes: List<Note> }
  // The notes are in their original order, and none is there twice.
  claim every later in 0..@notes.size {
    every earlier in 0..later { @notes[earlier].place < @notes[later].place }
  }

pub fn Song.new(tune: Tune, rhythm: Rhythm = usual_rhythm) -> Song {
  claim result.notes.size == full_length
  claim every place in 0..full_length {
    result.notes[place] == Note { place, pitch: tune[place], beats: rhythm[place] }
  }

  Song {
    notes: List.filled_by(full_length, place => Note {
      place,
      pitch: tune[place],
      beats: rhythm[place],
    }),
  }
}

// When the note at this index begins, if the song is played straight through.
pub fn Song.start_ms(self, index: Size) -> Int { @notes[..index].sum(note => note.length_ms()) }

// Whether it has a note that the player made long.
pub fn Song.has_note_made_long(self) -> Bool {
  claim result == any note in @notes { note.beats > usual_rhythm[note.place] }
  claim result or every note in @notes { note.beats == usual_rhythm[note.place] }

  @notes.any(note => note.beats == 2 and not ends_phrase(note.place))
}

// The song with only those of its notes that are among `wanted`. That list can be in any order and
// can repeat itself, as sounds that come by many paths do.
pub fn Song.only(self, wanted: [Note]) -> Song {
  claim result.notes == @notes.filter(note => wanted.has(note))

  Song { notes: @notes.filter(note => wanted.has(note)) }
}

pub fn Song.is_part_of(self, other: Song) -> Bool {
  claim result == every i in 0..@notes.size {
    any j in 0..other.notes.size { @notes[i] == other.notes[j] }
  }

  @notes.all(note => other.notes.has(note))
}
