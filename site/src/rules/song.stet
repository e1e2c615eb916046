// A song, and what it means for one song to be what's left of another.

pub const full_length = 12
pub const phrase_length = 4
pub const beat_ms = 380

// A note's position in the original song. It keeps that, however many notes around it are lost.
pub type Place = Int where 0 <= it < full_length

// A step of the whales' scale, from the lowest to the highest.
pub type Pitch = Int where 0 <= it <= 7

// The pitches of a whole song, one for each place.
pub type Tune = List<Pitch> where it.size == full_length

pub data Note { place: Place, pitch: Pitch }

// The last note of each phrase is held for two beats.
pub fn Note.length_ms(self) -> Int {
  claim result >= beat_ms

  if @place % phrase_length == phrase_length - 1 { 2 * beat_ms } else { beat_ms }
}

// When the note begins, if the song is played with a rest for every note that's missing.
pub fn Note.start_ms(self) -> Int { (@place + @place / phrase_length) * beat_ms }

pub type Song { pub readonly notes: List<Note> }
  // The notes are in their original order, and none is there twice.
  claim every later in 0..@notes.size {
    every earlier in 0..later { @notes[earlier].place < @notes[later].place }
  }

pub fn Song.new(tune: Tune) -> Song {
  claim result.notes.size == full_length
  claim every place in 0..full_length { result.notes[place] == Note { place, pitch: tune[place] } }

  Song { notes: List.filled_by(full_length, place => Note { place, pitch: tune[place] }) }
}

// The song with only those of its notes that are among `wanted`. That list can be in any order and
// can repeat itself, as sounds that come by many paths do.
pub fn Song.only(self, wanted: [Note]) -> Song {
  claim result.notes == @notes.filter(note => wanted.has(note))

  Song { notes: @notes.filter(note => wanted.has(note)) }
}

pub fn Song.is_part_of(self, other: Song) -> Bool {
  claim result == every i in 0..@notes.size {
    any j in 0..other.notes.size { @notes[i] == other.notes[j] }
  }

  @notes.all(note => other.notes.has(note))
}
