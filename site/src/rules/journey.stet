// A song's journey across the ocean, in which each whale that listens becomes the next to sing.
import ./crossing { Crossing }
import ./dive { Button, Dive }
import ./song { Rhythm, Song, Tune }

pub type Route = List<Crossing> where it.size >= 1

pub type Journey {
  pub readonly route: Route,
  pub readonly original: Song,
  // The dives whose notes have been passed on. One that was tried again isn't among them.
  pub readonly passed: List<Dive> = [],
  pub readonly dive: Dive,
}
  claim @passed.size < @route.size and identical(@dive.crossing, @route[@passed.size])
  // The first whale has the original, and each of the others has just what it heard.
  claim @dive.song == if @passed.last() is some(before) { before.heard() } else { @original }
  claim every i in 0..@passed.size {
    @passed[i].song == if i == 0 { @original } else { @passed[i - 1].heard() }
  }
  // No note is made up or changed on the way, and one that's been lost never comes back.
  claim @dive.song.is_part_of(@original)
  claim every earlier in @passed { @dive.song.is_part_of(earlier.heard()) }
  // Nothing is passed on while a note is still on its way, and no whale is left with nothing to
  // sing.
  claim every earlier in @passed { earlier.is_over() and not earlier.heard().notes.is_empty() }

pub fn Journey.new(take route: Route, take original: Song) -> Journey {
  claim result.original == original and result.passed.is_empty() and result.dive.calls.is_empty()
  claim identical(result.route, route) and result.dive.now == 0

  Journey { dive: Dive(route[0], original), route, original }
}

// Only the dive changes, and it does so just as `Dive.advance` promises.
pub fn Journey.advance(edit self, ms: u16, button: Button) {
  claim identical(self, Journey { ..old self, dive: @dive })
  claim (old @dive).after(ms, button) == some(@dive)

  @dive.advance(ms, button)
}

// The same whale starts over. Its listener keeps nothing from the last try.
pub fn Journey.dive_again(edit self) {
  claim @dive.calls.is_empty() and @dive.now == 0 and @dive.song == old @dive.song
  claim identical(self, Journey { ..old self, dive: @dive })

  @dive = Dive(@dive.crossing, @dive.song)
}

pub fn Journey.is_last_crossing(self) -> Bool {
  claim result == (@route.get(@passed.size + 1) is none)

  @passed.size == @route.size - 1
}

// Whether the dive is over, and some of the song got through.
pub fn Journey.has_crossed(self) -> Bool {
  claim result
    == (@dive.is_over() and any call in @dive.calls { @dive.crossing.has_heard(call, @dive.now) })

  @dive.is_over() and not @dive.heard().notes.is_empty()
}

// Makes the listener the singer. This does nothing until the song has crossed, or at the last
// whale.
pub fn Journey.pass_on(edit self) {
  claim if old (@has_crossed() and not @is_last_crossing()) {
    @dive.song == old @dive.heard()
      and @passed.size == old @passed.size + 1
      and @original == old @original
      and @passed == old (@passed + [@dive])
      and identical(@route, old @route)
      and @dive.calls.is_empty()
      and @dive.now == 0
  } else {
    identical(self, old self)
  }

  if not @has_crossed() or @is_last_crossing() { return }
  next = Dive(@route[@passed.size + 1], @dive.heard())
  @passed.push(replace(edit @dive, next))
}

// The song as each whale so far has had it, from the first singer to the latest listener.
pub fn Journey.versions(self) -> List<Song> {
  claim result.size == @passed.size + 2
  claim result[0] == @original and result[result.size - 1] == @dive.heard()
  claim every i in 0..@passed.size { result[i + 1] == @passed[i].heard() }
  claim every i in 1..result.size { result[i].is_part_of(result[i - 1]) }
  claim result[result.size - 1].is_part_of(@original)

  [@original] + @passed.map(earlier => earlier.heard()) + [@dive.heard()]
}

// Passing a song on never changes which of its notes are long.
pub proof fn every_whale_has_the_rhythm(journey: Journey, tune: Tune, rhythm: Rhythm) {
  require journey.original == Song(tune, rhythm)
  claim every version in journey.versions() {
    every note in version.notes { note.length_ms() == rhythm[note.place] * song.beat_ms }
  }
}
