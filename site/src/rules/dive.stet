// One whale's dive: which notes it has sung, and which of them its listener has heard.
import ./crossing { Call, Crossing }
import ./noise { Racket }
import ./rays
import ./sea
import ./song { Note, Pitch, Song }

// What has become of a note. It's `drowned(none)` if it arrived too faint for even a calm sea.
pub type Fate = waiting | traveling | heard | drowned(Racket?) | seabed | astray | unsung

// The button that makes the whale sing. It's `pressed` if it has only now gone down, and `held` if
// it was down already.
pub type Button = up | pressed | held
pub type Down = Button where it != :up

pub type Dive {
  pub readonly crossing: Crossing,
  pub readonly song: Song,
  pub readonly calls: List<Call> = [],
  // The milliseconds since the whale left the surface.
  pub readonly now: Int = 0,
}
  claim @now >= 0
  // The whale sings the notes that it knows in order, and neither skips nor repeats one.
  claim @calls.size <= @song.notes.size
  claim every i in 0..@calls.size { @calls[i].note == @song.notes[i] }
  // It sings only during the dive, and gives each note at least the time that it has in the usual
  // rhythm.
  claim every call in @calls { call.sung_at <= @now and call.sung_at < @crossing.dive_ms() }
  claim every i in 1..@calls.size {
    @calls[i].sung_at >= @calls[i - 1].sung_at + song.usual_length_ms(@calls[i - 1].note.place)
  }
  // Each note's rays were traced from where the whale was when it sang.
  claim every call in @calls { call.rays == @crossing.rays_at(call.sung_at) }

pub fn Dive.new(take crossing: Crossing, take song: Song) -> Dive { Dive { crossing, song } }

// Lets time pass. While the button is down, each note begins just as the last one ends, so the song
// is the same whatever the frame rate.
pub fn Dive.advance(edit self, ms: u16, button: Button) {
  spec is_prompt = button == :pressed and old (@now >= end_in_usual_rhythm(@calls))
  claim @now == old @now + ms
  claim identical(@crossing, old @crossing) and identical(@song, old @song)
  claim @calls.size >= old @calls.size and @calls[..old @calls.size] == old @calls
  claim if button == :up { @calls == old @calls }

  // A press is never ignored while the whale has a note left and its voice is free.
  claim if button != :up and old (@next_note() is not none and @voice_free_at() <= @now) {
    @calls.size > old @calls.size
  }

  // Nor is a new press that the usual rhythm would have had room for.
  claim if is_prompt and old @next_note() is not none { @calls.size > old @calls.size }

  // That one's note starts at once. Any other starts as soon as the one before it has ended.
  claim every i in old @calls.size..@calls.size {
    @calls[i].sung_at
      == if is_prompt and i == old @calls.size {
        old @now
      } else {
        max(old @now, end_of_singing(@calls, i))
      }
  }

  // Only the end of the song or of the dive leaves the whale silent while the button is held.
  claim if button != :up and @calls.size < @song.notes.size {
    silent_from = max(old @now, end_of_singing(@calls, @calls.size))
    silent_from > @now or silent_from >= @crossing.dive_ms()
  }

  end = @now + ms
  while button != :up and @next_note() is some(note) {
    invariant @now
      == if @calls.size == old @calls.size { old @now } else { @calls[@calls.size - 1].sung_at }

    sung_at = @next_start(button)
    if sung_at > end or sung_at >= @crossing.dive_ms() { break }
    @now = sung_at
    @calls.push(Call { note, sung_at: u32(sung_at), rays: @crossing.rays_at(sung_at) })
  }

  @now = end
}

// When the first `count` calls have been sung to their ends.
spec fn end_of_singing(calls: [Call], count: Int) -> Int {
  if count == 0 { 0 } else { calls[count - 1].sung_at + calls[count - 1].note.length_ms() }
}

// When the last call would have ended, if its note hadn't been made long.
spec fn end_in_usual_rhythm(calls: [Call]) -> Int {
  latest = calls.last() else return 0
  latest.sung_at + song.usual_rhythm[latest.note.place] * song.beat_ms
}

// The dive as `advance` would leave it. This is only for claims, which can't call a function that
// edits. It's never none, but the prover needs an optional to allow for a call that doesn't return.
pub fn Dive.after(self, ms: u16, button: Button) -> Dive? {
  var later = self
  later.advance(ms, button)
  later
}

// Two short frames leave the same notes, sung at the same moments, as one long one.
pub proof fn frame_rate_changes_nothing(dive: Dive, first: u16, second: u16, button: Button) {
  require Int(first) + second <= 65_535
  claim if dive.after(first, button) is some(midway)
      and midway.after(second, a_frame_later(button)) is some(jerky)
      and dive.after(first + second, button) is some(smooth) {
    jerky.calls == smooth.calls
  }

  if dive.after(first, button) is some(midway)
      and midway.after(second, a_frame_later(button)) is some(jerky)
      and dive.after(first + second, button) is some(smooth) {
    prove every i in 0..min(jerky.calls.size, smooth.calls.size) {
      jerky.calls[i] == smooth.calls[i]
    }
  }
}

spec fn a_frame_later(button: Button) -> Button {
  if button == :pressed { :held } else { button }
}

// In the usual rhythm a new press is no different from a held button, so it hurries no note.
pub proof fn the_usual_rhythm_is_never_hurried(dive: Dive, ms: u16) {
  require every note in dive.song.notes { note.beats == song.usual_rhythm[note.place] }
  claim if dive.after(ms, :pressed) is some(pressed) and dive.after(ms, :held) is some(held) {
    pressed.calls == held.calls
  }

  if dive.after(ms, :pressed) is some(pressed) and dive.after(ms, :held) is some(held) {
    prove end_in_usual_rhythm(dive.calls) == end_of_singing(dive.calls, dive.calls.size)
    prove every i in 0..min(pressed.calls.size, held.calls.size) {
      pressed.calls[i] == held.calls[i]
    }
  }
}

// Taps that would sing a song in one rhythm sing it at the same moments in any other.
pub proof fn rhythm_never_delays_a_tap(one: Dive, other: Dive) {
  require are_in_step(one, other)
  claim if one.after(0, :pressed) is some(tapped)
      and other.after(0, :pressed) is some(also_tapped) {
    are_in_step(tapped, also_tapped)
  }
}

// The two dives have the same notes but for their lengths, and have begun them at the same moments.
spec fn are_in_step(one: Dive, other: Dive) -> Bool {
  identical(one.crossing, other.crossing)
    and one.now == other.now
    and one.song.notes.size == other.song.notes.size
    and one.calls.size == other.calls.size
    and every i in 0..one.song.notes.size { one.song.notes[i].place == other.song.notes[i].place }
    and every i in 0..one.calls.size { one.calls[i].sung_at == other.calls[i].sung_at }
}

// It's none once the song is finished, or the whale is back at the surface.
pub fn Dive.next_note(self) -> Note? {
  claim (result is none) == (@calls.size == @song.notes.size or @now >= @crossing.dive_ms())
  claim if result is some(note) { note == @song.notes[@calls.size] }

  if @now >= @crossing.dive_ms() { none } else { @song.notes.get(@calls.size) }
}

pub fn Dive.voice_free_at(self) -> Int {
  claim result == end_of_singing(@calls, @calls.size)

  latest = @calls.last() else return 0
  Int(latest.sung_at) + latest.note.length_ms()
}

// When the next note would begin if the button were down from now on. A new press needn't wait for
// the second beat of a note that was made long, since the oceans have room only for the usual
// rhythm, and any song has to be able to cross them.
pub fn Dive.next_start(self, button: Down) -> Int {
  latest = @calls.last() else return @now
  if button == :pressed and @now - latest.sung_at >= song.usual_length_ms(latest.note.place) {
    return @now
  }

  max(@now, @voice_free_at())
}

pub fn Dive.noise_now(self) -> Int { noise.level(@crossing.noises, @pitch_now(), @now) }

pub fn Dive.racket_now(self) -> Racket? { noise.loudest(@crossing.noises, @pitch_now(), @now) }

// The noise that matters is at the pitch of the next note, or of the last once they're all sung.
fn Dive.pitch_now(self) -> Pitch {
  @song.notes.get(min(@calls.size, @song.notes.size - 1))?.pitch else 0
}

// Whether there's nothing left to sing, and no sound is still on its way.
pub fn Dive.is_over(self) -> Bool {
  claim result
    == ((@calls.size == @song.notes.size or @now >= @crossing.dive_ms()) and every call in @calls {
      every ray in call.rays { call.sung_at + ray.end.ms <= @now }
    })

  @next_note() is none and @calls.all(call => call.is_spent(@now))
}

// Ending a dive never costs a note: no waiting or pressing could have brought the listener another.
pub proof fn nothing_comes_after_the_end(dive: Dive, ms: u16, button: Button, note: Note) {
  require dive.is_over()
  claim if dive.after(ms, button) is some(later) {
    later.is_over() and later.heard().notes.has(note) == dive.heard().notes.has(note)
  }
}

// The song as the listener has it so far.
pub fn Dive.heard(self) -> Song {
  // A note is in it just when it was sung, and one of its rays has arrived louder than the noise.
  claim every note: Note {
    result.notes.has(note)
      == any call in @calls { call.note == note and @crossing.has_heard(call, @now) }
  }

  claim result.is_part_of(@song)
  claim every note in result.notes { @song.notes[..@calls.size].has(note) }

  @song.only(@calls.filter(call => @crossing.has_heard(call, @now)).map(call => call.note))
}

// Nothing is heard through rock, from out of earshot, or over a louder noise.
pub proof fn heard_by_an_open_path(dive: Dive, note: Note) {
  require dive.heard().notes.has(note)
  claim any call in dive.calls {
    call.note == note and any ray in call.rays {
      rays.is_sound_path(dive.crossing.sea, dive.crossing.singer_at(call.sung_at), ray)
        and ray.end.x == sea.listener_x
        and call.sung_at + ray.end.ms <= dive.now
        and ray.ending is :arrived(loss)
        and every other in dive.crossing.noises {
          other.level(note.pitch, call.end_of(ray)) < crossing.loudness(note.pitch, loss)
        }
    }
  }
}

// What has become of the note at this index of the whale's song.
pub fn Dive.fate(self, index: Size) -> Fate {
  require index < @song.notes.size
  claim (result == :heard) == @heard().notes.has(@song.notes[index])

  // A note is called lost only once it can't be heard, and by a cause that one of its rays met.
  claim match result {
    :waiting => index >= @calls.size and @now < @crossing.dive_ms()
    :unsung => index >= @calls.size and @now >= @crossing.dive_ms()
    :heard => index < @calls.size
    :traveling => index < @calls.size and not @calls[index].is_spent(@now)
    :drowned(_) | :seabed | :astray => index < @calls.size
      and @calls[index].is_spent(@now)
      and is_cause_of_loss(result, @crossing, @calls[index])
  }

  // The chart draws a lost note as one ray, which has to tell the same story as the words.
  claim match result {
    :seabed => @calls[index].lost_ray().ending == :seabed
    :astray => @calls[index].lost_ray().ending == :astray
    :drowned(_) => @calls[index].lost_ray().ending is :arrived(_)
    else => true
  }

  call = @calls.get(index) else return if @next_note() is none { :unsung } else { :waiting }
  if @crossing.has_heard(call, @now) { return :heard }
  if not call.is_spent(@now) { return :traveling }

  ray = call.lost_ray()
  match ray.ending {
    :seabed => :seabed
    :astray => :astray
    :arrived(_) if crossing.carries(ray, call.note.pitch) =>
      :drowned(noise.loudest(@crossing.noises, call.note.pitch, call.end_of(ray)))
    :arrived(_) => :drowned(none)
  }
}

spec fn is_cause_of_loss(fate: Fate, water: Crossing, call: Call) -> Bool {
  arrives = any ray in call.rays { ray.ending is :arrived(_) }
  match fate {
    :drowned(none) => arrives
      and every ray in call.rays { not crossing.carries(ray, call.note.pitch) }

    // A racket gets the blame only for a ray that a calm sea would have let through.
    :drowned(some(racket)) => any ray in call.rays {
      crossing.carries(ray, call.note.pitch)
        and ray.ending is :arrived(loss)
        and any other in water.noises {
          other.racket == racket
            and other.level(call.note.pitch, call.end_of(ray))
              >= crossing.loudness(call.note.pitch, loss)
        }
    }
    :seabed => not arrives and 2 * call.rays.count(ray => ray.ending == :seabed) >= call.rays.size
    :astray => not arrives and 2 * call.rays.count(ray => ray.ending == :astray) >= call.rays.size
    else => false
  }
}

pub fn Dive.fates(self) -> List<Fate> {
  claim result.size == @song.notes.size and every i in 0..result.size { result[i] == @fate(i) }

  List.filled_by(@song.notes.size, index => @fate(index))
}
