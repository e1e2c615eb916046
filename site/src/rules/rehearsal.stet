// A whale that sings by itself, to show how the game goes.
import ./crossing { Crossing }
import ./dive { Dive }
import ./song { Song }
import ./survey

// It rests between notes, so that the song lasts for most of the dive.
const rest_ms = 330

// The first dive is already under way, so that there's something to see at once.
pub fn start(water: Crossing, song: Song) -> Dive {
  var dive = Dive(water, song)
  for _ in 0..55 { carry_on(edit dive, song, 100) }
  dive
}

// At the surface it starts again, with `song`.
pub fn carry_on(edit dive: Dive, song: Song, ms: u16) {
  if dive.now >= dive.crossing.dive_ms() { dive = Dive(dive.crossing, song) }
  if dive.now >= dive.voice_free_at() + rest_ms and survey.is_good_moment(dive, :pressed) {
    dive.advance(0, :pressed)
  }

  dive.advance(ms, :up)
}
