import ./atlantic
import ./crossing { Crossing }
import ./dive { Fate }
import ./helpers { easy_crossing, scales }
import ./song { Song }
import ./tunes

// Sings two notes, and gathers the cues of frames that each last `frame_ms`.
fn cues_of_two_notes(water: Crossing, frame_ms: u16) -> List<Cue> {
  var dive = Dive(water, Song(scales)), cues = List<Cue>()
  while dive.now < 5000 {
    (calls, ms) = (dive.calls.size, dive.now)
    dive.advance(frame_ms, if dive.calls.size < 2 { :held } else { :up })
    cues.extend(since(dive, calls, ms))
  }

  cues
}

const first = Note { place: 0, pitch: 0 }
const second = Note { place: 1, pitch: 1 }

test "each note is sung once and heard once, whatever the frame rate" {
  expect cues_of_two_notes(easy_crossing(), each(1, 16, 250))
    == [:sung(first), :sung(second), :heard(first), :heard(second)]
}

test "a note that dies against the seabed is never heard" {
  var walled = easy_crossing()
  walled.sea.seabed[100] = 0
  expect cues_of_two_notes(walled, each(1, 16, 250))
    == [:sung(first), :sung(second), :buried(first), :buried(second)]
}

// Sings one note, and returns its fate and each millisecond at which it thuds.
fn thuds(leg: Size, sung_at: u16) -> (Fate, List<Int>) {
  var trial = Journey([atlantic.route[leg]], Song(tunes.presets[0].tune)), moments = List<Int>()
  trial.advance(sung_at, :up)
  trial.advance(0, :held)
  for _ in 0..8000 {
    for cue in advance(edit trial, 1, :up) {
      if cue is :buried(_) { moments.push(trial.dive.now) }
    }
  }

  (trial.dive.fate(0), moments)
}

test "a note thuds as it's seen to hit the seabed, and only if that's how it's lost" {
  set_time_limit(120s)
  expect thuds(3, 2000) == (:seabed, [2905])
  expect thuds(1, 11_600) == (:seabed, [12_956])
  expect thuds(1, 17_000) == (:heard, [])
  expect atlantic.route[1].rays_at(17_000).count(ray => ray.ending == :seabed) == 5
}
