import ./crossing { Crossing }
import ./helpers { easy_crossing, scales }
import ./song { Song }

// Sings two notes, and gathers the cues of frames that each last `frame_ms`.
fn cues_of_two_notes(water: Crossing, frame_ms: u16) -> List<Cue> {
  var dive = Dive(water, Song(scales)), cues = List<Cue>()
  while dive.now < 5000 {
    (calls, ms) = (dive.calls.size, dive.now)
    dive.advance(frame_ms, dive.calls.size < 2)
    cues.extend(since(dive, calls, ms))
  }

  cues
}

const first = Note { place: 0, pitch: 0 }
const second = Note { place: 1, pitch: 1 }

test "each note is sung once and heard once, whatever the frame rate" {
  expect cues_of_two_notes(easy_crossing(), each(1, 16, 250))
    == [:sung(first), :sung(second), :heard(first), :heard(second)]
}

test "a note that dies against the seabed is never heard" {
  var walled = easy_crossing()
  walled.sea.seabed[100] = 0
  expect cues_of_two_notes(walled, each(1, 16, 250))
    == [:sung(first), :sung(second), :buried(first), :buried(second)]
}
