// What makes a crossing fair: it has room for a whole song at moments that forgive a slip of 0.2 s.
import ./crossing { Call, Crossing }
import ./dive { Dive }
import ./song { Note, Pitch }
import ./survey { Survey, step_ms }

const margin_ms = 200

// A note's place and length make no difference to whether it's heard, so these stand for all notes.
pub const one_of_each_pitch = List.filled_by(8, pitch => Note { place: 0, pitch })

// A tenth of a second is safe if a note of any pitch would be heard when begun at each tenth within
// 0.2 s of it.
spec fn is_safe(water: Crossing, ms: Int) -> Bool {
  ms % 100 == 0 and every near in ms - 200..=ms + 200 {
    if near % 100 == 0 { carries_any_pitch(water, near) }
  }
}

spec fn carries_any_pitch(water: Crossing, ms: Int) -> Bool {
  every pitch: Pitch { survey.would_be_heard(water, any_note_of(pitch), ms) }
}

// This one stands for every note of its pitch, as `only_pitch_matters` proves that it can.
spec fn any_note_of(pitch: Pitch) -> Note { Note { place: 0, pitch } }

// A note that's begun at a safe tenth is heard, whatever its pitch and whatever else is sung. So
// any song can cross where there's room for twelve such taps, and they needn't each be tried.
pub proof fn a_safe_tap_is_heard(dive: Dive, index: Size) {
  require dive.is_over() and index < dive.calls.size
  claim if is_safe(dive.crossing, dive.calls[index].sung_at) {
    dive.heard().notes.has(dive.song.notes[index])
  }

  call = dive.calls[index]
  only_pitch_matters(dive.crossing, call)
}

proof fn only_pitch_matters(water: Crossing, call: Call) {
  claim if call.rays == water.rays_at(call.sung_at) and carries_any_pitch(water, call.sung_at) {
    survey.would_be_heard(water, any_note_of(call.note.pitch), call.sung_at)
      and any ray in call.rays { water.is_audible(call, ray) }
  }
}

// The stretches of safe tenths, as their first and last milliseconds.
pub fn safe_stretches(chart: Survey) -> List<(Int, Int)> {
  chart.gold_for(one_of_each_pitch)
    .map(((from, to)) => (from + margin_ms, to - margin_ms))
    .filter(((from, to)) => from <= to)
}

// When to tap each note of a whole song, in any rhythm: at the earliest safe tenth at which a tap
// would begin it. If there's no room for them all, it has just those that fit.
pub fn earliest_taps(chart: Survey) -> List<Int> {
  var taps = List<Int>(), free_at = 0
  for (from, to) in safe_stretches(chart) {
    for ms in from..=to by step_ms {
      if taps.size == song.full_length or ms < free_at { continue }
      free_at = ms + song.usual_length_ms(taps.size)
      taps.push(ms)
    }
  }

  taps
}
