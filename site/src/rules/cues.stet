// The moments of a dive that make a sound.
import ./dive { Dive }
import ./song { Note }

pub type Cue = sung(Note) | heard(Note) | buried(Note)

// What has happened since the dive had that many calls, at that time. A note is heard only when its
// first ray arrives, so its echoes make no cue.
pub fn since(dive: Dive, calls_before: Size, ms_before: Int) -> List<Cue> {
  var cues = List<Cue>()
  for i, call in dive.calls {
    if i >= calls_before { cues.push(:sung(call.note)) }
    if dive.crossing.heard_at(call) is some(first) and ms_before < first <= dive.now {
      cues.push(:heard(call.note))
    }

    if not call.is_spent(ms_before) and dive.fate(i) == :seabed { cues.push(:buried(call.note)) }
  }

  cues
}
