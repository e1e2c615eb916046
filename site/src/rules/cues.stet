// The moments of a dive that make a sound.
import ./crossing { Call }
import ./dive { Button, Dive }
import ./journey { Journey }
import ./song { Note }

pub type Cue = sung(Note) | heard(Note) | buried(Note)

// Lets time pass, and returns what there is to play.
pub fn advance(edit journey: Journey, ms: u16, button: Button) -> List<Cue> {
  spec before = old journey.dive
  claim journey.passed == old journey.passed and journey.original == old journey.original
  claim before.after(ms, button) == some(journey.dive)

  // Over any number of frames, the player hears just the notes that the listener has, once each.
  claim every note: Note {
    result.has(:heard(note))
      == (journey.dive.heard().notes.has(note) and not before.heard().notes.has(note))
  }

  claim every note in before.heard().notes { journey.dive.heard().notes.has(note) }
  claim every cue: Cue { times(result, cue) <= 1 }

  // The same goes for the notes that the singer has sung.
  claim every note: Note {
    result.has(:sung(note))
      == any call in journey.dive.calls[before.calls.size..] { call.note == note }
  }

  // A note thuds in the one frame that its moment falls in.
  claim every note: Note {
    result.has(:buried(note)) == any i in 0..journey.dive.calls.size {
      call = journey.dive.calls[i]
      call.note == note
        and has_thudded(call, journey.dive.now)
        and not (i < before.calls.size and has_thudded(call, before.now))
    }
  }

  (calls_before, ms_before) = (journey.dive.calls.size, journey.dive.now)
  journey.advance(ms, button)
  proof heard_notes_stay_heard(before, journey.dive)
  since(journey.dive, calls_before, ms_before)
}

proof fn heard_notes_stay_heard(before: Dive, later: Dive) {
  require identical(later.crossing, before.crossing) and later.now >= before.now
  require later.calls.size >= before.calls.size and later.calls[..before.calls.size] == before.calls
  claim every note in before.heard().notes { later.heard().notes.has(note) }

  prove every i in 0..before.calls.size {
    if before.crossing.has_heard(before.calls[i], before.now) {
      later.crossing.has_heard(later.calls[i], later.now)
    }
  }
}

// What has happened since the dive had that many calls, at that time. A note is heard only when its
// first ray arrives, so its echoes make no cue.
fn since(dive: Dive, calls_before: Size, ms_before: Int) -> List<Cue> {
  claim every cue: Cue { times(result, cue) <= 1 }
  claim every cue: Cue {
    result.has(cue)
      == any i in 0..dive.calls.size { is_news(cue, dive, i, calls_before, ms_before) }
  }

  var cues = List<Cue>()
  for i, call in dive.calls {
    invariant every cue: Cue { times(cues, cue) <= 1 }
    invariant every cue: Cue {
      cues.has(cue) == any earlier in 0..i { is_news(cue, dive, earlier, calls_before, ms_before) }
    }

    is_new = i >= calls_before
    if is_new { cues.push(:sung(call.note)) }
    if dive.crossing.heard_at(call) is some(first)
        and (is_new or ms_before < first)
        and first <= dive.now {
      cues.push(:heard(call.note))
    }

    if call.is_buried(dive.now) and (is_new or not call.is_buried(ms_before)) {
      cues.push(:buried(call.note))
    }
  }

  cues
}

// No ray arrives, most of them end on the seabed, and the last of those has done so by `ms`.
spec fn has_thudded(call: Call, ms: Int) -> Bool {
  2 * call.rays.count(ray => ray.ending == :seabed) > call.rays.size and every ray in call.rays {
    ray.ending == :astray or (ray.ending == :seabed and call.sung_at + ray.end.ms <= ms)
  }
}

// The thud can come before the note is marked lost, but the two never disagree.
pub proof fn only_the_seabed_thuds(dive: Dive, index: Size) {
  require index < dive.calls.size
  claim if has_thudded(dive.calls[index], dive.now) {
    dive.crossing.heard_at(dive.calls[index]) is none
  }

  claim if dive.fate(index) returns fate and fate != :traveling {
    has_thudded(dive.calls[index], dive.now) == (fate == :seabed)
  }
}

spec fn times(cues: [Cue], wanted: Cue) -> Int { cues.count(cue => cue == wanted) }

// Whether the cue is true of the dive's call at `index` now, and wasn't before.
spec fn is_news(cue: Cue, dive: Dive, index: Size, calls_before: Size, ms_before: Int) -> Bool {
  call = dive.calls[index]
  was_sung = index < calls_before
  match cue {
    :sung(note) => note == call.note and not was_sung
    :heard(note) => note == call.note
      and dive.crossing.has_heard(call, dive.now)
      and not (was_sung and dive.crossing.has_heard(call, ms_before))
    :buried(note) => note == call.note
      and has_thudded(call, dive.now)
      and not (was_sung and has_thudded(call, ms_before))
  }
}
