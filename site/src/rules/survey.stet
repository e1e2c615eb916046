// Works out in advance when a note would be heard, for the hints and for a whale that sings by
// itself.
import ./crossing { Call, Crossing }
import ./dive { Dive, Down }
import ./rays { Ray }
import ./song { Note, Song }

pub const step_ms = 100

// The rays that would arrive, from each step of a dive. Tracing them is slow, so it's done once.
pub type Survey { crossing: Crossing, arrivals: List<List<Ray>> }
  claim @arrivals.size == @crossing.dive_ms().ceil_div(step_ms)
  claim every step in 0..@arrivals.size {
    @arrivals[step] == arriving_rays(@crossing, step * step_ms)
  }

pub fn Survey.new(take crossing: Crossing) -> Survey {
  claim identical(result.crossing, crossing)

  arrivals = List.filled_by(
    crossing.dive_ms().ceil_div(step_ms),
    step => arriving_rays(crossing, step * step_ms),
  )
  Survey { crossing, arrivals }
}

// Only how each ray ends matters here, so its path isn't kept.
fn arriving_rays(crossing: Crossing, ms: Int) -> List<Ray> {
  crossing.rays_at(ms)
    .filter(ray => ray.ending is :arrived(_))
    .map(ray => Ray { path: [], end: ray.end, ending: ray.ending })
}

// The gold that the page shows with hints on. It's for the next note while there is one, and after
// that for every note of the whale's song.
pub fn Survey.gold(self, song: Song, next: Note?) -> List<(Int, Int)> {
  claim every step in 0..@arrivals.size {
    covers(result, step * step_ms) == match next {
      some(note) => would_be_heard(@crossing, note, step * step_ms)
      none => would_all_be_heard(@crossing, song.notes, step * step_ms)
    }
  }

  // There's no gold outside the dive, where nothing can be sung.
  claim every stretch in result { 0 <= stretch.0 <= stretch.1 < @crossing.dive_ms() }

  if next is some(note) { @gold_for([note]) } else { @gold_for(song.notes) }
}

// The gold for some notes is the stretches of the dive in which every one of them would be heard.
// Each is given as its first and last milliseconds.
pub fn Survey.gold_for(self, notes: [Note]) -> List<(Int, Int)> {
  claim every stretch in result { 0 <= stretch.0 <= stretch.1 < @crossing.dive_ms() }
  claim every step in 0..@arrivals.size {
    covers(result, step * step_ms) == would_all_be_heard(@crossing, notes, step * step_ms)
  }

  var stretches = List<(Int, Int)>()
  for step in 0..@arrivals.size {
    invariant every stretch in stretches { 0 <= stretch.0 <= stretch.1 <= (step - 1) * step_ms }

    // The stretches are already right about every step that has been looked at.
    invariant every earlier in 0..step {
      covers(stretches, earlier * step_ms)
        == would_all_be_heard(@crossing, notes, earlier * step_ms)
    }

    ms = step * step_ms
    if not @are_heard(notes, step) { continue }
    if stretches.last() is some((_, to)) and to == ms - step_ms {
      stretches[stretches.size - 1].1 = ms
    } else {
      stretches.push((ms, ms))
    }

    prove covers(stretches, ms)
  }

  stretches
}

fn Survey.are_heard(self, notes: [Note], step: Size) -> Bool {
  require step < @arrivals.size
  claim result == would_all_be_heard(@crossing, notes, step * step_ms)

  for i, note in notes {
    invariant every earlier in notes[..i] { would_be_heard(@crossing, earlier, step * step_ms) }

    call = Call { note, sung_at: u32(step * step_ms), rays: copy @arrivals[step] }
    proof arrivals_decide(@crossing, call)
    if @crossing.heard_at(call) is none { return false }
  }

  true
}

spec fn covers(stretches: [(Int, Int)], ms: Int) -> Bool {
  any stretch in stretches { stretch.0 <= ms <= stretch.1 }
}

pub spec fn would_be_heard(water: Crossing, note: Note, ms: Int) -> Bool {
  sung_at = u32.of(ms) else return false
  call = Call { note, sung_at, rays: water.rays_at(ms) }
  any ray in call.rays { water.is_audible(call, ray) }
}

spec fn would_all_be_heard(water: Crossing, notes: [Note], ms: Int) -> Bool {
  fan = water.rays_at(ms)
  sung_at = u32.of(ms) else return notes.is_empty()
  every note in notes {
    any ray in fan { water.is_audible(Call { note, sung_at, rays: fan }, ray) }
  }
}

// Leaving out the rays that don't arrive, and the paths of those that do, changes nothing.
proof fn arrivals_decide(water: Crossing, call: Call) {
  claim if call.rays == arriving_rays(water, call.sung_at) {
    (water.heard_at(call) is not none) == would_be_heard(water, call.note, call.sung_at)
  }
}

// Whether the whale's next note would be heard if the button were down from now on.
pub fn is_good_moment(dive: Dive, button: Down) -> Bool {
  // The hint is right about what holding the button would do. A second outlasts any note.
  claim if dive.after(1000, button) is some(held) {
    result
      == (held.calls.get(dive.calls.size) is some(call)
        and dive.crossing.heard_at(call) is not none)
  }

  note = dive.next_note() else return false
  start = dive.next_start(button)
  if start >= dive.crossing.dive_ms() { return false }

  call = Call { note, sung_at: u32(start), rays: dive.crossing.rays_at(start) }
  dive.crossing.heard_at(call) is not none
}
