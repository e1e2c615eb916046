// What the faint rays and the listener's hoop say of the next note, as if it began this instant.
import ./crossing { Call }
import ./dive { Dive }
import ./rays { Ray }
import ./survey

// A warning means that a ray would arrive, but the note would be drowned or too faint.
pub type Hoop = lit | warning | dark

pub data Aim { rays: List<Ray>, hoop: Hoop }

pub fn Aim.new(dive: Dive) -> Aim {
  claim if dive.next_note() is some(note) {
    result.rays == dive.crossing.rays_at(dive.now)
      and (result.hoop == :lit) == survey.would_be_heard(dive.crossing, note, dive.now)
  } else {
    result.rays.is_empty()
  }

  claim (result.hoop == :dark) == every ray in result.rays { ray.ending is not :arrived(_) }

  note = dive.next_note() else return Aim { rays: [], hoop: :dark }
  call = Call { note, sung_at: u32(dive.now), rays: dive.crossing.rays_at(dive.now) }
  hoop: Hoop = if dive.crossing.heard_at(call) is not none {
    :lit
  } else if call.rays.any(ray => ray.ending is :arrived(_)) {
    :warning
  } else {
    :dark
  }

  Aim { rays: call.rays, hoop }
}

// The hoop, at the instant that a note began, told what would become of it. It doesn't matter
// whether the note came of a tap or of holding the button, or what was sung after it.
pub proof fn the_hoop_tells_the_fate(before: Dive, later: Dive) {
  require identical(later.crossing, before.crossing) and later.song == before.song
  claim if later.calls.get(before.calls.size) is some(call)
      and call.sung_at == before.now
      and call.is_spent(later.now)
      and Aim(before) returns aim
      and later.fate(before.calls.size) returns fate {
    match aim.hoop {
      :lit => fate == :heard
      :warning => fate is :drowned(_)
      :dark => fate is :seabed | :astray
    }
  }
}
