// Works out in advance when a note would be heard, for the hints and for a whale that sings by
// itself.
import ./crossing { Call, Crossing }
import ./dive { Dive }
import ./rays { Ray }
import ./song { Note }

pub const step_ms = 100

// The rays that would arrive, from each step of a dive. Tracing them is slow, so it's done once.
pub type Survey { crossing: Crossing, arrivals: List<List<Ray>> }

pub fn Survey.new(take crossing: Crossing) -> Survey {
  arrivals = List.filled_by(
    crossing.dive_ms().ceil_div(step_ms),
    step => arriving_rays(crossing, step * step_ms),
  )
  Survey { crossing, arrivals }
}

// Only how each ray ends matters here, so its path isn't kept.
fn arriving_rays(crossing: Crossing, ms: Int) -> List<Ray> {
  crossing.rays_at(ms)
    .filter(ray => ray.ending is :arrived(_))
    .map(ray => Ray { path: [], end: ray.end, ending: ray.ending })
}

// The stretches of the dive in which the note would be heard, as their first and last milliseconds.
pub fn Survey.windows(self, note: Note) -> List<(Int, Int)> {
  var windows = List<(Int, Int)>()
  for step, rays in @arrivals {
    ms = step * step_ms
    if @crossing.heard_at(Call { note, sung_at: u32(ms), rays }) is none { continue }
    if windows.last() is some((_, to)) and to == ms - step_ms {
      windows[windows.size - 1].1 = ms
    } else {
      windows.push((ms, ms))
    }
  }

  windows
}

// Whether the whale's next note would be heard if it began now.
pub fn is_good_moment(dive: Dive) -> Bool {
  note = dive.next_note() else return false
  call = Call { note, sung_at: u32(dive.now), rays: dive.crossing.rays_at(dive.now) }
  dive.crossing.heard_at(call) is not none
}
