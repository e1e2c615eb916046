// One stretch of ocean between two whales, and the rule for what the listener hears.
import ./curve { Curve }
import ./noise { Noise }
import ./rays { Ray, Source }
import ./sea { Sea }
import ./song { Note, Pitch }

const voice_decibels = 100

// The singer swims forward as it dives.
pub const dive_from_x = 600
pub const dive_to_x = 2000

// `dive` gives the singer's depth at each millisecond.
pub data Crossing { sea: Sea, dive: Curve, noises: List<Noise> = [] }

pub fn Crossing.dive_ms(self) -> Int { @dive[@dive.size - 1].0 }

pub fn Crossing.singer_at(self, ms: Int) -> Source {
  swum = curve.mix(F64(dive_from_x), F64(dive_to_x), F64(ms) / F64(@dive_ms()))
  Source {
    x: swum.round().to_int_clamped(dive_from_x, dive_to_x),
    depth: sea.nearest_depth(curve.value_at(@dive, ms)),
  }
}

pub fn Crossing.rays_at(self, ms: Int) -> List<Ray> { rays.trace_fan(@sea, @singer_at(ms)) }

// A note that was sung `sung_at` milliseconds into a dive, and the paths that it takes.
pub data Call { note: Note, sung_at: u32, rays: List<Ray> }

pub fn Call.end_of(self, ray: Ray) -> Int {
  claim result == @sung_at + ray.end.ms

  Int(@sung_at) + ray.end.ms
}

// Whether every ray has come to its end by `now`.
pub fn Call.is_spent(self, now: Int) -> Bool { @rays.all(ray => @end_of(ray) <= now) }

// The one ray that stands for a note that wasn't heard. It's one that came as close to being heard
// as any did, or if none arrived, one that ended as most of them did.
pub fn Call.lost_ray(self) -> Ray {
  require not @rays.is_empty()
  claim @rays.has(result)
  claim match result.ending {
    :seabed => 2 * @rays.count(ray => ray.ending == :seabed) >= @rays.size
    :astray => 2 * @rays.count(ray => ray.ending == :astray) >= @rays.size
    :arrived(_) => true
  }

  claim (result.ending == :seabed)
    == (2 * @rays.count(ray => ray.ending == :seabed) > @rays.size
      and every ray in @rays { ray.ending is not :arrived(_) })

  if @rays.first_where(ray => carries(ray, @note.pitch)) is some(ray) { return ray }
  if @rays.first_where(ray => ray.ending is :arrived(_)) is some(ray) { return ray }

  buried = @rays.filter(ray => ray.ending == :seabed)
  strays = @rays.filter(ray => ray.ending == :astray)
  prove buried.size + strays.size == @rays.size
  if buried.size > strays.size { buried[buried.size / 2] } else { strays[strays.size / 2] }
}

// Whether the note is lost against the seabed, and every ray that hits it has done so by `now`. Its
// stray rays may travel on for seconds more.
pub fn Call.is_buried(self, now: Int) -> Bool {
  @rays.all(ray => ray.ending != :seabed or @end_of(ray) <= now) and @lost_ray().ending == :seabed
}

// The sea absorbs high notes a little more than low ones.
pub fn loudness(pitch: Pitch, loss: u32) -> Int { voice_decibels - pitch / 2 - loss }

// Whether the ray would be heard if the sea were calm.
pub fn carries(ray: Ray, pitch: Pitch) -> Bool {
  ray.ending is :arrived(loss) and loudness(pitch, loss) > noise.calm
}

// A ray is heard if it arrives, and is louder than the noise at the moment that it does.
pub fn Crossing.is_audible(self, call: Call, ray: Ray) -> Bool {
  claim result == match ray.ending {
    :seabed | :astray => false
    :arrived(loss) => {
      heard = loudness(call.note.pitch, loss)
      heard > noise.calm
        and every other in @noises { heard > other.level(call.note.pitch, call.end_of(ray)) }
    }
  }

  // Noise never helps a ray to be heard.
  claim if result { carries(ray, call.note.pitch) }
  claim if @noises.is_empty() { result == carries(ray, call.note.pitch) }

  :arrived(loss) = ray.ending else return false
  loudness(call.note.pitch, loss) > noise.level(@noises, call.note.pitch, call.end_of(ray))
}

// When the listener first hears the call. Any later ray is only an echo.
pub fn Crossing.heard_at(self, call: Call) -> Int? {
  claim (result is none) == (every ray in call.rays { not @is_audible(call, ray) })
  claim if result is some(first) {
    any ray in call.rays { @is_audible(call, ray) and call.end_of(ray) == first }
      and every ray in call.rays {
        if @is_audible(call, ray) { first <= call.end_of(ray) }
      }
  }

  call.rays.filter(ray => @is_audible(call, ray)).map(ray => call.end_of(ray)).min()
}

pub fn Crossing.has_heard(self, call: Call, now: Int) -> Bool {
  claim result == any ray in call.rays { @is_audible(call, ray) and call.end_of(ray) <= now }

  @heard_at(call) is some(first) and first <= now
}
