// Traces sound through the sea. A ray always curves toward the water where sound is slowest, so one
// that starts near the sound channel swings about it, and never touches the surface or the seabed.
import ./sea { Depth, Sea, column_width, last_column, listener_column, listener_x }

// A ray reaches the listener if it passes within this many meters.
pub const earshot = 160

// A voice is a narrow fan of rays. These are their slopes, in meters for each unit of `x`.
pub const fan = [-0.18, -0.12, -0.06, 0.0, 0.06, 0.12, 0.18]

// These shape the channel. They're exaggerated, so that a few bends fit on a screen.
const channel_pull = 0.0022
const channel_thickness = 500.0

// A meter of depth counts for this much of `x` in the length of a path.
const depth_stretch = 1.7
const distance_per_ms = 4.0

const ms_per_decibel = 120
const edge_of_earshot_loss = 8

// A singer is always somewhere to the left of its listener.
pub type SingerX = Int where 0 <= it < listener_x
pub data Source { x: SingerX, depth: Depth }

// Where a ray is, `ms` after it was sung.
pub data Point { x: Int, depth: Depth, ms: u16 }

// A ray that arrives has lost some decibels on the way.
pub type Ending = seabed | astray | arrived(loss: u32)

// A ray passes through each point of its `path`, and stops at `end`.
pub data Ray { path: List<Point>, end: Point, ending: Ending }

pub fn trace_fan(water: Sea, source: Source) -> List<Ray> {
  claim result.size == fan.size and every ray in result { is_sound_path(water, source, ray) }

  fan.map(slope => trace(water, source, slope))
}

pub fn trace(water: Sea, source: Source, slope: F64) -> Ray {
  claim is_sound_path(water, source, result)

  var front = Front { x: source.x, depth: F64(source.depth), slope }
  var path: List<Point> = [Point { x: source.x, depth: source.depth, ms: 0 }]
  for column in source.x / column_width + 1..last_column {
    x = column * column_width
    front.move_to(x, water.channel[column])
    here = Point { x, depth: sea.nearest_depth(front.depth), ms: front.whole_ms() }
    if here.depth >= water.seabed[column] {
      return Ray { path, end: Point { ..here, depth: water.seabed[column] }, ending: :seabed }
    }

    miss = (here.depth - water.listener_depth).abs()
    if column == listener_column and miss <= earshot {
      return Ray { path, end: here, ending: :arrived(u32(front.loss(miss, water.bounce_loss))) }
    }

    path.push(here)
  }

  Ray { end: path[path.size - 1], path, ending: :astray }
}

// The ray starts at the singer, and is in open water at every column that it passes, so it can't
// jump a ridge. It arrives only by ending at the listener, and can't pass there without arriving.
pub spec fn is_sound_path(water: Sea, source: Source, ray: Ray) -> Bool {
  first = source.x / column_width
  stop = first + ray.path.size
  ray.path.first() == Point { x: source.x, depth: source.depth, ms: 0 }
    and stop <= last_column
    and every i in 1..ray.path.size {
      ray.path[i].x == (first + i) * column_width
        and ray.path[i].depth < water.seabed[first + i]
        and not is_at_listener(water, ray.path[i])
    }
    and match ray.ending {
      :seabed => ray.end.x == stop * column_width and ray.end.depth == water.seabed[stop]
      :astray => stop == last_column
      :arrived(_) => stop == listener_column
        and is_at_listener(water, ray.end)
        and ray.end.depth < water.seabed[stop]
    }
}

spec fn is_at_listener(water: Sea, point: Point) -> Bool {
  point.x == listener_x and -earshot <= point.depth - water.listener_depth <= earshot
}

// The leading end of a ray that's being traced.
type Front { x: Int, depth: F64, slope: F64, ms: F64 = 0.0, bounces: Int = 0 }

fn Front.move_to(edit self, x: Int, channel: Depth) {
  across = F64(x - @x)
  @slope += bend(@depth - F64(channel)) * across
  down = @slope * across
  @ms += across.hypot(down * depth_stretch) / distance_per_ms
  @x = x
  @depth += down
  if @depth < 0.0 {
    @depth = -@depth
    @slope = -@slope
    @bounces += 1
  }
}

// How sharply a ray turns, at this many meters below the channel. This is the gradient of Munk's
// profile: sound speeds up quickly in the warm water above, and slowly with the pressure below.
fn bend(below_channel: F64) -> F64 {
  channel_pull * ((-below_channel / channel_thickness).exp() - 1.0)
}

fn Front.whole_ms(self) -> u16 { u16(@ms.round().to_int_clamped(0, 65_535)) }

// A ray is fainter for a long path, for each bounce, and for passing wide of the listener.
fn Front.loss(self, miss: Int, bounce_loss: u8) -> Int {
  Int(@whole_ms()) / ms_per_decibel
    + @bounces * bounce_loss
    + edge_of_earshot_loss * miss * miss / (earshot * earshot)
}
