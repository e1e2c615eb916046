// Draws the crossings of a numbered ocean from its number. A draft has the right kind of sea, dive
// and noise, but may be unfair, so each crossing can be drafted again and again.
//
// People keep and send these numbers, so a change here changes oceans that they know.
import random { Rng }
import ./crossing { Crossing }
import ./curve { Curve }
import ./noise { Noise, Racket }
import ./sea { Sea }

pub const legs = 5
pub type Leg = Int where 0 <= it < legs

type Kind = open_water | ridge | ships | squall | ship_and_squall | ice

// Where one sea ends and the next begins.
data Seam { seabed: Int, channel: Int }

// What every draft of an ocean's crossings shares. Crossing n lies between seam n and the next.
data Outline { kinds: List<Kind>, seams: List<Seam> }

const surface = 40

pub fn draft(number: Int, leg: Leg, attempt: Size) -> Crossing {
  plan = outline(number)
  (kind, from, to) = (plan.kinds[leg], plan.seams[leg], plan.seams[leg + 1])
  var rng = random.stream(number, 1 + attempt * legs + leg)
  channel = draw_channel(edit rng, kind, from, to)
  listener_depth = if kind == :ice {
    between(edit rng, 180, 340)
  } else {
    to.channel + between(edit rng, -140, 140)
  }

  water = Sea {
    seabed: sea.rocky(draw_seabed(edit rng, kind, from, to, channel)),
    channel: sea.smooth(channel),
    listener_depth,
  }

  dive = draw_dive(edit rng, from.channel)
  Crossing {
    sea: if kind == :ice { Sea { ..water, bounce_loss: 4 } } else { water },
    noises: draw_noises(edit rng, kind, dive[dive.size - 1].0),
    dive,
  }
}

fn outline(number: Int) -> Outline {
  var rng = random.stream(number, 0)
  var middle: List<Kind> = [
    :ridge,
    if rng.below(2) == 0 { :ships } else { :squall },
    :ship_and_squall,
  ]
  rng.shuffle(edit middle)

  // The channel climbs as the water gets colder, and ends at the surface.
  var seams = List<Seam>()
  for (high, low) in [(560, 1000), (560, 1050), (560, 1050), (520, 1000), (460, 720), (40, 90)] {
    seams.push(Seam {
      seabed: between(edit rng, 1880, 2250),
      channel: between(edit rng, high, low),
    })
  }

  Outline { kinds: [Kind.open_water] + middle + [Kind.ice], seams }
}

// Unlike `Rng.between`, `Rng.below` promises the same numbers in every release of Stet.
fn between(edit rng: Rng, low: Int, high: Int) -> Int { low + rng.below(high - low + 1) }

fn draw_channel(edit rng: Rng, kind: Kind, from: Seam, to: Seam) -> Curve {
  start = (between(edit rng, 0, 2200), from.channel)
  if kind == :ice { return [start, (between(edit rng, 6000, 8500), to.channel)] }

  sag = between(edit rng, -180, 180)
  middle = (between(edit rng, 4400, 6200), (from.channel + to.channel) / 2 + sag)
  [start, middle, (between(edit rng, 8600, sea.width), to.channel)]
}

// The hills stand between the two whales, and leave deep water under each.
const hills_from_x = 2700
const hills_to_x = 8500

fn draw_seabed(edit rng: Rng, kind: Kind, from: Seam, to: Seam, channel: Curve) -> Curve {
  hills = between(edit rng, 2, 4)
  tallest = rng.below(hills)
  breadth = (hills_to_x - hills_from_x) / hills
  var knots: List<(Int, Int)> = [(0, from.seabed), (hills_from_x, between(edit rng, 1880, 2250))]
  for hill in 0..hills {
    left = hills_from_x + hill * breadth
    x = left + breadth * between(edit rng, 35, 65) / 100
    axis = Int(sea.nearest_depth(curve.value_at(channel, x)))
    (high, low) = match kind {
      :open_water => (1500, 2100)
      :ridge if hill == tallest => (axis - 80, axis + 180)
      :ridge => (1450, 2000)
      _ if hill == tallest => (axis + 200, axis + 750)
      else => (axis + 400, 2000)
    }

    knots.push((x, between(edit rng, high, low)))
    knots.push((left + breadth, between(edit rng, 1800, 2250)))
  }

  knots + [(sea.width, to.seabed)]
}

// The whale goes down below the channel and back, and may dip twice or pause on the way.
fn draw_dive(edit rng: Rng, channel: Int) -> Curve {
  bottom = min(channel + between(edit rng, 150, 650), 1450)
  other_bottom = min(channel + between(edit rng, 150, 650), 1450)
  rise = channel - between(edit rng, 0, 320)
  shelf = between(edit rng, 200, channel)
  turns: List<Int> = match rng.below(5) {
    0 => [bottom]
    1 => [shelf, bottom]
    2 => [bottom, shelf]
    else => [bottom, rise, other_bottom]
  }

  // Each stretch takes its share of the time by how far it goes, give or take.
  var efforts = List<(Int, Int)>(), total = 0, depth = surface
  for next in turns + [surface] {
    total += (next - depth).abs() + between(edit rng, 100, 600)
    efforts.push((total, next))
    depth = next
  }

  length_ms = 100 * between(edit rng, if turns.size == 3 { 220 } else { 180 }, 260)
  [(0, surface)] + efforts.map(((effort, to)) => (length_ms * effort / total, to))
}

// A noise comes no sooner than a note could arrive, and far enough from the next to be seen alone.
const first_noise_ms = 5500
const noise_gap_ms = 5000

fn draw_noises(edit rng: Rng, kind: Kind, dive_ms: Int) -> List<Noise> {
  var rackets: List<Racket> = match kind {
    :open_water | :ridge => []
    :ships => [:ship, :ship]
    :squall => [:squall]
    :ship_and_squall => [:ship, :squall]
    :ice => List.filled(between(edit rng, 2, 3), Racket.ice)
  }

  rng.shuffle(edit rackets)
  slack = dive_ms - first_noise_ms - (rackets.size - 1) * noise_gap_ms
  var delays = List<Int>()
  for _ in rackets { delays.push(100 * rng.below(slack / 100)) }
  delays.sort()
  List.filled_by(rackets.size, i => Noise {
    racket: rackets[i],
    loudest_at: u16(first_noise_ms + i * noise_gap_ms + delays[i]),
  })
}
