// Puts the whole picture together, from back to front.
import browser
import math
import ../rules/aim { Aim }
import ../rules/crossing { Crossing }
import ../rules/curve
import ../rules/dive { Dive }
import ../rules/journey { Journey }
import ../rules/sea
import ./beams
import ./frame { Frame }
import ./marks
import ./sky
import ./water
import ./weather
import ./whale { Pose }

// `gold` has the stretches of the dive to light up.
pub fn paint(frame: Frame, journey: Journey, gold: [(Int, Int)]) {
  paint_scenery(frame, journey.route)
  here = frame.in_sea(journey.passed.size)
  marks.paint_gold(here, journey.dive.crossing, gold)
  paint_dive(here, journey.dive)
}

// The whale fades in and out at the surface, since it jumps back to dive again.
pub fn paint_title_whale(frame: Frame, dive: Dive) {
  paint_scenery(frame, [dive.crossing])
  frame.pen.global_alpha =
    curve.ease(F64(min(dive.now, dive.crossing.dive_ms() - dive.now)) / 700.0)
  paint_dive(frame, dive)
  frame.pen.global_alpha = 1
}

pub fn paint_scenery(frame: Frame, route: [Crossing]) {
  sky.paint(frame)
  water.paint(frame)
  for leg, crossing in route {
    if frame.is_showing(leg) { water.paint_depths(frame.in_sea(leg), crossing.sea) }
  }

  for leg, crossing in route {
    if frame.is_showing(leg) { water.paint_seabed(frame.in_sea(leg), crossing.sea.seabed) }
  }

  water.paint_depth_scale(frame)
}

// `progress` goes from 0 to 1 while the last listener swims to the start of its own dive.
pub fn paint_handover(whole: Frame, journey: Journey, progress: F64) {
  paint_scenery(whole, journey.route)
  before = journey.passed.last() else return
  next = journey.dive
  (behind, frame) = (whole.in_sea(journey.passed.size - 1), whole.in_sea(journey.passed.size))
  weather.paint(behind, before.crossing, before.now)
  weather.paint(frame, next.crossing, 0)
  frame.pen.global_alpha = 1.0 - progress
  for call in before.calls { beams.paint_trace(behind, before.crossing, call) }
  frame.pen.global_alpha = 1
  whale.paint(behind, singer_pose(before.crossing, before.now))
  whale.paint(frame, listener_pose(next.crossing))

  (from, to) = (listener_pose(before.crossing), singer_pose(next.crossing, 0))
  swum = curve.ease(progress)
  whale.paint(frame, Pose {
    x: curve.mix(from.x - F64(sea.width), to.x, swum),
    depth: curve.mix(from.depth, to.depth, swum),
    tilt: -0.7 * (swum * math.pi).sin(),
    facing: curve.mix(from.facing, to.facing, curve.ease(progress * 5.0)),
    stroke: curve.mix(from.stroke, to.stroke + 2.0 * math.tau, swum),
  })
}

fn paint_dive(frame: Frame, dive: Dive) {
  aim = Aim(dive)
  weather.paint(frame, dive.crossing, dive.now)
  beams.paint_aim(frame, aim.rays)
  beams.paint_calls(frame, dive)
  marks.paint_track(frame, dive)
  marks.paint_ripples(frame, dive)
  whale.paint(frame, singer_pose(dive.crossing, dive.now))
  whale.paint(frame, listener_pose(dive.crossing))
  weather.paint_static(frame, dive.crossing, dive.noise_now())

  // The player goes by the hoop, so nothing may cover it.
  marks.paint_earshot(frame, dive.crossing, aim.hoop)
}

// The whale leans into its dive, though less steeply than its path on the screen.
fn singer_pose(crossing: Crossing, ms: Int) -> Pose {
  at = crossing.singer_at(ms)
  sinking = curve.value_at(crossing.dive, ms + 500) - curve.value_at(crossing.dive, ms - 100)
  lean = if ms < 600 { F64(ms) / 600.0 } else { 1.0 }
  Pose { x: F64(at.x), depth: F64(at.depth), tilt: lean * (sinking / 85.0).atan() }
}

pub fn listener_pose(crossing: Crossing) -> Pose {
  Pose {
    x: F64(sea.listener_x),
    depth: F64(crossing.sea.listener_depth),
    facing: -1.0,
    stroke: 2.0,
  }
}
