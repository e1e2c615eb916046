// Puts the whole picture together, from back to front.
import ../rules/crossing { Crossing }
import ../rules/curve
import ../rules/dive { Dive }
import ../rules/journey { Journey }
import ../rules/sea
import ./beams
import ./frame { Frame }
import ./marks
import ./sky
import ./water
import ./whale { Pose }

pub fn paint(frame: Frame, journey: Journey) {
  sky.paint(frame)
  water.paint(frame)
  for leg, crossing in journey.route {
    if frame.is_showing(leg) { water.paint_depths(frame.in_sea(leg), crossing.sea) }
  }

  for leg, crossing in journey.route {
    if frame.is_showing(leg) { water.paint_seabed(frame.in_sea(leg), crossing.sea.seabed) }
  }

  water.paint_depth_scale(frame)
  paint_dive(frame.in_sea(journey.passed.size), journey.dive)
}

fn paint_dive(frame: Frame, dive: Dive) {
  aim = if dive.next_note() is none { [] } else { dive.crossing.rays_at(dive.now) }
  beams.paint_aim(frame, aim)
  beams.paint_calls(frame, dive)
  marks.paint_track(frame, dive)
  marks.paint_ripples(frame, dive)
  marks.paint_earshot(frame, dive.crossing, aim.any(ray => ray.ending is :arrived(_)))
  whale.paint(frame, singer_pose(dive.crossing, dive.now))
  whale.paint(frame, listener_pose(dive.crossing))
}

// The whale leans into its dive, though less steeply than its path on the screen.
fn singer_pose(crossing: Crossing, ms: Int) -> Pose {
  at = crossing.singer_at(ms)
  sinking = curve.value_at(crossing.dive, ms + 500) - curve.value_at(crossing.dive, ms - 100)
  lean = if ms < 600 { F64(ms) / 600.0 } else { 1.0 }
  Pose { x: F64(at.x), depth: F64(at.depth), tilt: lean * (sinking / 85.0).atan() }
}

fn listener_pose(crossing: Crossing) -> Pose {
  Pose {
    x: F64(sea.listener_x),
    depth: F64(crossing.sea.listener_depth),
    facing: -1.0,
    stroke: 2.0,
  }
}
