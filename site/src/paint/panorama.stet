// The whole ocean at once, with the path of every note across it.
import browser
import ../rules/dive { Dive }
import ../rules/journey { Journey }
import ../rules/sea
import ../rules/song { Note }
import ../story
import ./beams
import ./frame { Frame, tint }
import ./scene
import ./weather
import ./whale { Pose }

// While a note is being played, its path stands out, as far as it got.
pub fn paint(frame: Frame, journey: Journey, sounding: Note?) {
  scene.paint_scenery(frame, journey.route)
  for leg, dive in journey.passed { paint_leg(frame.in_sea(leg), dive, sounding) }
  paint_leg(frame.in_sea(journey.passed.size), journey.dive, sounding)

  paint_whale(frame, 0, Pose { x: 1000.0, depth: 200.0 })
  for leg, crossing in journey.route {
    paint_whale(frame.in_sea(leg), leg + 1, scene.listener_pose(crossing))
  }
}

fn paint_leg(frame: Frame, dive: Dive, sounding: Note?) {
  weather.paint(frame, dive.crossing, 0)
  frame.pen.global_alpha = if sounding is none { 1.0 } else { 0.4 }
  for call in dive.calls { beams.paint_trace(frame, dive.crossing, call) }
  frame.pen.global_alpha = 1
  if dive.calls.first_where(call => call.note == sounding) is some(call) {
    beams.paint_trace(frame, dive.crossing, call, is_bold: true)
  }
}

// The first and last whales are moved in from the edges, so that their tails aren't cut off.
fn paint_whale(frame: Frame, number: Int, pose: Pose) {
  tail = 70.0 * frame.zoom() / frame.sea_width() * F64(sea.width)
  x = if number == 0 {
    max(pose.x, tail)
  } else if number == story.whales.size - 1 {
    min(pose.x, F64(sea.width) - tail)
  } else {
    pose.x
  }

  whale.paint(frame, Pose { ..pose, x })
  below = frame.y(pose.depth) + 14.0 + 30.0 * frame.zoom()
  middle = frame.x(x).clamp(18.0, max(frame.width - 18.0, 18.0))
  frame.label(story.whales[number].name, middle, below, tint("232 242 248", 0.9))
}
