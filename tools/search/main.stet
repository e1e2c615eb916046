// Finds the first draft of each crossing that's fit to play. That takes minutes, so the page
// doesn't do it, and reads what this prints from site/src/rules/attempts.txt.
import parallel
import /site/src/rules/crossing { Call, Crossing }
import /site/src/rules/drafts { Leg }
import /site/src/rules/fairness { one_of_each_pitch }
import /site/src/rules/oceans
import /site/src/rules/sea { Sea }
import /site/src/rules/song
import /site/src/rules/survey { Survey, step_ms }

// The rule is 4.8 s. This keeps to it even if the last tenth is counted to its end.
const longest_gold_ms = 4700

// The whale behind the title is 5.5 s into its dive when it appears, and should be singing by then.
const first_chance_ms = 5000

// A ridge or a noise has to matter for this many tenths, so that a player is likely to meet it.
const ridge_tenths = 15
const noise_tenths = 5

const fine_step_ms = 10

fn main() {
  for line in parallel.filled_by(oceans.last_number, i => line_for(i + 1)) { Console.print(line) }
}

fn line_for(number: Int) -> Text {
  List.filled_by(drafts.legs, leg => "{first_fit_attempt(number, leg)}").join(" ")
}

fn first_fit_attempt(number: Int, leg: Leg) -> Int {
  var attempt = 0
  while not is_fit(drafts.draft(number, leg, attempt), leg) { attempt += 1 }
  attempt
}

fn is_fit(water: Crossing, leg: Leg) -> Bool {
  chart = Survey(water)
  taps = fairness.earliest_taps(chart)
  if taps.size < song.full_length { return false }
  if leg == 0 {
    return taps[0] <= first_chance_ms and has_no_holes(water, chart)
  }

  one_of_each_pitch.all(
    note => chart.gold_for([note]).all(((from, to)) => to - from <= longest_gold_ms)
  )
    and (if water.noises.is_empty() { ridge_stops_notes(water) } else { each_noise_drowns(water) })
    and has_no_holes(water, chart)
}

fn call_at(water: Crossing, ms: Int) -> Call {
  Call { note: one_of_each_pitch[0], sung_at: u32(ms), rays: water.rays_at(ms) }
}

// Notes are lost against the seabed that a level one would have let through.
fn ridge_stops_notes(water: Crossing) -> Bool {
  level = Crossing { ..water, sea: Sea { ..water.sea, seabed: sea.smooth([(0, 2150)]) } }
  var stopped = 0
  for ms in 0..water.dive_ms() by step_ms {
    if call_at(water, ms).lost_ray().ending == :seabed
        and level.heard_at(call_at(level, ms)) is not none {
      stopped += 1
    }
  }

  stopped >= ridge_tenths
}

// Each noise is enough by itself to drown notes that the others would have let through.
fn each_noise_drowns(water: Crossing) -> Bool {
  for source in water.noises {
    alone = Crossing { ..copy water, noises: [source] }
    without = Crossing { ..copy water, noises: water.noises.filter(other => other != source) }
    var drowned = 0
    for ms in 0..water.dive_ms() by step_ms {
      var call = call_at(water, ms)
      for note in one_of_each_pitch {
        call.note = note
        if alone.heard_at(call) is none and without.heard_at(call) is not none {
          drowned += 1
          break
        }
      }
    }

    if drowned < noise_tenths { return false }
  }

  true
}

// Nobody taps exactly on a tenth, so this tries the moments between the safe ones, and around them.
fn has_no_holes(water: Crossing, chart: Survey) -> Bool {
  for (from, to) in fairness.safe_stretches(chart) {
    for ms in from - step_ms..=to + step_ms by fine_step_ms {
      var call = call_at(water, ms)
      for note in one_of_each_pitch {
        call.note = note
        if water.heard_at(call) is none { return false }
      }
    }
  }

  true
}
