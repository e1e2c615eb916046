// What makes a crossing fair: it has room for a whole song at moments that forgive a slip of 0.2 s.
import ./song { Note }
import ./survey { Survey, step_ms }

const margin_ms = 200

// A tenth of a second is safe if a note of any pitch would be heard when begun at each tenth within
// 0.2 s of it. These are the stretches of them, as their first and last milliseconds.
pub fn safe_stretches(chart: Survey) -> List<(Int, Int)> {
  chart.windows(List.filled_by(8, pitch => Note { place: 0, pitch }))
    .map(((from, to)) => (from + margin_ms, to - margin_ms))
    .filter(((from, to)) => from <= to)
}

// When to begin each note of a whole song: at the earliest safe tenth at which the whale's voice is
// free. If there's no room for them all, it has just those that fit.
pub fn earliest_taps(chart: Survey) -> List<Int> {
  var taps = List<Int>(), free_at = 0
  for (from, to) in safe_stretches(chart) {
    for ms in from..=to by step_ms {
      if taps.size == song.full_length or ms < free_at { continue }
      free_at = ms + Note { place: taps.size, pitch: 0 }.length_ms()
      taps.push(ms)
    }
  }

  taps
}
