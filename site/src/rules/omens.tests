import ./atlantic
import ./crossing { Call, carries }
import ./song { Note }

const crack = Noise { racket: :ice, loudest_at: 10_000 }

test "a squall drifts toward the listener, and on past it" {
  squall = Noise { racket: :squall, loudest_at: 10_000 }
  expect [0, 9000, 10_000, 12_000].map(ms => drift_x(squall, ms)) == [6200, 8900, 9200, 9800]
}

test "a floe brightens for four seconds, and goes dark soon after it cracks" {
  expect [0, 6000, 8000, 10_000, 10_300, 10_600].map(ms => strain(crack, ms))
    == [0, 0, 500, 1000, 500, 0]
}

// From the very bottom of the dive a note takes three seconds to cross, which is longer than the
// warning. That falls in the dark between the first two cracks.
test "the real ice drowns no note that was sung with the floe dark, but at the bottom of the dive" {
  water = atlantic.route[4]
  var unwarned = List<Int>()
  for ms in 0..water.dive_ms() by 100 {
    rays = water.rays_at(ms)
    is_drowned = [0, 1, 2, 3, 4, 5, 6, 7].any(pitch => {
      call = Call { note: Note { place: 0, pitch }, sung_at: u32(ms), rays }
      rays.any(ray => carries(ray, pitch)) and water.heard_at(call) is none
    })

    if is_drowned and water.noises.all(source => strain(source, ms) == 0) { unwarned.push(ms) }
  }

  expect unwarned == [11_100, 11_200, 11_300, 11_400, 11_500]
}
