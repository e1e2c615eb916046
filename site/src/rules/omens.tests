import ./atlantic
import ./crossing { Call, carries }
import ./helpers { any_note_of }

const crack = Noise { racket: :ice, loudest_at: 10_000 }

test "a squall drifts toward the listener, and on past it" {
  squall = Noise { racket: :squall, loudest_at: 10_000 }
  expect [0, 9000, 10_000, 12_000].map(ms => drift_x(squall, ms)) == [6200, 8900, 9200, 9800]
}

test "a floe brightens for four seconds, and goes dark soon after it cracks" {
  expect [0, 6000, 8000, 10_000, 10_300, 10_600].map(ms => strain(crack, ms))
    == [0, 0, 500, 1000, 500, 0]
}

// The tenths of a second at which a note that a calm sea would carry is drowned by the real ice,
// though no floe glowed more than this when it was sung.
fn drowned_with_glow_up_to(glow: Int) -> List<Int> {
  water = atlantic.route[4]
  var tenths = List<Int>()
  for ms in 0..water.dive_ms() by 100 {
    rays = water.rays_at(ms)
    is_drowned = [0, 1, 2, 3, 4, 5, 6, 7].any(pitch => {
      call = Call { note: any_note_of(pitch), sung_at: u32(ms), rays }
      rays.any(ray => carries(ray, pitch)) and water.heard_at(call) is none
    })

    if is_drowned and water.noises.all(source => strain(source, ms) <= glow) {
      tenths.push(ms / 100)
    }
  }

  tenths
}

// From the very bottom of the dive a note takes three seconds to cross, which is longer than the
// warning. That falls in the dark between the first two cracks.
test "the real ice drowns no note that was sung with the floe dark, but at the bottom of the dive" {
  expect drowned_with_glow_up_to(0) == [111, 112, 113, 114, 115]
}

// In its first second a glow is at most a quarter of its height. The hoop warns of these notes,
// since the floe can't.
test "each crack drowns some notes that were sung while its glow was too faint to see" {
  expect drowned_with_glow_up_to(full_strain / 4)
    == List.filled_by(8, i => 68 + i) + List.filled_by(16, i => 110 + i) + [180]
}
