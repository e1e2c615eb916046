import ./helpers { any_note_of, easy_crossing }

fn call_at(ms: u32, pitch: Pitch) -> Call {
  Call { note: any_note_of(pitch), sung_at: ms, rays: easy_crossing().rays_at(ms) }
}

test "the singer swims forward while it follows its dive" {
  diving = Crossing { ..easy_crossing(), dive: [(0, 30), (5000, 1030), (10_000, 30)] }
  expect diving.singer_at(0) == Source { x: 600, depth: 30 }
  expect diving.singer_at(2500) == Source { x: 950, depth: 530 }
  expect diving.singer_at(5000) == Source { x: 1300, depth: 1030 }
  expect diving.singer_at(99_000) == Source { x: 2000, depth: 30 }
}

// From the start of the dive, the straight ray takes 8,600 / 4 = 2,150 ms, and arrives at 83 dB.
test "a note is heard when its first ray arrives, and not before" {
  call = call_at(0, 0)
  expect easy_crossing().heard_at(call) == 2150
  expect not easy_crossing().has_heard(call, 2149) and easy_crossing().has_heard(call, 2150)
}

test "what counts is the noise when a note arrives, and not when it's sung" {
  expect easy_crossing([Noise { racket: :ice, loudest_at: 0 }]).heard_at(call_at(0, 0)) == 2150
  expect easy_crossing([Noise { racket: :ice, loudest_at: 2150 }]).heard_at(call_at(0, 0)) is none
}

test "a note that's exactly as loud as the noise isn't heard" {
  call = call_at(0, 0)
  straight = call.rays[3]

  // Ice falls from 98 dB to 83 in 750 ms, and to 82 in 800.
  expect not easy_crossing([Noise { racket: :ice, loudest_at: 1400 }]).is_audible(call, straight)
  expect easy_crossing([Noise { racket: :ice, loudest_at: 1350 }]).is_audible(call, straight)
}

test "a high note gets past a ship that drowns a low one" {
  lane = easy_crossing([Noise { racket: :ship, loudest_at: 4000 }])
  expect lane.heard_at(call_at(0, 0)) is none and lane.heard_at(call_at(0, 7)) is not none
}

test "a ray that arrives too faint for a calm sea doesn't carry" {
  straight = call_at(0, 0).rays[3]
  faint = Ray { ..straight, ending: :arrived(36) }
  expect carries(straight, 7) and carries(faint, 3) and not carries(faint, 4)
  expect not carries(Ray { ..straight, ending: :seabed }, 0)
}
