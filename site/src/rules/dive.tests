import ./atlantic
import ./helpers { all_long, easy_crossing, fate_of_one_note, long_1_and_7, places, scales }
import ./noise { Noise }
import ./oceans { Ocean }

test "holding the button sings a note on each beat, and holds the end of a phrase for two" {
  var dive = Dive(easy_crossing(), Song(scales))
  dive.advance(100, :up)
  dive.advance(2000, :held)
  expect dive.calls.map(call => call.sung_at) == [100, 480, 860, 1240, 2000]
}

test "the notes are sung at the same moments whatever the frame rate" (frames: List<u8>) {
  var smooth = Dive(easy_crossing(), Song(scales)), jerky = Dive(easy_crossing(), Song(scales))
  for ms in frames { jerky.advance(ms, :held) }
  jerky.advance(1000, :held)
  smooth.advance(u16(min(jerky.now, 60_000)), :held)
  expect smooth.calls.map(call => call.sung_at) == jerky.calls.map(call => call.sung_at)
}

test "tapping quickly doesn't hurry the song" {
  var dive = Dive(easy_crossing(), Song(scales))
  for _ in 0..7 {
    dive.advance(0, :held)
    dive.advance(100, :up)
  }

  expect dive.calls.map(call => call.sung_at) == [0, 400]
}

test "holding the button sings a song's own rhythm" {
  var dive = Dive(easy_crossing(), Song(scales, long_1_and_7))
  dive.advance(6000, :pressed)
  expect dive.calls.map(call => call.sung_at)
    == [0, 760, 1140, 1520, 2280, 2660, 3040, 3800, 4560, 4940, 5320, 5700]
}

test "a tap waits one beat for a note that was made long, and two for the end of a phrase" {
  var dive = Dive(easy_crossing(), Song(scales, each(song.usual_rhythm, long_1_and_7, all_long)))
  for _ in 0..2000 {
    dive.advance(0, :pressed)
    dive.advance(1, :up)
  }

  expect dive.calls.map(call => call.sung_at) == [0, 380, 760, 1140, 1900]
}

test "a press that's held waits out a long note if it began in the first beat, but not the second" {
  (pressed_at, starts) = each((379, [0, 760, 1520]), (380, [0, 380, 1140]))
  var dive = Dive(easy_crossing(), Song(scales, all_long))
  dive.advance(0, :pressed)
  dive.advance(u16(pressed_at), :up)
  dive.advance(1200, :pressed)
  expect dive.calls.map(call => Int(call.sung_at)) == starts
}

test "a note that arrives by seven paths is heard once" {
  var dive = Dive(easy_crossing(), Song(scales))
  dive.advance(0, :held)
  dive.advance(5000, :up)
  expect dive.calls[0].rays.count(ray => dive.crossing.is_audible(dive.calls[0], ray)) == 7
  expect places(dive.heard()) == [0]
}

// The ice is louder than these notes from about 2.2 s to 3.8 s, when the second to the fourth come.
test "a burst of noise takes the notes that arrive during it, and leaves the rest in order" {
  var dive = Dive(easy_crossing([Noise { racket: :ice, loudest_at: 3000 }]), Song(scales))
  dive.advance(10_000, :held)
  expect places(dive.heard()) == [0, 4, 5, 6, 7, 8, 9, 10, 11]
  expect dive.fates()[..3] == [:heard, :drowned(:ice), :drowned(:ice)]
}

test "notes that are left when the whale surfaces are never sung, but one on its way can arrive" {
  var dive = Dive(easy_crossing(), Song(scales))
  dive.advance(9900, :up)
  expect dive.fate(1) == :waiting
  dive.advance(500, :held)
  expect dive.fates()[..2] == [:traveling, :unsung] and not dive.is_over()
  dive.advance(3000, :held)
  expect places(dive.heard()) == [0] and dive.is_over()
}

test "a lost note says how it was lost" {
  var ridged = easy_crossing(), lonely = easy_crossing()
  ridged.sea.seabed[100] = 300
  lonely.sea.listener_depth = 1500
  expect fate_of_one_note(ridged, 0) == :seabed
  expect fate_of_one_note(lonely, 0) == :astray
  expect fate_of_one_note(easy_crossing([Noise { racket: :ship, loudest_at: 5000 }]), 3000)
    == :drowned(:ship)
}

// At 11.5 s this note arrives so faint that a calm sea would cover it, as a crack is coming on.
test "a note that no sea would have carried isn't blamed on the ice" {
  icy = atlantic.route[4]
  expect fate_of_one_note(Crossing { ..icy, noises: [] }, 11_500, pitch: 4) == :drowned(none)
  expect fate_of_one_note(icy, 11_500, pitch: 4) == :drowned(none)
}

test "a note can be lost between two tenths of a second at which it would be heard" {
  water = Ocean.numbered(636).route()[1]
  expect [7100, 7150, 7200].map(ms => fate_of_one_note(water, ms, pitch: 7))
    == [:heard, :drowned(:ship), :heard]
}

test "the noise is measured at the pitch of the next note" {
  var dive = Dive(easy_crossing([Noise { racket: :ship, loudest_at: 1000 }]), Song(scales))
  expect dive.noise_now() == 94
  dive.advance(1000, :held)
  expect dive.calls.size == 3 and dive.noise_now() == 96
}

test "once every note is sung, the noise is measured at the pitch of the last" {
  var dive = Dive(easy_crossing([Noise { racket: :ship, loudest_at: 8000 }]), Song(scales))
  dive.advance(8000, :held)
  expect dive.calls.size == 12 and dive.noise_now() == 94
}
