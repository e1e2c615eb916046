import ./atlantic
import ./dive { Button }
import ./helpers { all_long, any_note_of, easy_crossing, scales }
import ./noise { Noise }
import ./song { Song }

// A note takes about two seconds to cross, and the ice is louder than it for 0.8 s on either side.
// At 5.8 s the straight ray is still drowned, but a longer one comes just late enough.
test "noise splits the gold in two, around the notes that would arrive during it" {
  note = any_note_of(0)
  icy = easy_crossing([Noise { racket: :ice, loudest_at: 7000 }])
  expect Survey(easy_crossing()).gold_for([note]) == [(0, 9900)]
  expect Survey(icy).gold_for([note]) == [(0, 4200), (5800, 9900)]
}

test "a moment is good just when a note sung then is heard" {
  var dive = Dive(easy_crossing([Noise { racket: :ice, loudest_at: 7000 }]), Song(scales))
  dive.advance(u16(each(0..22) * 500), :up)
  was_good = is_good_moment(dive, :held)
  dive.advance(0, :held)
  dive.advance(4000, :up)
  expect was_good == (dive.fate(0) == :heard)
}

// A note is drowned if it starts from 4.3 s to 5.7 s, and the first one here lasts for 380 ms.
test "while a note is sounding, the hint is about the one that would follow it" {
  (first_at, is_second_heard) = each((4100, false), (5600, true))
  var dive = Dive(easy_crossing([Noise { racket: :ice, loudest_at: 7000 }]), Song(scales))
  dive.advance(u16(first_at), :up)
  dive.advance(0, :held)
  was_good = is_good_moment(dive, :held)
  dive.advance(400, :held)
  dive.advance(4000, :up)
  expect (dive.fate(1) == :heard) == is_second_heard
  expect was_good == is_second_heard
}

// The second note would begin 0.4 s after the first for a new press, and 0.76 s after it if held.
test "in the second beat of a long note, the hint depends on whether the button is already down" {
  (first_at, button, is_second_heard) = each(
    (3700, Button.pressed, true),
    (3700, Button.held, false),
    (5200, Button.pressed, false),
    (5200, Button.held, true),
  )
  var dive = Dive(easy_crossing([Noise { racket: :ice, loudest_at: 7000 }]), Song(scales, all_long))
  dive.advance(u16(first_at), :up)
  dive.advance(400, :held)
  was_good = is_good_moment(dive, button)
  dive.advance(400, button)
  dive.advance(4000, :up)
  expect (dive.fate(1) == :heard) == is_second_heard
  expect was_good == is_second_heard
}

test "in the gale, the gold is for the next note, and then for all that this whale has" {
  chart = Survey(atlantic.route[3])
  whole = Song([0, 7, 7, 7, 7, 7, 7, 7, 7, 7, 7, 7])
  low_a = whole.notes[0]
  for_low_a = [(3400, 6400), (8700, 11_100), (13_200, 13_900), (16_700, 18_700)]
  expect chart.gold(whole, low_a) == for_low_a
  expect chart.gold(whole, none) == [(3400, 6400), (8700, 9700), (16_700, 18_700)]
  expect chart.gold(whole.only([low_a]), none) == for_low_a
}
