import ./atlantic
import ./song { Song, Tune }
import ./tunes

const homeward = tunes.presets[0].tune
const low_then_high: Tune = [0, 7, 7, 7, 7, 7, 7, 7, 7, 7, 7, 7]

fn silent_until(leg: Size, ms: u16, tune: Tune = homeward) -> Dive {
  var dive = Dive(atlantic.route[leg], Song(tune))
  dive.advance(ms, :up)
  dive
}

fn hoops(leg: Size, moments: [u16]) -> List<Hoop> {
  moments.map(ms => Aim(silent_until(leg, ms)).hoop)
}

test "the hoop warns of the ice and of the ships" {
  expect hoops(4, [1000, 5000, 7000, 10_000, 11_300, 18_500])
    == [:dark, :lit, :warning, :lit, :warning, :warning]
  expect hoops(2, [3500, 5000, 10_500, 12_000, 14_000]) == [:lit, :warning, :lit, :dark, :warning]
}

test "the hoop goes by the pitch of the next note" {
  expect Aim(silent_until(3, 10_500, tune: low_then_high)).hoop == :lit

  var dive = silent_until(3, 4000, tune: low_then_high)
  dive.advance(0, :held)
  dive.advance(6500, :up)
  expect Aim(dive).hoop == :warning
}

// Under the ice, a note that starts at 6.6 s is heard, and one that starts a beat later isn't.
test "while a note is sounding, the hoop is for this instant, though the hint looks ahead" {
  var dive = silent_until(4, 6600)
  dive.advance(0, :held)
  expect Aim(dive).hoop == :lit and not survey.is_good_moment(dive, :held)
}

test "the hoop is dark once there's nothing left to sing" {
  var dive = silent_until(0, 3400)
  dive.advance(5000, :held)
  expect hoops(0, [8400]) == [:lit] and Aim(dive) == Aim { rays: [], hoop: :dark }
}
