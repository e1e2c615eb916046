import ./atlantic
import ./helpers { scales }
import ./oceans { Ocean }

test "the whale gets its whole song across, and then dives again" {
  song = Song(scales)
  var dive = start(atlantic.route[0], song)
  expect dive.fates().has(:traveling)
  while dive.now < 19_000 { carry_on(edit dive, song, 20) }
  expect dive.heard() == song
  carry_on(edit dive, song, 20)
  expect dive.now == 20 and dive.calls.is_empty()
}

test "in every ocean, the whale has begun to sing when it appears" {
  set_time_limit(2m)
  for number in 1..=999 {
    dive = start(Ocean.numbered(number).route()[0], Song(scales))
    expect not dive.calls.is_empty()
    expect dive.calls.all(call => dive.crossing.heard_at(call) is not none)
  }
}
