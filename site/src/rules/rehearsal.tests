import ./helpers { scales }

test "the whale gets its whole song across, and then dives again" {
  song = Song(scales)
  var dive = start(song)
  expect dive.fates().has(:traveling)
  while dive.now < 19_000 { carry_on(edit dive, song, 20) }
  expect dive.heard() == song
  carry_on(edit dive, song, 20)
  expect dive.now == 20 and dive.calls.is_empty()
}
