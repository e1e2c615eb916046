test "a draft has the noises of its kind, each far enough from the next to be seen alone" (
  number: u16,
  leg: Leg,
  attempt: u8,
) {
  noises = draft(number, leg, attempt).noises
  rackets = noises.map(noise => noise.racket.name).sorted().join(" ")
  expect match outline(number).kinds[leg] {
    :open_water | :ridge => rackets == ""
    :ships => rackets == "ship ship"
    :squall => rackets == "squall"
    :ship_and_squall => rackets == "ship squall"
    :ice => rackets is "ice ice" | "ice ice ice"
  }

  for i in 1..noises.size {
    expect noises[i].loudest_at >= noises[i - 1].loudest_at + 5000
  }
}

test "any draft of a crossing meets any draft of the next" (number: u16, first: u8, second: u8) {
  leg = each(0..4)
  (before, after) = (draft(number, leg, first).sea, draft(number, leg + 1, second).sea)
  expect before.seabed.last() == after.seabed.first()
  expect before.channel.last() == after.channel.first()
}

test "another attempt gives another crossing" (number: u16, leg: Leg, attempt: u8) {
  expect draft(number, leg, attempt) != draft(number, leg, Int(attempt) + 1)
}
