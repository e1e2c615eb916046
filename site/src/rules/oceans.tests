// These try all 999 oceans. They go by README.md's rules, and owe nothing to the search.
import ./crossing { Call, Crossing }
import ./helpers { any_note_of }
import ./sea
import ./song { Pitch }

fn route_of(number: Int) -> Route { Ocean.numbered(number).route() }

fn rackets(water: Crossing) -> Text {
  water.noises.map(noise => noise.racket.name).sorted().join(" ")
}

test "every ocean starts quiet and ends under ice, with one of each other kind between" {
  var orders = Map<List<Text>, Int>()
  for number in 1..=999 {
    [first, a, b, c, last] = route_of(number).map(rackets)[..] else panic("there are five")
    expect first == "" and last is "ice ice" | "ice ice ice"
    expect [a, b, c].sorted().join(", ") is ", ship ship, ship squall" | ", ship squall, squall"
    orders.get_or_insert([a, b, c], 0) += 1
  }

  expect orders.size == 12 and orders.all((_, count) => count >= 50)
}

// The whale's clearance is measured from the shallower of the two columns that it's between.
fn is_clear_of_seabed(water: Crossing, x: Int, depth: Int) -> Bool {
  depth + 300 < min(water.sea.seabed[x / 50], water.sea.seabed[x.ceil_div(50)])
}

test "in every ocean the seas meet, the dives last 18 to 26 s, and no whale nears the seabed" {
  set_time_limit(2m)
  for number in 1..=999 {
    route = route_of(number)
    for i in 1..route.size {
      expect route[i - 1].sea.seabed.last() == route[i].sea.seabed.first()
      expect route[i - 1].sea.channel.last() == route[i].sea.channel.first()
    }

    for leg, water in route {
      expect 18_000 <= water.dive_ms() <= 26_000
      for ms in 0..=water.dive_ms() by 50 {
        singer = water.singer_at(ms)
        expect is_clear_of_seabed(water, singer.x, singer.depth)
      }

      // In a handover the listener swims on into the next sea, and only rises.
      depth = water.sea.listener_depth
      for x in sea.listener_x..=sea.width by 50 { expect is_clear_of_seabed(water, x, depth) }
      if route.get(leg + 1) is some(next) {
        for x in 0..=crossing.dive_from_x by 50 { expect is_clear_of_seabed(next, x, depth) }
      }
    }
  }
}

// For each tenth of a second, whether each pitch would be heard over the noises of `water`.
fn hearings(water: Crossing, edit calls: [Call]) -> List<[Bool; 8]> {
  var heard = List.filled(calls.size, [false; 8])
  for tenth, edit call in calls {
    for pitch in 0..8 {
      call.note.pitch = pitch
      heard[tenth][pitch] = water.heard_at(call) is not none
    }
  }

  heard
}

fn notes_that_fit(heard: [[Bool; 8]]) -> Int {
  var notes = 0, tenth = 2
  while tenth < heard.size - 2 {
    if heard[tenth - 2..tenth + 3].all(pitches => not pitches.has(false)) {
      notes += 1
      tenth += if notes % 4 == 0 { 8 } else { 4 }
    } else {
      tenth += 1
    }
  }

  notes
}

fn most_tenths_of_gold(heard: [[Bool; 8]], pitch: Pitch) -> Int {
  var longest = 0, run = 0
  for pitches in heard {
    run = if pitches[pitch] { run + 1 } else { 0 }
    longest = max(longest, run)
  }

  longest
}

fn calls_of(water: Crossing) -> List<Call> {
  List.filled_by(water.dive_ms().ceil_div(100), tenth => Call {
    note: any_note_of(0),
    sung_at: u32(tenth * 100),
    rays: water.rays_at(tenth * 100),
  })
}

expect [2, 3].map(leg => {
  var calls = calls_of(atlantic.route[leg])
  notes_that_fit(hearings(atlantic.route[leg], edit calls))
}) == [10, 12]

// The name of the first rule that the crossing breaks.
fn flaw_in(water: Crossing, leg: Int) -> Str? {
  var calls = calls_of(water)
  heard = hearings(water, edit calls)
  if notes_that_fit(heard) < 12 { return "it has no room for a song" }
  if leg == 0 { return none }

  for pitch in 0..8 {
    if most_tenths_of_gold(heard, pitch) > 48 { return "its gold is too long" }
  }

  if water.noises.is_empty() and not calls.any(call => is_stopped_by_ridge(water, call)) {
    return "its ridge stops nothing"
  }

  calm = hearings(Crossing { ..water, noises: [] }, edit calls)
  for source in water.noises {
    if hearings(Crossing { ..copy water, noises: [source] }, edit calls) == calm {
      return "a noise drowns nothing"
    }
  }

  none
}

fn is_stopped_by_ridge(water: Crossing, call: Call) -> Bool {
  ray = call.lost_ray()
  ray.ending == :seabed and ray.end.depth < water.sea.channel[ray.end.x / 50] + 400
}

fn expect_fair_but_not_free(first: Int, last: Int) {
  for number in first..=last {
    for leg, water in route_of(number) {
      expect (number, leg, flaw_in(water, leg)) == (number, leg, none)
    }
  }
}

// These are three tests so that they can run side by side.
test "oceans 1 to 333 are fair but not free, and each ridge and noise costs notes" {
  set_time_limit(10m)
  expect_fair_but_not_free(1, 333)
}

test "oceans 334 to 666 are fair but not free, and each ridge and noise costs notes" {
  set_time_limit(10m)
  expect_fair_but_not_free(334, 666)
}

test "oceans 667 to 999 are fair but not free, and each ridge and noise costs notes" {
  set_time_limit(10m)
  expect_fair_but_not_free(667, 999)
}

fn numbers_in(water: Crossing) -> List<Int> {
  (water.sea.seabed + water.sea.channel).map(depth => Int(depth))
    + [Int(water.sea.listener_depth), Int(water.sea.bounce_loss)]
    + water.dive.flat_map(((ms, depth)) => [ms, depth])
    + water.noises.flat_map(noise => [Int(noise.racket), Int(noise.loudest_at)])
}

// If this fails, a change has altered oceans that people have played, and sent to each other.
test "each number gives the ocean that it always has" {
  set_time_limit(2m)
  var checksum = 0
  for number in 1..=999 {
    for value in route_of(number).flat_map(numbers_in) {
      checksum = (checksum * 31 + value) % 1_000_000_007
    }
  }

  expect checksum == 372_018_948
}

expect Ocean.classic.route() == atlantic.route

test "every ocean comes back from its number, with or without zeros in front" {
  for number in 1..=999 {
    expect from_digits("{number}") == Ocean.numbered(number)
    expect from_digits(number.zero_pad(30)) == Ocean.numbered(number)
  }
}

test "nothing else is an ocean's number" {
  expect from_digits(
    each(
      "",
      "0",
      "000",
      "1000",
      "-3",
      "+3",
      "4.5",
      "4.0",
      "1e2",
      "0x10",
      "abc",
      "7a",
      "4 5",
      "٧",
      "18446744073709551623",
    )
  ) is none
}
