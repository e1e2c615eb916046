fn arrivals_of(water: Crossing, racket: Racket) -> List<Int> {
  water.noises.filter(noise => noise.racket == racket).map(noise => Int(noise.loudest_at))
}

// A mountain stands in the channel if its top is within the glow that's drawn below the middle.
fn has_mountain_in_channel(water: Crossing) -> Bool {
  List
    .filled_by(201, column => water.sea.seabed[column] - water.sea.channel[column])
    .any(gap => gap < 300)
}

fn is_true_of(chapter: Chapter, water: Crossing) -> Bool {
  (ships, squalls) = (arrivals_of(water, :ship), arrivals_of(water, :squall))
  cracks = arrivals_of(water, :ice)
  said = "{chapter.title}. {chapter.advice}".lower_ascii()
  passes_in_time = (ships + squalls).all(ms => ms < water.dive_ms())
  said.contains("ship") == not ships.is_empty()
    and said.contains("ships") == (ships.size > 1)
    and said.contains("rain ") == not squalls.is_empty()
    and said.contains(" ice") == not cracks.is_empty()
    and (not said.contains("will pass") or passes_in_time)
    and (not said.contains("two will") or ships.size == 2)
    and (not said.contains("then the squall") or ships[0] < squalls[0])
    and (not said.contains("then the ship") or squalls[0] < ships[0])
    and (not said.contains("mountain") or has_mountain_in_channel(water))
    and (not said.contains("rises to the surface") or water.sea.channel[200] < 100)
}

test "in every ocean, each title and its advice are true of their crossing" {
  set_time_limit(2m)
  for number in 1..=999 {
    ocean = Ocean.numbered(number)
    (route, told) = (ocean.route(), chapters(ocean))
    expect Set.of(told.map(chapter => chapter.title)).size == 5
    expect told[0].advice.contains("light the far whale’s hoop")
    for leg, chapter in told {
      expect is_true_of(chapter, route[leg])
      is_quiet = route[leg].noises.is_empty()
      expect (chapter.title == "The Ridge") == (leg > 0 and is_quiet)
      expect chapter.advice.contains("warning triangle")
        == (not is_quiet and route[..leg].all(water => water.noises.is_empty()))
    }
  }
}

test "no advice is longer than Classic's, which is all that a small phone has room for" {
  set_time_limit(2m)
  room = classic_chapters.map(chapter => chapter.advice.char_count()).max() else 0
  for number in 1..=999 {
    expect chapters(:numbered(number)).all(chapter => chapter.advice.char_count() <= room)
  }
}

expect chapters(:classic).map(chapter => chapter.title)
  == ["The Sound Channel", "The Ridge", "The Shipping Lane", "The Gale", "Under the Ice"]
