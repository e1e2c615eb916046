// What the page says about a dive.
import ./rules/dive { Fate }
import ./rules/song

pub table describe(fate: Fate) -> Str {
  :waiting                => "still to sing"
  :traveling              => "on the way"
  :heard                  => "heard"
  :drowned(some(:ship))   => "drowned by a ship"
  :drowned(some(:squall)) => "drowned by rain"
  :drowned(some(:ice))    => "drowned by cracking ice"
  :drowned(none)          => "too faint to hear"
  :seabed                 => "lost against the seabed"
  :astray                 => "passed out of earshot"
  :unsung                 => "never sung"
}

pub fn outcome(listener: Str, fates: [Fate]) -> Text {
  heard = fates.count(fate => fate == :heard)
  if heard == 0 { return "{listener} heard nothing" }
  if heard < fates.size { return "{listener} heard {heard} of {fates.size} notes" }
  if heard == 1 {
    "{listener} heard the one note left"
  } else {
    "{listener} heard all {heard} notes"
  }
}

// How the other notes were lost, as in "2 lost against the seabed, 1 never sung."
pub fn losses(fates: [Fate]) -> Text {
  var counts = Map<Text, Int>()
  for fate in fates {
    if fate != :heard { counts.get_or_insert(describe(fate), 0) += 1 }
  }

  if counts.is_empty() { return "Nothing was lost on this crossing." }
  counts.map((how, count) => "{count} {how}").join(", ") + "."
}

pub fn verdict(notes: Int) -> Text {
  if notes == song.full_length { return "The whole song crossed the ocean" }
  "{notes} of {song.full_length} notes crossed the ocean"
}

expect verdict(12) == "The whole song crossed the ocean"
expect outcome("Isa", [:heard, :seabed, :heard]) == "Isa heard 2 of 3 notes"
expect outcome("Isa", [:heard, :heard]) == "Isa heard all 2 notes"
expect outcome("Isa", [:heard]) == "Isa heard the one note left"
expect outcome("Isa", [:unsung]) == "Isa heard nothing"
expect losses([:drowned(none)]) == "1 too faint to hear."
expect losses([:heard]) == "Nothing was lost on this crossing."

expect losses([:seabed, :heard, :drowned(:ship), :seabed])
  == "2 lost against the seabed, 1 drowned by a ship."
