// What a best is, how a numbered ocean's is saved, and which oceans are still to cross.
import ./oceans { Number, Ocean }
import ./song

// The most notes that have crossed an ocean, or 0 for none.
pub type Best = Int where 0 <= it <= song.full_length

pub const key_prefix = "song-across-the-deep/ocean/"

// Each numbered ocean has a key of its own, so that saving or damaging one best can't touch
// another.
pub fn key_of(number: Number) -> Text { "{key_prefix}{number}" }

pub proof fn keys_differ(number: Number, other: Number) {
  claim (key_of(number) == key_of(other)) == (number == other)
}

// A best that no journey could have earned counts as none.
pub fn from_saved(number: Int?) -> Best { Best.of(number else 0) else 0 }

pub fn read(saved: Str?) -> Best { from_saved(saved?.to_int()) }

pub proof fn a_best_reads_back(best: Best) { claim read("{best}") == best }

// The numbers that "New ocean" draws from. They're the others that have no best, or if there are
// none, all the others. Ocean n's best is at n - 1.
pub fn new_numbers(current: Ocean, bests: [Best]) -> List<Number> {
  require bests.size == oceans.last_number
  spec has_uncrossed = any number in 1..=999 {
    current != :numbered(number) and bests[number - 1] == 0
  }

  claim not result.is_empty()
  claim every number in 1..=999 {
    result.has(number)
      == (current != :numbered(number) and (bests[number - 1] == 0 or not has_uncrossed))
  }

  var others = List<Number>(), uncrossed = List<Number>()
  for number in 1..=oceans.last_number {
    invariant every other in 1..=999 {
      others.has(other) == (other < number and current != :numbered(other))
        and uncrossed.has(other) == (others.has(other) and bests[other - 1] == 0)
    }

    if current == :numbered(number) { continue }
    others.push(number)
    if bests[number - 1] == 0 { uncrossed.push(number) }
  }

  if uncrossed.is_empty() { others } else { uncrossed }
}
