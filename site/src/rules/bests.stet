// How a numbered ocean's best result is saved. It's the most notes that have crossed, or 0 for
// none.
import ./oceans { Number }
import ./song

pub type Best = Int where 0 <= it <= song.full_length

pub const key_prefix = "song-across-the-deep/ocean/"

// Each ocean has a key of its own, so that saving or damaging one best can't touch another.
pub fn key_of(number: Number) -> Text { "{key_prefix}{number}" }

// A best that no journey could have earned counts as none.
pub fn read(saved: Str?) -> Best {
  text = saved else return 0
  Best.of(text.to_int() else 0) else 0
}

test read {
  none                   => 0
  "1"                    => 1
  "12"                   => 12
  "13"                   => 0
  "-1"                   => 0
  "4.5"                  => 0
  ""                     => 0
  "null"                 => 0
  "99999999999999999999" => 0
}
