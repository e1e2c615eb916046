// What the browser remembers between visits.
import json { Json }
import storage
import widgets/toasts
import ./rules/bests { Best }
import ./rules/oceans { Number, Ocean }
import ./rules/song

// `best` is Classic's.
data Prefs { is_muted: Bool = false, has_hints: Bool = false, best: Int = 0 }
Prefs is Json

data Switches { is_muted: Bool = false, has_hints: Bool = false }
Switches is Json

// A best that no journey could have earned counts as none, and the switches are kept.
fn parse(text: Str) -> Prefs? {
  if json.try_decode<Prefs>(text) is some(whole) and 0 <= whole.best <= song.full_length {
    return whole
  }

  switches = try json.try_decode<Switches>(text)
  Prefs { is_muted: switches.is_muted, has_hints: switches.has_hints }
}

live saved = storage.slot("song-across-the-deep", Prefs {}, from_text: parse)

pub live is_muted = @saved.value.is_muted
pub live has_hints = @saved.value.has_hints

var saved_bests = read_bests()
live other_tabs = storage.watch(bests.key_prefix, on.outside_change: @saved_bests = read_bests())

// What the browser wouldn't save still counts until the page is closed.
var unsaved_bests = Map<Number, Best>()

fn read_bests() -> List<Best> {
  List.filled_by(oceans.last_number, i => bests.read(Storage.get(:local, bests.key_of(i + 1))))
}

// The most notes that have ever crossed this ocean.
pub fn best(ocean: Ocean) -> Best {
  :numbered(number) = ocean else return @saved.value.best
  max(@saved_bests[number - 1], @unsaved_bests.get(number) else 0)
}

// Another ocean than `current`, and one with no best if there is one.
pub fn draw_new_ocean(current: Ocean) -> Ocean {
  numbers =
    bests.new_numbers(current, List.filled_by(oceans.last_number, i => best(:numbered(i + 1))))
  :numbered(numbers[Random.below(numbers.size)])
}

pub fn set_muted(is_on: Bool) { @saved.change(it => it.is_muted = is_on) }

pub fn set_hints(is_on: Bool) { @saved.change(it => it.has_hints = is_on) }

pub fn record_crossing(ocean: Ocean, notes: Best) {
  :numbered(number) = ocean else return @saved.change(it => it.best = max(it.best, notes))
  if not save_best(number, notes) {
    @unsaved_bests[number] = max(@unsaved_bests.get(number) else 0, notes)
    toasts.show("Your best couldn’t be saved on this device.", kind: :warning)
  }

  @saved_bests = read_bests()
}

// This goes by what's saved now, which this tab may not have heard of. It returns false if the
// browser refuses.
fn save_best(number: Number, notes: Best) -> Bool {
  // It writes to no other ocean's key, and only over a worse best.
  claim before Storage.set(area, written, value) {
    written == bests.key_of(number)
      and bests.read(value) == notes
      and last Storage.get(area, written) returned found
      and bests.read(found) < notes
  }

  key = bests.key_of(number)
  notes <= bests.read(Storage.get(:local, key)) or Storage.set(:local, key, "{notes}")
}
