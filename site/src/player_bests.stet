// The player's best in each ocean, which is the most notes that have ever crossed it. Browsers have
// Classic's beside the switches, and each of the others under a key of its own.
import storage
import widgets/toasts
import ./prefs
import ./rules/bests { Best }
import ./rules/oceans { Number, Ocean }

var saved = read_numbered()
live other_tabs = storage.watch(bests.key_prefix, on.outside_change: @saved = read_numbered())

// What the browser wouldn't save still counts until the page is closed.
var unsaved = List<(Ocean, Best)>()

// This gathers the bests from wherever they're kept.
live by_ocean = {
  var highest = Map<Ocean, Best>()
  for (ocean, notes) in [(Ocean.classic, prefs.classic_best)] + @saved + @unsaved {
    highest[ocean] = max(highest.get(ocean) else 0, notes)
  }

  highest
}

pub fn best(ocean: Ocean) -> Best { @by_ocean.get(ocean) else 0 }

pub fn record_crossing(ocean: Ocean, notes: Best) {
  match ocean {
    :classic => prefs.raise_classic_best(notes)
    :numbered(number) => raise_numbered_best(number, notes)
  }
}

fn raise_numbered_best(number: Number, notes: Best) {
  if not save_best(number, notes) {
    @unsaved.push((:numbered(number), notes))
    toasts.show("Your best couldn’t be saved on this device.", kind: :warning)
  }

  @saved = read_numbered()
}

// The numbered oceans that have a saved best.
fn read_numbered() -> List<(Ocean, Best)> {
  var found = List<(Ocean, Best)>()
  for number in 1..=oceans.last_number {
    notes = bests.read(Storage.get(:local, bests.key_of(number)))
    if notes > 0 { found.push((:numbered(number), notes)) }
  }

  found
}

// This goes by what's saved now, which this tab may not have heard of. It returns false if the
// browser refuses.
fn save_best(number: Number, notes: Best) -> Bool {
  // It writes to no other ocean's key, and only over a worse best.
  claim before Storage.set(area, written, value) {
    written == bests.key_of(number)
      and bests.read(value) == notes
      and last Storage.get(area, written) returned found
      and bests.read(found) < notes
  }

  key = bests.key_of(number)
  notes <= bests.read(Storage.get(:local, key)) or Storage.set(:local, key, "{notes}")
}
