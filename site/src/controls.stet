// Follows a press from a key, a click or a touch to the dive. There are three ways to sing: Space,
// the Sing button, and a press anywhere on the sea.
import ./clock
import ./game
import ./rules/dive { Button, Down }

// Anything that can hold the button down. The whale sings until the last of them lets go.
type Holder = key(Text) | pointer(Int)

var holders = Set<Holder>()

pub live is_singing = game.can_sing and not @holders.is_empty()

// The button, as each frame finds it.
pub live button_now: Button = if @is_singing { :held } else { :up }

// What another press would amount to. A second finger or key isn't a new press.
pub live next_press: Down = if @holders.is_empty() { :pressed } else { :held }

pub fn press_key(event: KeyEvent) {
  if event.key == "Escape" and not event.repeat and game.phase == :diving {
    if game.is_paused { game.resume() } else { game.pause() }
  }

  if event.key != " " and event.key != "Enter" { return }

  // A key that's still down when a dive ends mustn't press the button that gets the focus.
  if event.repeat {
    event.prevent_default()
  } else if event.key == " " and game.is_swimming {
    event.prevent_default()
    hold(:key(event.key))
  } else if event.key == " "
      and Window.find("button:focus, input:focus, dialog[open]", "").is_empty() {
    // A click on the sea or the words takes the focus from the main button.
    event.prevent_default()
    Window.click_match(".actions .primary", 0)
  }
}

pub fn release_key(event: KeyEvent) {
  if @holders.swap_remove(:key(event.key)) { event.prevent_default() }
}

pub fn press_enter_on_sing(event: KeyEvent) {
  if not event.repeat { hold(:key(event.key)) }
}

pub fn press_sea(event: PointerEvent) {
  if event.button == 0 { hold(:pointer(event.id)) }
}

pub fn press_sing(event: PointerEvent) {
  if event.button != 0 { return }
  if half_second_left() < 0s { return hold(:pointer(event.id)) }
  @early_pointers.add(event.id)
  count_early_pointers()
}

pub fn release_pointer(event: PointerEvent) {
  _ = @holders.swap_remove(:pointer(event.id))
  _ = @early_pointers.swap_remove(event.id)
  if not game.is_swimming { @clicked_at = Clock.monotonic() }
}

// A screen reader clicks without pressing anything, so its click is a press that takes no time.
pub fn click_sing(event: PointerEvent) {
  if event.click_count == 0 and game.is_swimming { game.swim(0, @next_press) }
}

fn hold(holder: Holder) {
  if not game.is_swimming { return }

  // A press can be over before the next frame, so the dive gets it at once.
  game.swim(0, @next_press)
  @holders.add(holder)
}

pub fn let_all_go() {
  @holders = Set<Holder>()
  @early_pointers = Set<Int>()
}

// For half a second after a click, a press may be the second of a double click, and land on what
// has taken the clicked button's place. Stet drops a button's second click only if it ends in time,
// and never drops a press or a slider's move. So the rest of this file guards Sing and the song.
const half_second = 500ms

// When a pointer was last lifted between dives or in a pause, as it is to click any button that
// leads to another screen.
var clicked_at = MonotonicTime.distant_past()

// These went down on Sing during the half second, and don't count yet.
var early_pointers = Set<Int>()

// While this is true, the first screen has a shield over the song.
pub var is_song_shielded = false

fn half_second_left() -> Duration { @clicked_at + half_second - Clock.monotonic() }

// Every early pointer is waiting out the same click, so one wait serves them all. Those that are
// still down count from its end, which may fall between two frames.
action count_early_pointers() {
  restart if running

  await sleep(half_second_left())
  for id in replace(edit @early_pointers, Set<Int>()) {
    clock.catch_up()
    hold(:pointer(id))
  }
}

// Call this as the first screen comes back. It does nothing unless a click has brought it.
pub action shield_song() {
  restart if running

  @is_song_shielded = half_second_left() > 0s
  await sleep(half_second_left())
  @is_song_shielded = false
}
