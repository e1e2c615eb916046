// The ways to sing: Space, the Sing button, or a press anywhere on the sea.
import ./game

const double_click_time = 500ms

// When a pointer was last lifted between dives or in a pause, as it is to click any button that
// leads to another screen.
var clicked_at = MonotonicTime.distant_past()

// A press that begins within this time from now may be the second of a double click.
pub fn double_click_left() -> Duration { @clicked_at + double_click_time - Clock.monotonic() }

pub fn press_key(event: KeyEvent) {
  if event.key == "Escape" and not event.repeat and game.phase == :diving {
    if game.is_paused { game.resume() } else { game.pause() }
  }

  if event.key != " " and event.key != "Enter" { return }

  // A key that's still down when a dive ends mustn't press the button that gets the focus.
  if event.repeat {
    event.prevent_default()
  } else if event.key == " " and game.is_swimming {
    event.prevent_default()
    game.hold(:key(event.key))
  } else if event.key == " "
      and Window.find("button:focus, input:focus, dialog[open]", "").is_empty() {
    // A click on the sea or the words takes the focus from the main button.
    event.prevent_default()
    Window.click_match(".actions .primary", 0)
  }
}

pub fn release_key(event: KeyEvent) {
  if game.let_go(:key(event.key)) { event.prevent_default() }
}

pub fn press_pointer(event: PointerEvent) {
  if event.button == 0 { game.hold(:pointer(event.id)) }
}

// Stet drops the second click of a double click on Dive or Resume, but not its press. So one that
// comes that soon has to outlast the double click.
fn press_sing(event: PointerEvent) {
  delay = double_click_left()
  if delay < 0s { return press_pointer(event) }
  if event.button == 0 { game.hold_after(delay, :pointer(event.id)) }
}

pub fn release_pointer(event: PointerEvent) {
  _ = game.let_go(:pointer(event.id))
  if not game.is_swimming { @clicked_at = Clock.monotonic() }
}

pub view SingButton() {
  <button
    class="sing"
    class.singing={game.is_singing}
    aria-disabled={not game.can_sing}
    autofocus
    on.pointerdown={press_sing(event)}
    // With this handler, the button follows a pointer that slides off it.
    on.pointermove={}
    on.contextmenu.prevent={}
    on.keydown.enter.prevent={if not event.repeat { game.hold(:key(event.key)) }}
    // A screen reader clicks without pressing anything.
    on.click={if event.click_count == 0 { game.sing_one_note() }}
  >
    if game.can_sing { "Hold to sing" } else { "Listening…" }
  </button>
}
