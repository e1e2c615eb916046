// The bar over the sky.
import icons { Icon }
import widgets/dialog
import ./game
import ./prefs
import ./story

pub view TopBar() {
  <header class="top">
    if game.phase != :welcome {
      <h1>"Song Across the Deep"</h1>
      <Route/>
    }
    if game.phase is not :welcome | :finale {
      <button
        class="ghost icon"
        aria-label="Pause"
        title="Pause (Esc)"
        disabled={not game.is_swimming}
        on.click={game.pause()}
      >
        <Icon name={icons.pause}/>
      </button>
      <button
        class="ghost icon"
        aria-label="Start over"
        title="Start over"
        on.click={ask_to_start_over()}
      >
        <Icon name={icons.rotate_ccw}/>
      </button>
    }
    <button
      class="ghost icon"
      aria-label="Sound"
      title="Sound"
      aria-pressed={not prefs.is_muted}
      on.click={prefs.set_muted(not prefs.is_muted)}
    >
      <Icon name={if prefs.is_muted { icons.volume_x } else { icons.volume_2 }}/>
    </button>
  </header>
}

// It only asks if there's a crossing to lose.
action ask_to_start_over() {
  skip if running

  game.pause()
  if game.leg == 0
      or await dialog.confirm(
        "Start over?",
        detail: "The song has come as far as {game.singer.home}, and will go back to the first whale.",
        accept: "Yes, start over",
        decline: "Keep going",
        is_destructive: true,
      ) {
    game.start_over()
  }
}

// The six whales, and how many notes each has had so far.
view Route() {
  live current = if game.phase == :finale { game.leg + 1 } else { game.leg }
  live counts = game.journey.versions().map(version => version.notes.size)

  <ol class="route" aria-label="The whales">
    for i, whale in story.whales key i {
      <li aria-current={if i == @current { "step" } else { none }} class.reached={i <= @current}>
        <span class="count">
          if i <= @current { "{@counts[i]} " }
        </span>
        <span class="name">{whale.name}</span>
      </li>
    }
  </ol>
}
