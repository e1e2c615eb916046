// The bar over the sky.
import icons { Icon }
import ./game
import ./prefs
import ./story

pub view TopBar() {
  <header class="top">
    if game.phase != :welcome {
      <h1>"Song Across the Deep"</h1>
      <Route/>
    }
    <button
      class="ghost icon"
      aria-label="Sound"
      title="Sound"
      aria-pressed={not prefs.is_muted}
      on.click={prefs.set_muted(not prefs.is_muted)}
    >
      <Icon name={if prefs.is_muted { icons.volume_x } else { icons.volume_2 }}/>
    </button>
  </header>
}

// The six whales, and how many notes each has had so far.
view Route() {
  live current = if game.phase == :finale { game.leg + 1 } else { game.leg }
  live counts = game.journey.versions().map(version => version.notes.size)

  <ol class="route" aria-label="The whales">
    for i, whale in story.whales key i {
      <li aria-current={if i == @current { "step" } else { none }} class.reached={i <= @current}>
        <span class="count">
          if i <= @current { "{@counts[i]} " }
        </span>
        <span class="name">{whale.name}</span>
      </li>
    }
  </ol>
}
