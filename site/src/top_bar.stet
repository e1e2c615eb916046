// The bar over the sky.
import icons { Icon }
import widgets/dialog
import widgets/tooltips
import ./game
import ./picker { OceanPicker }
import ./prefs
import ./story

pub view TopBar() {
  <header class="top">
    if game.phase == :welcome {
      <OceanPicker/>
    } else {
      <hgroup>
        <h1>"Song Across the Deep"</h1>
        <p class="ocean-name">{game.began_with.ocean.name()}</p>
      </hgroup>
      <Route/>
    }
    if game.phase is not :welcome | :finale {
      <Tool
        label="Hints"
        icon={if prefs.has_hints { icons.lightbulb } else { icons.lightbulb_off }}
        aria-pressed={prefs.has_hints}
        on.click={prefs.set_hints(not prefs.has_hints)}
      />
      <Tool
        label="Pause"
        icon={icons.pause}
        disabled={not game.is_swimming}
        on.click={game.pause()}
      />
      <Tool label="Start over" icon={icons.rotate_ccw} on.click={ask_to_start_over()}/>
    }
    <Tool
      label="Sound"
      icon={if prefs.is_muted { icons.volume_x } else { icons.volume_2 }}
      aria-pressed={not prefs.is_muted}
      on.click={prefs.set_muted(not prefs.is_muted)}
    />
    <tooltips.Tooltips/>
  </header>
}

view Tool(label: Str, icon: icons.Drawing, ...button) {
  <button class="ghost icon" aria-label={label} data-tip={label} ...><Icon name={icon}/></button>
}

// It only asks if there's a crossing to lose.
action ask_to_start_over() {
  skip if running

  game.pause()
  if game.leg == 0
      or await dialog.confirm(
        "Start over?",
        detail: "The song has come as far as {game.singer.home}, and will go back to the first whale.",
        accept: "Yes, start over",
        decline: "Keep going",
        is_destructive: true,
      ) {
    game.start_over()
  }
}

// The six whales, and how many notes each has had so far.
view Route() {
  live current = if game.phase == :finale { game.leg + 1 } else { game.leg }
  live counts = game.journey.versions().map(version => version.notes.size)

  <ol class="route" aria-label="The whales">
    for i, whale in story.whales key i {
      <li aria-current={if i == @current { "step" } else { none }} class.reached={i <= @current}>
        <span class="count">
          if i <= @current { "{@counts[i]} " }
        </span>
        <span class="name">{whale.name}</span>
      </li>
    }
  </ol>
}
