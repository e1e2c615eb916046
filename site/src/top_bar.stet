// The bar over the sky.
import ./game
import ./story

pub view TopBar() {
  <header class="top">
    <h1>"Song Across the Deep"</h1>
    <Route/>
  </header>
}

// The six whales, and how many notes each has had so far.
view Route() {
  live counts = game.journey.versions().map(version => version.notes.size)

  <ol class="route" aria-label="The whales">
    for i, whale in story.whales key i {
      <li aria-current={if i == game.leg { "step" } else { none }} class.reached={i <= game.leg}>
        <span class="count">
          if i <= game.leg { "{@counts[i]} " }
        </span>
        <span class="name">{whale.name}</span>
      </li>
    }
  </ol>
}
