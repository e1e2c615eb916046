// The first screen, where a whale sings by itself while the player chooses a song.
import ./address
import ./composer { Composer, Presets }
import ./controls
import ./dock { Dock }
import ./game
import ./player_bests
import ./recital
import ./rules/song

pub view Title() {
  <div class="title">
    <h1>"Song Across the Deep"</h1>
    <p>
      "At the right depth, the sea bends a song and carries it to a whale far away. Pass one from the Caribbean to the Arctic, and hear what’s left of it."
    </p>
  </div>
}

pub view Welcome() {
  live best = player_bests.best(address.ocean)
  live is_listening = recital.is_playing(:original)

  <Dock class="welcome">
    <div class="telling">
      <p class="eyebrow">
        if @best > 0 {
          "Your best is {@best} of {song.full_length}"
        } else {
          "Six whales · five crossings"
        }
      </p>
      <h2>"Choose a song"</h2>
      <Presets/>
    </div>
    <div class="song"><Composer/></div>
    <div class="actions">
      <button class="primary" autofocus on.click={game.begin()}>"Begin"</button>
      <button
        class="quiet"
        on.click={if @is_listening { recital.stop() } else { composer.listen() }}
      >
        if @is_listening { "Stop" } else { "Listen" }
      </button>
    </div>
    // The shield takes any press that begins too soon. Without its handlers, a finger would click
    // whatever is under it when it's lifted, and a mouse would take the focus from Begin.
    if controls.is_song_shielded {
      <div class="shield" on.touchstart.prevent={} on.mousedown.prevent={}></div>
    }
  </Dock>
}
