// Decides what's played, and when the page keeps quiet.
import ./game
import ./prefs
import ./rules/cues { Cue }
import ./rules/noise
import ./sound/speaker { Speaker }

var is_awake = false
var is_hidden = false

live racket = if game.is_swimming { game.journey.dive.racket_now() } else { none }
live excess = if @racket is none { 0 } else { game.journey.dive.noise_now() - noise.calm }

// Call this from a click or a key press.
pub fn wake() {
  Speaker.wake()
  @is_awake = true
}

pub fn play(cue: Cue) {
  match cue {
    :sung(note) => Speaker.sing(note, :singer)
    :heard(note) => Speaker.sing(note, :listener)
    :buried(_) => Speaker.thud()
  }
}

task follow_noise {
  run while @is_awake
  restart on @racket, @excess

  Speaker.set_din(@racket, @excess)
}

task follow_muting {
  run while @is_awake
  restart on prefs.is_muted, @is_hidden

  Speaker.set_muted(prefs.is_muted or @is_hidden)
}

task watch_tab {
  loop {
    await Window.wait_for(["visibilitychange"])
    @is_hidden = not Window.is_visible()
  }
}
