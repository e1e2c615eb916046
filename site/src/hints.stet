// Advice on how to sing. With hints on, the page shows when the next note would be heard.
import ./controls
import ./game
import ./prefs
import ./rules/survey { Survey }

live chart = if prefs.has_hints { some(Survey(game.route[game.leg])) } else { none }

// The dive changes in every frame, but these seldom do.
live whale_song = game.journey.dive.song
live next = game.journey.dive.next_note()

// The stretches of the dive to light up, as their first and last milliseconds.
pub live windows = if @chart is some(chart) { chart.gold(@whale_song, @next) } else { [] }

pub view Advice() {
  <div class="advice">
    if prefs.has_hints and game.can_sing { <Prompt/> }
    if @whale_song.has_note_made_long() {
      <p class="tapping">"With long notes, tapping moves on sooner than holding."</p>
    }
  </div>
}

view Prompt() {
  live is_good = survey.is_good_moment(game.journey.dive, controls.next_press)

  <p class="prompt" class.now={@is_good} role="status">
    if @is_good { "Sing now" } else { "Wait" }
  </p>
}
