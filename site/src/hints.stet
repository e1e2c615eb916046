// Help with when to sing. With hints on, there's gold on the whale's track, and a prompt that says
// "Sing now" or "Wait". The sentence about tapping shows with hints on or off.
import ./controls
import ./game
import ./prefs
import ./rules/survey { Survey }

live chart = if prefs.has_hints { some(Survey(game.route[game.leg])) } else { none }

// The dive changes in every frame, but these seldom do.
live whale_song = game.journey.dive.song
live next = game.journey.dive.next_note()

// The stretches of the dive to light up, as their first and last milliseconds.
pub live gold = if @chart is some(chart) { chart.gold(@whale_song, @next) } else { [] }

pub view Coaching() {
  <div class="coaching">
    if prefs.has_hints and game.can_sing { <Prompt/> }
    if @whale_song.has_note_made_long() {
      <p class="tapping">"With long notes, tapping moves on sooner than holding."</p>
    }
  </div>
}

view Prompt() {
  live is_good = survey.is_good_moment(game.journey.dive, controls.next_press)

  <p class="prompt" class.now={@is_good} role="status">
    if @is_good { "Sing now" } else { "Wait" }
  </p>
}
