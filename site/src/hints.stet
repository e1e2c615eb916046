// With hints on, the page shows when the next note would be heard.
import ./game
import ./prefs
import ./rules/atlantic
import ./rules/survey { Survey }

live chart = if prefs.has_hints { some(Survey(atlantic.route[game.leg])) } else { none }

// After a dive, the hints are for the first note, to show what might have been.
live note = game.journey.dive.next_note() else game.journey.dive.song.notes[0]

// The stretches of the dive to light up, as their first and last milliseconds.
pub live windows = if @chart is some(chart) { chart.windows(@note) } else { [] }

pub view Prompt() {
  live is_good = survey.is_good_moment(game.journey.dive)

  <p class="prompt" class.now={@is_good} role="status">
    if @is_good { "Sing now" } else { "Wait" }
  </p>
}
