// The song that the first whale will sing. It's kept in the address, so a link can carry it.
import browser
import router
import widgets/toasts
import ./audio
import ./recital
import ./rules/song { Note, Pitch, Place, Song, Tune }
import ./rules/tunes
import ./scale
import ./score { Bead }
import ./sound/speaker { Speaker }

live tune: Tune = tunes.from_digits(router.query("song") else "") else tunes.presets[0].tune

pub live chosen = Song(@tune)

fn query_of(pitches: Tune) -> Href { "?song={tunes.to_digits(pitches)}" }

// This is a step in the history, so that Back returns to the song that it replaces.
fn choose(preset: Tune) {
  router.step(query_of(preset))
  listen()
}

fn set_pitch(place: Place, pitch: Pitch) {
  var changed = @tune
  changed[place] = pitch
  router.replace(query_of(changed))
  recital.stop()
  audio.wake()
  Speaker.sing(Note { place, pitch }, :singer)
}

pub fn listen() { recital.play([:original], @chosen, @chosen) }

action copy_link() {
  skip if running

  link = "{window.location.origin}{window.location.pathname}?song={tunes.to_digits(@tune)}"
  if await Clipboard.write(link) {
    toasts.show("Copied a link to this song.")
  } else {
    toasts.show("This browser wouldn’t copy it. The link is {link}", kind: :warning, duration: 0s)
  }
}

pub view Presets() {
  <div class="presets" role="group" aria-label="Songs">
    for preset in tunes.presets key preset.title {
      <button
        class="quiet small"
        aria-pressed={preset.tune == @tune}
        on.click={choose(preset.tune)}
      >
        {preset.title}
      </button>
    }
  </div>
}

// Each bead has an invisible slider over it, which takes the pointer, a finger and the arrow keys.
pub view Composer() {
  <ol class="score composer" aria-label="The song">
    for note in @chosen.notes key note.place {
      name = scale.tone(note.pitch).label
      <Bead note={note} look={:lit} label={name} is_sounding={recital.is_sounding(:original, note)}>
        <input
          type="range"
          min="0"
          max="7"
          aria-label="Pitch of note {note.place + 1}"
          aria-valuetext={name}
          value={note.pitch}
          on.input={set_pitch(note.place, value)}
        />
      </Bead>
    }
  </ol>
  <p class="caption">
    "Drag the notes to make it yours. "
    <button class="link" on.click={copy_link()}>"Copy a link"</button>
  </p>
}
