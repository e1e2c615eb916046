// The first screen's controls that change the song. Whatever makes a sound here hushes the note
// before it, since quick presses would otherwise pile up notes until the sound clipped.
import ./address { Choice }
import ./audio
import ./recital
import ./rules/song { Note, Pitch, Place, Song, Tune, usual_rhythm }
import ./rules/tunes
import ./scale
import ./score { Bead, Score }
import ./sound/speaker { Speaker }

// Back returns to the song that a preset replaces.
fn choose(preset: Tune) {
  address.step_to(Choice { ..address.choice, tune: preset, rhythm: usual_rhythm })
  listen()
}

fn set_pitch(place: Place, pitch: Pitch) {
  var changed = copy address.choice
  changed.tune[place] = pitch
  rewrite(changed, place)
}

fn switch_length(place: Place) {
  var changed = copy address.choice
  changed.rhythm[place] = if changed.rhythm[place] == 1 { 2 } else { 1 }
  rewrite(changed, place)
}

// A change to one note sounds it, and gives Back nothing to undo.
fn rewrite(changed: Choice, place: Place) {
  address.replace_with(changed)
  recital.stop()
  audio.wake()
  Speaker.hush()
  Speaker.sing(address.chosen_song.notes[place], :singer)
}

pub fn listen() {
  Speaker.hush()
  recital.play([:original], address.chosen_song, address.chosen_song)
}

pub view Presets() {
  <div class="presets" role="group" aria-label="Songs">
    for preset in tunes.presets key preset.title {
      <button
        class="quiet small"
        aria-pressed={Song(preset.tune) == address.chosen_song}
        on.click={choose(preset.tune)}
      >
        {preset.title}
      </button>
    }
  </div>
}

// Each bead has an invisible slider over it, which takes the pointer, a finger and the arrow keys.
pub view Composer() {
  <div class="staff">
    <Score class="composer" aria-label="The song">
      for note in address.chosen_song.notes key note.place {
        name = scale.tone(note.pitch).label
        <Bead
          note={note}
          look={:lit}
          label={name}
          is_sounding={recital.is_sounding(:original, note)}
        >
          <input
            type="range"
            min="0"
            max="7"
            aria-label="Pitch of note {note.place + 1}"
            aria-valuetext={name}
            value={note.pitch}
            on.input={set_pitch(note.place, value)}
          />
        </Bead>
      }
    </Score>
    <div class="lengths" role="group" aria-label="Long and short notes">
      for note in address.chosen_song.notes key note.place {
        <LengthSwitch note={note}/>
      }
    </div>
  </div>
  <div class="caption">
    <p>
      "Drag a note, or tap its number to change its length. "
      <button class="link" on.click={address.copy_link(address.choice)}>"Copy a link"</button>
    </p>
  </div>
}

// Pressing a bead moves its pitch, so its length is switched by the number under it.
view LengthSwitch(note: Note) {
  <button
    class="plain"
    role="switch"
    aria-label="Long note {note.place + 1}"
    aria-checked={note.beats == 2}
    disabled={song.ends_phrase(note.place)}
    style.--tone="rgb({scale.tone(note.pitch).color})"
    on.click={switch_length(note.place)}
  >
    "{note.place + 1}"
  </button>
}
