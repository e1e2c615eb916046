// A song is written as a row of beads, which sit higher for a higher pitch.
import ./game
import ./rules/dive { Fate }
import ./rules/song { Note }
import ./scale
import ./words

// A bead is `gone` if its note was lost before it reached this whale.
pub type Look = hollow | next | flying | lit | lost | gone

pub view Score(children: view(), ...ol) {<ol class="score" ...>children()</ol>}

pub view Bead(note: Note, look: Look, label: Str, is_sounding: Bool = false, children: view()) {
  <li
    class="bead {look.name}"
    class.sounding={is_sounding}
    aria-label="Note {note.place + 1}: {label}"
    style.--beats={note.beats}
    style.--pitch={note.pitch}
    style.--tone="rgb({scale.tone(note.pitch).color})"
  >
    children()
  </li>
}

// The original song, with what has become of each note in this dive.
pub view DiveScore() {
  live next = if game.can_sing { game.journey.dive.next_note() } else { none }

  <Score aria-label="The song">
    for note in game.journey.original.notes key note.place {
      if game.journey.dive.song.notes.find(note) is some(index) {
        fate = game.fates[index]
        <Bead
          note={note}
          look={if @next == note { :next } else { look_of(fate) }}
          label={words.describe(fate)}
        />
      } else {
        <Bead note={note} look={:gone} label="lost earlier"/>
      }
    }
  </Score>
}

table look_of(fate: Fate) -> Look {
  :waiting                                     => :hollow
  :traveling                                   => :flying
  :heard                                       => :lit
  :drowned(_) or :seabed or :astray or :unsung => :lost
}
