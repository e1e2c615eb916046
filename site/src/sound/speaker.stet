// What the game can play. It's a port, so that a test can listen.
import browser
import ../rules/noise { Racket }
import ../rules/song { Note, beat_ms }
import ../scale
import ./synth { Synth, Timbre }

// The singer is on the left, and the listener far off on the right. The last whale is close by.
pub type Voice = singer | listener | last_whale

pub port Speaker {
  // A browser allows sound only after a click or a key press, so call this from one.
  wake()
  sing(note: Note, voice: Voice)
  thud()

  // Cuts short the last note that was begun.
  hush()

  // The sound of the sea itself, with any racket that's `excess` decibels above the calm.
  set_din(racket: Racket?, excess: Int)
  set_muted(is_muted: Bool)
}

type Sound = note(Note, Voice) | thud | hush

// A sound that can't start before the next beat is left out.
const longest_delay = Duration.from_ms(beat_ms)

var audio: (AudioContext, Synth)? = none
var last_envelope: GainNode? = none

// A phone suspends the audio for a call, so this also resumes it. If the browser refuses, the game
// goes on in silence.
action start_audio() {
  overlap if running

  if @audio is none and window.supports("AudioContext") {
    created = AudioContext()
    @audio = (created, Synth(created))
  }

  (context, _) = @audio else return
  if context.state != :running {
    await context.resume() catch _ {}
  }
}

// The audio's clock stands still while it's suspended, so any sounds that it was given meanwhile
// would all start together.
action play(sound: Sound) {
  overlap if running

  (context, synth) = @audio else return
  if context.state != :running {
    asked_at = Clock.monotonic()
    await context.resume() catch _ { return }
    if Clock.monotonic() - asked_at > longest_delay { return }
  }

  match sound {
    :note(note, voice) => @last_envelope =
      synth.moan(scale.tone(note.pitch).hertz, F64(note.length_ms()) / 1000.0, timbre(voice))
    :thud => synth.thud()
    :hush => if @last_envelope is some(envelope) { synth.cut_short(envelope) }
  }
}

pub data WebAudio {}

pub WebAudio is Speaker {
  fn wake(self) { start_audio() }

  fn sing(self, note: Note, voice: Voice) { play(:note(note, voice)) }

  fn thud(self) { play(:thud) }

  fn hush(self) { play(:hush) }

  fn set_din(self, racket: Racket?, excess: Int) {
    (_, synth) = speaker.audio else return
    (hertz, per_decibel) = din_of(racket)
    synth.set_din(hertz, 0.04 + per_decibel * F64(excess))
  }

  fn set_muted(self, is_muted: Bool) {
    if speaker.audio is some((_, synth)) { synth.set_muted(is_muted) }
  }
}

table timbre(voice: Voice) -> Timbre {
  :singer     => Timbre { volume: 0.42, pan: -0.45, brightness: 4.5 }
  :listener   => Timbre { volume: 0.14, pan: 0.8, brightness: 1.8 }
  :last_whale => Timbre { volume: 0.42, pan: 0.55, brightness: 2.8 }
}

// Each racket's pitch, and how much volume it gains with each decibel.
table din_of(racket: Racket?) -> (F64, F64) {
  none          => (180.0, 0.0)
  some(:ship)   => (130.0, 0.025)
  some(:squall) => (2600.0, 0.002)
  some(:ice)    => (800.0, 0.007)
}
