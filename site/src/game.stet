// The journey, the phase that it has reached, and the moves that change them.
import ./address
import ./audio
import ./controls
import ./player_bests
import ./recital
import ./rules/cues
import ./rules/dive { Button }
import ./rules/journey { Journey }
import ./story
import ./title_whale

const glide_length_ms = 2800

// After a dive the whale goes on to the surface, and the weather has this long to clear.
const clearing_ms = 5000

// During a handover, the listener swims up for a breath and becomes the singer.
pub type Phase = welcome | ready | diving | review | handover | finale

pub var phase = Phase.welcome

// Back can change the address during a journey, so this is the choice as it was at Begin.
pub var began_with = address.choice
pub live route = @began_with.ocean.route()

pub var journey = new_journey()
pub var is_paused = false

// How long the camera has been moving.
var glide_ms = 0

pub live chapters = story.chapters(@began_with.ocean)
pub live leg = @journey.passed.size
pub live singer = story.whales[@leg]
pub live listener = story.whales[@leg + 1]
pub live fates = @journey.dive.fates()
pub live is_swimming = @phase == :diving and not @is_paused
pub live can_sing = @is_swimming and @journey.dive.next_note() is not none
pub live glide = F64(@glide_ms) / F64(glide_length_ms)

fn new_journey() -> Journey { Journey(@route, @began_with.song()) }

pub fn begin() {
  recital.stop()
  audio.wake()
  @began_with = address.choice
  @journey = new_journey()
  @phase = :ready
}

pub fn start_dive() {
  @journey.dive_again()
  resume()
  @phase = :diving
}

pub fn pause() {
  @is_paused = @phase == :diving
  controls.let_all_go()
}

pub fn resume() {
  audio.wake()
  @is_paused = false
  controls.let_all_go()
}

pub fn pass_on() {
  if @phase != :review or not @journey.has_crossed() { return }
  @glide_ms = 0
  if @journey.is_last_crossing() { return arrive() }
  @journey.pass_on()
  @phase = :handover
}

fn arrive() {
  crossed = @journey.dive.heard()
  @phase = :finale
  player_bests.record_crossing(@began_with.ocean, crossed.notes.size)
  recital.play([:original, :crossed], @journey.original, crossed)
}

pub fn start_over() {
  recital.stop()
  controls.shield_song()
  @phase = :welcome
}

// This also lets go of the button, since a key that's released in another window is never reported.
task pause_on_leaving {
  loop {
    await Window.wait_for(["blur", "visibilitychange"])
    pause()
  }
}

pub fn tick(ms: u16) {
  match @phase {
    :welcome => title_whale.swim(ms)
    :ready => {}
    :finale => @glide_ms = min(@glide_ms + ms, glide_length_ms)
    :handover => {
      @glide_ms += ms
      if @glide_ms >= glide_length_ms { @phase = :ready }
    }
    :diving => if @is_swimming { swim(ms, controls.button_now) }
    :review => if @journey.dive.now < @journey.dive.crossing.dive_ms() + clearing_ms {
      swim(ms, :up)
    }
  }
}

// Moves the dive on, and plays whatever makes a sound meanwhile.
pub fn swim(ms: u16, button: Button) {
  for cue in cues.advance(edit @journey, ms, button) { audio.play(cue) }
}

// The short wait keeps a late tap on Sing from landing on the button that takes its place.
task finish_dive {
  run while @is_swimming and @journey.dive.is_over()

  await sleep(700ms)
  @phase = :review
}
