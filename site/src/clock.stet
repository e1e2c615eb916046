// Tells the game how much time has passed, in every frame.
import browser
import ./game

// A hidden tab gets no frames, so a long gap counts as a short one.
const longest_frame_ms = 250

// The moment that the game has been brought up to, on the frames' clock.
var counted = 0.0

task keep_time {
  @counted = await Window.next_frame()
  loop { count_up_to(await Window.next_frame()) }
}

// This is for something that has to happen at its own moment, between two frames.
pub fn catch_up() { count_up_to(window.performance.now()) }

fn count_up_to(now: F64) {
  // A frame's time can be a little before a moment that has already been counted.
  elapsed = max(now - @counted, 0.0).floor()
  @counted += elapsed
  game.tick(u16(elapsed.to_int_clamped(0, longest_frame_ms)))
}
