// The canvas, which is painted afresh in every frame.
import browser
import ./controls
import ./game
import ./hints
import ./paint/frame { Camera, Frame }
import ./paint/panorama
import ./paint/scene
import ./recital
import ./rules/curve
import ./title_whale

// For someone who asks for less motion, the scenery keeps still and the camera cuts.
var is_motion_reduced = Window.matches_media("(prefers-reduced-motion: reduce)")

// The camera slides to the next sea in a handover, and pulls back to show them all at the end.
live camera = {
  (leg, moved) = (F64(game.leg), if @is_motion_reduced { 1.0 } else { curve.ease(game.glide) })
  match game.phase {
    :welcome => Camera { from: 0.0 }
    :ready | :diving | :review => Camera { from: leg }
    :handover => Camera { from: leg - 1.0 + moved }
    :finale => Camera { from: leg * (1.0 - moved), span: 1.0 + leg * moved }
  }
}

live description = match game.phase {
  :welcome => "A whale sings, and the sea bends each note to another far away"
  :finale => "The path of each note across the whole ocean"
  else => "The sea from {game.singer.home} to {game.listener.home}"
}

pub view Canvas() {
  <canvas
    role="img"
    aria-label={@description}
    class.playing={game.is_swimming}
    on.pointerdown={controls.press_sea(event)}
    on.pointermove={}
    on.contextmenu={if game.is_swimming { event.prevent_default() }}
    on.mount={await animate(element)}
  ></canvas>
}

fn animate(canvas: HTMLCanvasElement) {
  pen = canvas.get_context("2d") else return
  loop {
    now = await Window.next_frame()
    (width, height) = fit_to_screen(canvas, pen)
    seconds = if @is_motion_reduced { 0.0 } else { now / 1000.0 }
    paint(Frame { pen, width, height, camera: @camera, seconds })
  }
}

fn paint(frame: Frame) {
  match game.phase {
    :welcome => scene.paint_title_whale(frame, title_whale.dive)
    :ready | :diving | :review => scene.paint(frame, game.journey, hints.gold)
    :handover => scene.paint_handover(frame, game.journey, game.glide)
    :finale => panorama.paint(frame, game.journey, recital.playing?.1)
  }
}

// Gives the canvas a pixel for each of the screen's, and returns its size in CSS pixels.
fn fit_to_screen(canvas: HTMLCanvasElement, pen: CanvasRenderingContext2D) -> (F64, F64) {
  (width, height) = (F64(max(canvas.client_width, 1)), F64(max(canvas.client_height, 1)))

  // More than two pixels to the point costs a phone its frame rate, and looks no better.
  ratio = min(window.device_pixel_ratio, 2.0)
  (across, down) = ((width * ratio).to_int_clamped(), (height * ratio).to_int_clamped())
  if canvas.width != across or canvas.height != down {
    canvas.width = across
    canvas.height = down
  }

  pen.set_transform(ratio, 0, 0, ratio, 0, 0)
  (width, height)
}
