// The canvas, which is painted afresh in every frame.
import browser
import ./controls
import ./game
import ./paint/frame { Camera, Frame }
import ./paint/scene
import ./rules/curve

pub view Ocean() {
  <canvas
    role="img"
    aria-label="The sea from {game.singer.home} to {game.listener.home}"
    class.playing={game.phase == :diving}
    on.pointerdown={controls.press_pointer(event)}
    on.pointermove={}
    on.contextmenu={if game.phase == :diving { event.prevent_default() }}
    on.mount={await animate(element)}
  ></canvas>
}

fn animate(canvas: HTMLCanvasElement) {
  pen = canvas.get_context("2d") else return
  loop {
    now = await Window.next_frame()
    (width, height) = fit_to_screen(canvas, pen)
    camera = Camera { from: F64(game.leg) - 1.0 + curve.ease(game.handover) }
    scene.paint(
      Frame { pen, width, height, camera, seconds: now / 1000.0 },
      game.journey,
      game.handover,
    )
  }
}

// Gives the canvas a pixel for each of the screen's, and returns its size in CSS pixels.
fn fit_to_screen(canvas: HTMLCanvasElement, pen: CanvasRenderingContext2D) -> (F64, F64) {
  (width, height) = (F64(max(canvas.client_width, 1)), F64(max(canvas.client_height, 1)))

  // More than two pixels to the point costs a phone its frame rate, and looks no better.
  ratio = min(window.device_pixel_ratio, 2.0)
  (across, down) = ((width * ratio).to_int_clamped(), (height * ratio).to_int_clamped())
  if canvas.width != across or canvas.height != down {
    canvas.width = across
    canvas.height = down
  }

  pen.set_transform(ratio, 0, 0, ratio, 0, 0)
  (width, height)
}
