import ./controls
import ./dock { Dock }
import ./ocean { Ocean }

view Page() {
  <main
    class="game dark"
    on.keydown={controls.press_key(event)}
    on.keyup={controls.release_key(event)}
    on.pointerup={controls.release_pointer(event)}
    on.pointercancel={controls.release_pointer(event)}
  >
    <div class="stage">
      <Ocean/>
      <header class="top"><h1>"Song Across the Deep"</h1></header>
    </div>
    <Dock/>
  </main>
}
