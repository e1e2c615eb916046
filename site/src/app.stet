import site
import widgets/dialog
import widgets/toasts
import ./canvas { Canvas }
import ./controls
import ./dock { JourneyDock }
import ./finale { Finale }
import ./game
import ./gauges { Gauges }
import ./hints { Coaching }
import ./sound/speaker { Speaker, WebAudio }
import ./top_bar { TopBar }
import ./welcome { Title, Welcome }

// The released page works from any folder of a site.
const config = site.Config { base: "./" }

with Speaker = WebAudio {}

view Page() {
  <main
    class="game dark"
    on.keydown={controls.press_key(event)}
    on.keyup={controls.release_key(event)}
    on.pointerup={controls.release_pointer(event)}
    on.pointercancel={controls.release_pointer(event)}
  >
    <div class="stage">
      <Canvas/>
      <TopBar/>
      if game.phase == :welcome { <Title/> }
      if game.phase is :ready | :diving | :review { <Gauges/> }
      if game.phase is :ready | :diving { <Coaching/> }
    </div>
    match game.phase {
      :welcome => <Welcome/>
      :finale => <Finale/>
      else => <JourneyDock/>
    }
    <dialog.ConfirmDialog/>
    <toasts.ToastList/>
  </main>
}
