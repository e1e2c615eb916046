// The strip under the sea, which has the words, the song and the buttons.
import ./controls
import ./game
import ./prefs
import ./score { DiveScore }
import ./words

// Its children are a `telling`, a `song` and `actions`, on the first screen as in a journey.
pub view Dock(children: view(), ...section) {<section class="dock" ...>children()</section>}

pub view JourneyDock() {
  <Dock>
    <div class="telling" role="status"><Telling/></div>
    <div class="song">
      <DiveScore/>
      <Tally/>
    </div>
    <div class="actions"><Actions/></div>
  </Dock>
}

view Telling() {
  <p class="eyebrow">
    "Crossing {game.leg + 1} of {game.chapters.size} · {game.singer.name} to {game.listener.name}"
  </p>
  match game.phase {
    :welcome | :ready | :diving => {
      <h2>{game.chapters[game.leg].title}</h2>
      <p>{game.chapters[game.leg].advice}</p>
    }
    :review | :finale => {
      <h2>{words.outcome(game.listener.name, game.fates)}</h2>
      <p>{words.losses(game.fates)}</p>
      if prefs.has_hints {
        <p>"The gold stretches of your dive are where to sing."</p>
      } else if game.fates.any(fate => fate != :heard) {
        <p><button class="link" on.click={prefs.set_hints(true)}>"Show me when to sing"</button></p>
      }
    }
    :handover => {
      <h2>"Now you are {game.singer.name}"</h2>
      <p>
        "You rise off {game.singer.home} with {game.fates.size.with_noun("note", "notes")} to pass on."
      </p>
    }
  }
}

view Actions() {
  match game.phase {
    :ready => <button class="primary" autofocus on.click={game.start_dive()}>"Dive"</button>
    :diving if game.is_paused => {
      <button class="primary" autofocus on.click={game.resume()}>"Resume"</button>
      <button class="quiet" on.click={game.start_dive()}>"Restart the dive"</button>
    }
    :diving => {
      <SingButton/>
      <small>"or hold " <kbd>"Space"</kbd></small>
    }
    :review if game.journey.has_crossed() => {
      <button class="primary" autofocus on.click={game.pass_on()}>
        if game.journey.is_last_crossing() {
          "Hear what crossed"
        } else {
          "Become {game.listener.name}"
        }
      </button>
      <button class="quiet" on.click={game.start_dive()}>"Dive again"</button>
    }
    :review => <button class="primary" autofocus on.click={game.start_dive()}>"Dive again"</button>
    :welcome | :handover | :finale => {}
  }
}

view SingButton() {
  <button
    class="sing"
    class.singing={controls.is_singing}
    aria-disabled={not game.can_sing}
    autofocus
    on.pointerdown={controls.press_sing(event)}
    // With this handler, the button follows a pointer that slides off it.
    on.pointermove={}
    on.contextmenu.prevent={}
    on.keydown.enter.prevent={controls.press_enter_on_sing(event)}
    on.click={controls.click_sing(event)}
  >
    if game.can_sing { "Hold to sing" } else { "Listening…" }
  </button>
}

view Tally() {
  live waiting = game.fates.count(fate => fate == :waiting)
  live traveling = game.fates.count(fate => fate == :traveling)
  live heard = game.fates.count(fate => fate == :heard)

  <ul class="tally">
    <li><b>{@waiting}</b> " to sing"</li>
    <li><b>{@traveling}</b> " on the way"</li>
    <li><b>{@heard}</b> " heard"</li>
    <li><b>{game.fates.size - @waiting - @traveling - @heard}</b> " lost"</li>
  </ul>
}
