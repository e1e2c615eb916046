// The strip under the sea, which has the words, the song and the buttons.
import ./controls { SingButton }
import ./game
import ./score { DiveScore }
import ./story
import ./words

pub view Dock() {
  <section class="dock">
    <div class="telling" role="status">
      <p class="eyebrow">
        "Crossing {game.leg + 1} of {story.chapters.size} · {game.singer.name} to {game.listener.name}"
      </p>
      if game.phase == :review {
        <h2>{words.outcome(game.listener.name, game.fates)}</h2>
        <p>{words.losses(game.fates)}</p>
      } else {
        <h2>{story.chapters[game.leg].title}</h2>
        <p>{story.chapters[game.leg].advice}</p>
      }
    </div>
    <div class="song">
      <DiveScore/>
      <Tally/>
    </div>
    <div class="actions">
      match game.phase {
        :ready => <button class="primary" autofocus on.click={game.start_dive()}>"Dive"</button>
        :diving => {
          <SingButton/>
          <small class="wide-only">"or hold " <kbd>"Space"</kbd></small>
        }
        :review => <button class="quiet" autofocus on.click={game.start_dive()}>
          "Dive again"
        </button>
      }
    </div>
  </section>
}

view Tally() {
  live waiting = game.fates.count(fate => fate == :waiting)
  live traveling = game.fates.count(fate => fate == :traveling)
  live heard = game.fates.count(fate => fate == :heard)

  <ul class="tally">
    <li><b>{@waiting}</b> " to sing"</li>
    <li><b>{@traveling}</b> " on the way"</li>
    <li><b>{@heard}</b> " heard"</li>
    <li><b>{game.fates.size - @waiting - @traveling - @heard}</b> " lost"</li>
  </ul>
}
