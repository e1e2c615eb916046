// The end of the journey, where the original is played beside the version that crossed.
import icons { Icon }
import ./address { Choice }
import ./game
import ./picker
import ./player_bests
import ./recital { Part }
import ./rules/oceans { Ocean }
import ./rules/song { Song }
import ./scale
import ./score { Bead, Score }
import ./story
import ./words

live versions = game.journey.versions()
live original = game.journey.original
live crossed = game.journey.dive.heard()

fn toggle(part: Part) {
  if recital.is_playing(part) { recital.stop() } else { recital.play([part], @original, @crossed) }
}

// Back may have changed the address since the journey began, so its song is put there again.
fn sing_again_in(ocean: Ocean) {
  address.change_to(Choice { ..game.began_with, ocean })
  game.start_over()
}

pub view Finale() {
  <section class="finale">
    <div class="telling">
      <p class="eyebrow">"{story.whales[0].home} to {game.listener.home}"</p>
      <h2 role="status">{words.verdict(@crossed.notes.size)}</h2>
      <ol class="legs" aria-label="Notes lost on each crossing">
        for i, chapter in game.chapters key i {
          lost = @versions[i].notes.size - @versions[i + 1].notes.size
          <li class.clean={lost == 0}>
            <span>"{chapter.title} "</span>
            <span>
              if lost == 0 { "none lost" } else { "{lost} lost" }
            </span>
          </li>
        }
      </ol>
    </div>
    <div class="versions">
      <Version part={:original} version={@original} title="As {story.whales[0].name} sang it"/>
      <Version part={:crossed} version={@crossed} title="As {game.listener.name} heard it"/>
    </div>
    <div class="actions">
      <button class="primary" autofocus on.click={toggle(:together)}>
        if recital.is_playing(:together) { "Stop" } else { "Hear both together" }
      </button>
      <div class="again">
        <button class="quiet" on.click={sing_again_in(game.began_with.ocean)}>"Sing again"</button>
        <button
          class="quiet"
          on.click={sing_again_in(picker.draw_new_ocean(game.began_with.ocean))}
        >
          "New ocean"
        </button>
      </div>
      <div class="keepsakes">
        <small>
          "Your best is {player_bests.best(game.began_with.ocean)} of {song.full_length}."
        </small>
        <button class="link" on.click={address.copy_link(game.began_with)}>"Copy a link"</button>
      </div>
    </div>
  </section>
}

view Version(part: Part, version: Song, title: Str) {
  live is_playing = recital.is_playing(part)

  <div class="version {part.name}">
    <button class="quiet" aria-pressed={@is_playing} on.click={toggle(part)}>
      <Icon name={if @is_playing { icons.square } else { icons.play }}/>
      {title}
    </button>
    <Score aria-label={title}>
      for note in @original.notes key note.place {
        is_kept = version.notes.has(note)
        <Bead
          note={note}
          look={if is_kept { :lit } else { :gone }}
          label={if is_kept { scale.tone(note.pitch).label } else { "lost" }}
          is_sounding={recital.is_sounding(part, note)}
        />
      }
    </Score>
  </div>
}
