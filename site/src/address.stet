// The chosen song, rhythm and ocean. They're kept in the address, so a link can carry them.
import browser
import router
import widgets/toasts
import ./rules/oceans { Ocean }
import ./rules/song { Rhythm, Song, Tune, usual_rhythm }
import ./rules/tunes

pub data Choice { tune: Tune, rhythm: Rhythm, ocean: Ocean }

pub fn Choice.song(self) -> Song { Song(@tune, @rhythm) }

pub live choice = Choice {
  tune: tunes.tune_from_digits(router.query("song") else "") else tunes.presets[0].tune,
  rhythm: tunes.rhythm_from_digits(router.query("beats") else "") else usual_rhythm,
  ocean: oceans.from_digits(router.query("ocean") else "") else Ocean.classic,
}

pub live chosen_song = @choice.song()
pub live ocean = @choice.ocean
pub live has_bad_ocean = router.query("ocean") is not none and @ocean == :classic

fn query_of(wanted: Choice) -> Href {
  digits = tunes.to_digits(wanted.tune)
  beats = tunes.to_digits(wanted.rhythm)
  is_usual = wanted.rhythm == usual_rhythm
  match wanted.ocean {
    :classic if is_usual => "?song={digits}"
    :classic => "?song={digits}&beats={beats}"
    :numbered(number) if is_usual => "?song={digits}&ocean={number}"
    :numbered(number) => "?song={digits}&beats={beats}&ocean={number}"
  }
}

// This is a step in the history, so that Back returns to the choice that it replaces.
pub fn step_to(wanted: Choice) { router.step(query_of(wanted)) }

// Choosing what's already chosen leaves Back nothing to undo.
pub fn change_to(wanted: Choice) {
  if wanted == @choice { replace_with(wanted) } else { step_to(wanted) }
}

pub fn replace_with(wanted: Choice) { router.replace(query_of(wanted)) }

pub action copy_link(wanted: Choice) {
  skip if running

  link = "{window.location.origin}{window.location.pathname}{query_of(wanted)}"
  if await Clipboard.write(link) {
    toasts.show(
      "Copied a link to this song{if wanted.ocean == :classic { "" } else { " and ocean" }}."
    )
  } else {
    toasts.show("This browser wouldn’t copy it. The link is {link}", kind: :warning, duration: 0s)
  }
}
