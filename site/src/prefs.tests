import test_tabs
import ./testing/opening { open_game, open_page }
import ./testing/reading { is_on }

const slot = "song-across-the-deep"

// What a saved text is saved as the next time.
fn saved_again(text: Str) -> Text? { parse(text).map(found => json.encode(found)) }

test saved_again {
  `{"is_muted":true,"has_hints":false,"best":9}` => `{"is_muted":true,"has_hints":false,"best":9}`
  `{}`                            => `{"is_muted":false,"has_hints":false,"best":0}`
  `{"best":12,"other":1}`         => `{"is_muted":false,"has_hints":false,"best":12}`
  `{"best":13,"has_hints":true}`  => `{"is_muted":false,"has_hints":true,"best":0}`
  `{"best":"5","has_hints":true}` => `{"is_muted":false,"has_hints":true,"best":0}`
  `{"best":5,"has_hints":1}`      => none
  `{"best":5`                     => none
}

test "two tabs that each change a switch keep both, and the best result" with test_tabs {
  set_time_limit(3m)
  (first, second) = (open_game(), open_game())
  first.store(:local, slot, `{"is_muted":false,"has_hints":false,"best":7}`)
  first.click("Hints")
  second.click("Sound")

  later = open_page("/")
  expect later.is_visible("Your best is 7 of 12")
  later.click("Begin")
  for tab in [first, second, later] { expect is_on(tab, "Hints") and not is_on(tab, "Sound") }
}
