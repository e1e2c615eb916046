// Choosing an ocean, and the controls on the first screen that do so.
import ./address { Choice }
import ./player_bests
import ./rules/bests
import ./rules/oceans { Ocean }

// Another ocean than `current`, and one with no best if there is one.
pub fn draw_new_ocean(current: Ocean) -> Ocean {
  in_order = List.filled_by(oceans.last_number, i => player_bests.best(:numbered(i + 1)))
  numbers = bests.new_numbers(current, in_order)
  :numbered(numbers[Random.below(numbers.size)])
}

pub view OceanPicker() {
  var typed = ""
  var is_refused = false

  fn show(ocean: Ocean) {
    @typed = if ocean is :numbered(number) { "{number}" } else { "" }
    @is_refused = false
  }

  fn choose(ocean: Ocean) {
    address.change_to(Choice { ..address.choice, ocean })
    show(ocean)
  }

  // A number counts on Enter or on leaving the field, so that 52 isn't Ocean 5 on the way.
  fn enter() {
    if oceans.from_digits(@typed.trim()) is some(ocean) { return choose(ocean) }
    show(address.ocean)
    @is_refused = true
  }

  task follow_address {
    restart on address.ocean

    show(address.ocean)
  }

  <div class="picker" role="group" aria-label="Oceans">
    <button aria-pressed={address.ocean == :classic} on.click={choose(:classic)}>"Classic"</button>
    <label class.chosen={address.ocean != :classic}>
      "Ocean"
      <input
        inputmode="numeric"
        enterkeyhint="go"
        autocomplete="off"
        placeholder="1–{oceans.last_number}"
        value={edit @typed}
        on.input={@is_refused = not value.is_blank() and oceans.from_digits(value.trim()) is none}
        on.change={enter()}
      />
    </label>
    <button on.click={choose(draw_new_ocean(address.ocean))}>"New ocean"</button>
    <p class="ocean-name sr-only" role="status">{address.ocean.name()}</p>
    if @is_refused or address.has_bad_ocean {
      <p class="refusal" role="alert">"Oceans are numbered 1 to {oceans.last_number}."</p>
    }
  </div>
}
