// The names and words of the journey. Chapter n is crossing n of an ocean, from whale n to the
// next.
import ./rules/crossing { Crossing }
import ./rules/noise { Racket }
import ./rules/oceans { Ocean }

pub data Whale { name: Text, home: Text }

pub const whales: List<Whale> = [
  Whale { name: "Marea", home: "Silver Bank" },
  Whale { name: "Cahow", home: "Bermuda" },
  Whale { name: "Pico", home: "the Azores" },
  Whale { name: "Fia", home: "Ireland" },
  Whale { name: "Hekla", home: "Iceland" },
  Whale { name: "Isa", home: "Svalbard" },
]

pub data Chapter { title: Text, advice: Text }

const triangle_advice = "A warning triangle on the hoop means a note would arrive but not be heard."

const open_water = Chapter {
  title: "The Sound Channel",
  advice: "The dive takes care of itself. Sound bends along the glowing layer, so sing when your faint rays light the far whale’s hoop.",
}

const pack_ice = Chapter {
  title: "Under the Ice",
  advice: "In cold water the channel rises to the surface. Each bounce weakens a note and cracking ice drowns it, so trust the hoop.",
}

const classic_chapters: List<Chapter> = [
  open_water,
  Chapter {
    title: "The Ridge",
    advice: "A mountain stands in the channel, and only rays from some depths arch over it. Save a phrase for the way back up.",
  },
  Chapter {
    title: "The Shipping Lane",
    advice: "Ships drown low notes most of all. A warning triangle on the hoop means a note would arrive but not be heard, so wait.",
  },
  Chapter {
    title: "The Gale",
    advice: "The channel climbs between two seamounts, and a squall is coming. Rain is hardest on high notes.",
  },
  pack_ice,
]

pub fn chapters(ocean: Ocean) -> List<Chapter> {
  if ocean == :classic { return classic_chapters }

  route = ocean.route()
  first_noisy = route.find_where(water => not water.noises.is_empty())
  List.filled_by(route.size, leg => {
    if leg == 0 { open_water } else { chapter_for(route[leg], is_first_noise: first_noisy == leg) }
  })
}

// Any crossing of a numbered ocean but the first can be told by its noises.
fn chapter_for(water: Crossing, is_first_noise: Bool) -> Chapter {
  if water.noises.is_empty() {
    return Chapter {
      title: "The Ridge",
      advice: "A mountain stands in the channel, and stops the rays from some depths. No one chance is long enough for a whole song.",
    }
  }

  (first, last) = (water.noises[0].racket, water.noises[water.noises.size - 1].racket)
  if first == :ice { return pack_ice }

  (title, harm, forecast) = weather_words(first, last)
  Chapter { title, advice: "{harm} {if is_first_noise { triangle_advice } else { forecast }}" }
}

fn weather_words(first: Racket, last: Racket) -> (Text, Text, Text) {
  if first != last {
    (
      "Ship and Squall",
      "A ship is worst for low notes, rain for high.",
      "The {first.name} will pass over the listener, and then the {last.name}.",
    )
  } else if first == :ship {
    (
      "The Shipping Lane",
      "Ships drown low notes most of all.",
      "Two will pass over the listener, one after the other.",
    )
  } else {
    (
      "The Squall",
      "Rain is hardest on high notes.",
      "A squall will pass over the listener, so watch it come.",
    )
  }
}
