// The names and words of the journey. Chapter n is crossing n of the Atlantic, from whale n to the
// next.

pub data Whale { name: Text, home: Text }

pub const whales: List<Whale> = [
  Whale { name: "Marea", home: "Silver Bank" },
  Whale { name: "Cahow", home: "Bermuda" },
  Whale { name: "Pico", home: "the Azores" },
  Whale { name: "Fia", home: "Ireland" },
  Whale { name: "Hekla", home: "Iceland" },
  Whale { name: "Isa", home: "Svalbard" },
]

pub data Chapter { title: Text, advice: Text }

pub const chapters: List<Chapter> = [
  Chapter {
    title: "The Sound Channel",
    advice: "The dive takes care of itself. Sound bends along the glowing layer, so sing when your faint rays light the far whale’s hoop.",
  },
  Chapter {
    title: "The Ridge",
    advice: "A mountain stands in the channel, and only rays from some depths arch over it. Save a phrase for the way back up.",
  },
  Chapter {
    title: "The Shipping Lane",
    advice: "Ships drown low notes most of all. A warning triangle on the hoop means a note would arrive but not be heard, so wait.",
  },
  Chapter {
    title: "The Gale",
    advice: "The channel climbs between two seamounts, and a squall is coming. Rain is hardest on high notes.",
  },
  Chapter {
    title: "Under the Ice",
    advice: "In cold water the channel rises to the surface. Each bounce weakens a note and cracking ice drowns it, so trust the hoop.",
  },
]
