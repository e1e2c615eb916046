// The whale behind the title, which sings the chosen song by itself in the chosen ocean.
import ./address
import ./rules/dive { Dive }
import ./rules/rehearsal

pub var dive = first_dive()

fn first_dive() -> Dive {
  rehearsal.start(address.ocean.route()[0], address.chosen_song)
}

task follow_the_chosen_ocean {
  restart on address.ocean

  @dive = first_dive()
}

pub fn swim(ms: u16) { rehearsal.carry_on(edit @dive, address.chosen_song, ms) }
