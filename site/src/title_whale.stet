// The whale behind the title, which sings the chosen song by itself in the chosen ocean.
import ./address
import ./composer
import ./rules/dive { Dive }
import ./rules/rehearsal

pub var dive = first_dive()

fn first_dive() -> Dive { rehearsal.start(address.ocean.route()[0], composer.chosen) }

task follow_the_chosen_ocean {
  restart on address.ocean

  @dive = first_dive()
}

pub fn swim(ms: u16) { rehearsal.carry_on(edit @dive, composer.chosen, ms) }
