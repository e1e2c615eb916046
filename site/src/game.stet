// The state of the game.
import ./rules/atlantic
import ./rules/journey { Journey }
import ./rules/song { Song }

pub var journey = Journey(atlantic.route, Song([1, 3, 4, 5, 6, 5, 4, 3, 4, 2, 1, 0]))

pub live leg = @journey.passed.size
