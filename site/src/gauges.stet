// The singer's depth and the noise at the listener, which are written over the seabed.
import ./game
import ./rules/noise

pub view Gauges() {
  live depth = game.journey.dive.crossing.singer_at(game.journey.dive.now).depth
  live decibels = game.journey.dive.noise_now()

  <dl class="gauges">
    <div><dt>"{game.singer.name}’s depth"</dt><dd>"{@depth.with_commas()} m"</dd></div>
    <div class.loud={@decibels > noise.calm}>
      <dt>"Noise at {game.listener.name}"</dt>
      <dd>"{@decibels} dB"</dd>
    </div>
  </dl>
}
