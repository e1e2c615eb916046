// The five crossings of the game, from the Caribbean to the Arctic. Each sea's bed and channel end
// where those of the next begin.
import ./crossing { Crossing }
import ./journey { Route }
import ./noise { Noise }
import ./sea { Sea }

pub const route: Route = [open_water, ridge, shipping_lane, gale, pack_ice]

const open_water = Crossing {
  sea: Sea {
    seabed: sea.rocky([(0, 2150), (2600, 2020), (4700, 2200), (7400, 1960), (10_000, 2150)]),
    channel: sea.smooth([(0, 800)]),
    listener_depth: 800,
  },
  dive: [(0, 40), (6500, 900), (9500, 1200), (13_000, 760), (19_000, 40)],
}

const ridge = Crossing {
  sea: Sea {
    seabed: sea.rocky([
      (0, 2150), (2900, 2080), (3900, 1800), (4300, 1900), (5400, 770), (6300, 1850), (6800, 1740),
      (8000, 2120), (10_000, 2150),
    ]),
    channel: sea.smooth([(0, 800)]),
    listener_depth: 800,
  },
  dive: [(0, 40), (11_500, 1330), (23_000, 40)],
}

const shipping_lane = Crossing {
  sea: Sea {
    seabed: sea.rocky([
      (0, 2150), (3000, 2200), (4200, 1500), (5400, 2100), (7000, 1650), (8500, 2100),
      (10_000, 2150),
    ]),
    channel: sea.smooth([(0, 800), (5000, 950), (10_000, 900)]),
    listener_depth: 800,
  },
  dive: [(0, 40), (7000, 1300), (12_000, 620), (17_000, 1250), (25_000, 40)],
  noises: [Noise { racket: :ship, loudest_at: 9500 }, Noise { racket: :ship, loudest_at: 16_500 }],
}

const gale = Crossing {
  sea: Sea {
    seabed: sea.rocky([
      (0, 2150), (3400, 2100), (4200, 980), (5000, 2000), (6300, 2000), (7100, 830), (7900, 1900),
      (10_000, 2150),
    ]),
    channel: sea.smooth([(2000, 900), (10_000, 500)]),
    listener_depth: 550,
  },
  dive: [(0, 40), (7500, 1150), (11_500, 700), (15_000, 1150), (24_000, 40)],
  noises: [Noise { racket: :squall, loudest_at: 14_500 }],
}

const pack_ice = Crossing {
  sea: Sea {
    seabed: sea.rocky([(0, 2150), (4500, 1900), (6000, 660), (7200, 1400), (10_000, 1200)]),
    channel: sea.smooth([(1500, 500), (7000, 60)]),
    listener_depth: 200,
    bounce_loss: 4,
  },
  dive: [(0, 40), (11_500, 1050), (23_000, 40)],
  noises: [
    Noise { racket: :ice, loudest_at: 10_500 },
    Noise { racket: :ice, loudest_at: 15_500 },
    Noise { racket: :ice, loudest_at: 21_000 },
  ],
}
