fn open_sea(listener_depth: Depth = 800) -> Sea {
  Sea { seabed: sea.smooth([(0, 2150)]), channel: sea.smooth([(0, 800)]), listener_depth }
}

fn level_ray(water: Sea, depth: Depth) -> Ray { trace(water, Source { x: 2000, depth }, 0.0) }

test "a ray in the middle of the channel runs straight to the listener" {
  ray = level_ray(open_sea(), 800)
  expect ray.path.all(point => point.depth == 800)

  // It goes 7,200 units at 4 to the millisecond, and loses a decibel for each 120 ms.
  expect ray.end == Point { x: 9200, depth: 800, ms: 1800 }
  expect ray.ending == :arrived(15)
}

test "a ray that passes wide is fainter, and past 160 meters it doesn't arrive" {
  expect level_ray(open_sea(listener_depth: 880), 800).ending == :arrived(17)
  expect level_ray(open_sea(listener_depth: 640), 800).ending == :arrived(23)
  expect level_ray(open_sea(listener_depth: 639), 800).ending == :astray
}

// Snell's law has a ray turn where the speed of sound is what it was at its last turn. In Munk's
// profile, that speed goes as h + exp(-h), which is the same at h = -1 and at h = 1.494.
test "a ray from 500 m above the channel turns 747 m below it, as Snell's law says" {
  depths = level_ray(open_sea(), 300).path.map(point => point.depth)
  expect 1540 <= (depths.max() else 0) <= 1555
  expect 295 <= (depths[40..].min() else 0) <= 305
}

test "a ray from the surface plunges into the seabed" {
  ray = level_ray(open_sea(), 30)
  expect ray.ending == :seabed and ray.end.depth == 2150
}

test "a ridge stops a ray, even if it's only one column wide" {
  var water = open_sea()
  water.seabed[100] = 800
  expect level_ray(water, 800).ending == :seabed
  expect level_ray(water, 800).end.x == 5000

  water.seabed[100] = 801
  expect level_ray(water, 800).ending is :arrived(_)
}

test "where the channel is at the surface, a ray skips along it and pays for each bounce" {
  polar = Sea { ..open_sea(listener_depth: 100), channel: sea.smooth([(0, 0)]), bounce_loss: 0 }
  free = level_ray(polar, 200)
  depths = free.path.map(point => point.depth)
  var bounces = 0
  for i in 1..depths.size - 1 {
    if depths[i - 1] > depths[i] and depths[i] <= depths[i + 1] { bounces += 1 }
  }

  :arrived(loss) = free.ending else panic("the ray should arrive")
  expect bounces >= 2
  expect level_ray(Sea { ..polar, bounce_loss: 5 }, 200).ending == :arrived(loss + 5 * u32(bounces))
}

test "time runs forward along every ray" (source: Source) {
  for ray in trace_fan(open_sea(), source) {
    expect ray.end.ms >= ray.path[ray.path.size - 1].ms
    for i in 1..ray.path.size { expect ray.path[i].ms >= ray.path[i - 1].ms }
  }
}
