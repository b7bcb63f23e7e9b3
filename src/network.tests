import random
import ./plain_wait { diameter, worst_diameter }

fn link(a: Size, b: Size, max_delay: Bound) -> Link { Link { a, b, min_delay: 0, max_delay } }

fn ring() -> Network {
  Network(4, [link(0, 1, 10), link(1, 2, 20), link(2, 3, 30), link(3, 0, 40)])
}

test "a failure sends messages the long way round a ring" {
  expect ring().slowest_route(Tolerance {}) == 50
  expect ring().slowest_route(Tolerance { laptops: 1 }) == 70
  expect ring().timing(5, Tolerance { links: 1 })
    == Timing { slowest_link: 40, clock_error: 5, failed_laptops: 0, slowest_route: 90 }
}

test "a ring can't survive two failures" {
  expect ring().slowest_route(Tolerance { laptops: 1, links: 1 }) fails Partition {
    from: 1,
    to: 3,
    laptops: [0],
    links: [1],
  }
}

test "a route has to follow links, from the one laptop to the other" {
  expect ring().measure(Route { laptops: [2, 1, 0], links: [1, 0] }, 2, 0) == 30
  expect ring().measure(Route { laptops: [2, 1, 0], links: [1, 0] }, 2, 1) is none
  expect ring().measure(Route { laptops: [2, 1, 0], links: [1, 0] }, 3, 0) is none
  expect ring().measure(Route { laptops: [2, 1, 0], links: [1, 3] }, 2, 0) is none
  expect ring().measure(Route { laptops: [2, 1, 0], links: [1, 4] }, 2, 0) is none
  expect ring().measure(Route { laptops: [2, 1, 0], links: [1] }, 2, 1) is none
}

expect Network(1, []).timing(0, Tolerance {}).wait() == 0

fn check_against_every_combination(count: Size, links: [Link], tolerance: Tolerance) {
  slowest = Network(count, links).slowest_route(tolerance) catch cut {
    expect cut.laptops.size <= tolerance.laptops and cut.links.size <= tolerance.links
    expect diameter(count, links, cut.laptops, cut.links) is none
    return
  }

  expect worst_diameter(count, links, tolerance) == slowest
}

test "the search agrees with trying every combination of failures" (seed: u64) {
  var rng = random.new(seed), links = List<Link>()
  count = rng.between(2, 6)
  for b in 0..count {
    for a in 0..b {
      if rng.chance(0.85) { links.push(link(a, b, rng.below(12))) }
    }
  }

  tolerance = Tolerance { laptops: rng.below(3), links: rng.below(3) }
  check_against_every_combination(count, links, tolerance)
}

// Each laptop is linked to its four nearest, so routes are long, and three failures can't cut it.
test "the search agrees with every combination on a larger, sparse network" {
  (laptops, broken) = each((3, 0), (2, 1), (1, 1), (0, 2))
  var rng = random.new(each(0..8)), links = List<Link>()
  count = rng.between(9, 13)
  for a in 0..count {
    for ahead in 1..=2 { links.push(link(a, (a + ahead) % count, rng.below(50))) }
  }

  check_against_every_combination(count, links, Tolerance { laptops, links: broken })
}

// Two rooms of 12 fully linked laptops, with four cables between them, of 100, 200, 300 and 400.
fn two_rooms() -> Network {
  var links = List<Link>()
  for b in 0..24 {
    for a in b / 12 * 12..b { links.push(link(a, b, 0)) }
  }

  for cable in 0..4 { links.push(link(cable, 12 + cable, 100 * (cable + 1))) }
  Network(24, links)
}

test "the many spare routes within two rooms don't hide the few cables between them" {
  tolerance = Tolerance { laptops: each(0..=2), links: each(0..=2) }
  failures = Int(tolerance.laptops) + tolerance.links
  if failures < 4 {
    expect two_rooms().slowest_route(tolerance) == 100 * (failures + 1)
  } else {
    expect two_rooms().slowest_route(tolerance) fails Partition { .. }
  }
}

test "a route round a large ring can take many hours" {
  hour = 3_600_000_000
  large = Network(40, List.filled_by(40, a => link(a, (a + 1) % 40, hour)))
  expect large.slowest_route(Tolerance {}) == 20 * hour
  expect large.slowest_route(Tolerance { laptops: 1 }) == 38 * hour
  expect large.slowest_route(Tolerance { links: 1 }) == 39 * hour
}
