// Works the wait out the slow and obvious way, with none of the program's code.
import ./network { Link, Tolerance }
import ./setlist { Setlist }

// The longest of the quickest routes that avoid these failures, by Floyd and
// Warshall's method, or none if some working laptops have no route.
pub fn diameter(count: Size, links: [Link], dead: [Size], broken: [Size]) -> Int? {
  far = 1 << 50
  var delays = List.filled_by(count, a => List.filled_by(count, b => if a == b { 0 } else { far }))
  for index, link in links {
    if broken.has(index) or dead.has(link.a) or dead.has(link.b) { continue }
    delays[link.a][link.b] = link.max_delay
    delays[link.b][link.a] = link.max_delay
  }

  for via in 0..count {
    for a in 0..count {
      for b in 0..count {
        delays[a][b] = min(delays[a][b], delays[a][via] + delays[via][b])
      }
    }
  }

  var longest = 0
  for a in 0..count {
    for b in 0..count {
      if not dead.has(a) and not dead.has(b) { longest = max(longest, delays[a][b]) }
    }
  }

  if longest == far { none } else { longest }
}

fn choices_of_up_to(most: Size, count: Size) -> List<List<Size>> {
  var choices: List<List<Size>> = [[]]
  for next in 0..count {
    longer = choices.filter(choice => choice.size < most).map(choice => choice + [Size(next)])
    choices.append(longer)
  }

  choices
}

// Tries every combination of tolerated failures, and returns none if one cuts the network.
pub fn worst_diameter(count: Size, links: [Link], tolerance: Tolerance) -> Int? {
  var worst = 0
  for dead in choices_of_up_to(tolerance.laptops, count) {
    for broken in choices_of_up_to(tolerance.links, links.size) {
      worst = max(worst, try diameter(count, links, dead, broken))
    }
  }

  worst
}

// `parts` are for the failed laptops, the slowest route and the clocks, and `hop` is for one link.
pub data PlainWait { hop: Int, parts: List<Int> }

// README.md's formula, for a set that can't be cut.
pub fn wait_for(set: Setlist) -> PlainWait {
  skew = 2 * set.clock_error
  var hop = skew
  for link in set.links { hop = max(hop, link.max_delay + skew) }
  route = worst_diameter(set.names.size, set.links, set.tolerance) else panic("it can't be cut")
  PlainWait { hop, parts: [set.tolerance.laptops * hop, route, skew] }
}
