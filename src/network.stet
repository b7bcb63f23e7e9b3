// The links between laptops, and the worst that the tolerated failures can do to them.
import graph
import ./timing { Bound, Timing }

// A link carries messages both ways, each of which takes from `min_delay` to `max_delay`.
pub data Link { a: Size, b: Size, min_delay: Bound, max_delay: Bound } where min_delay <= max_delay

pub fn Link.joins(self, one: Size, other: Size) -> Bool {
  (@a == one and @b == other) or (@a == other and @b == one)
}

// A laptop's neighbor, and the link that leads there.
pub data Neighbor { laptop: Size, link: Size }

pub type Network { pub readonly links: List<Link>, pub readonly neighbors: List<List<Neighbor>> }

pub fn Network.new(laptop_count: Size, take links: List<Link>) -> Network {
  require links.all(link => link.a < laptop_count and link.b < laptop_count)

  var neighbors = List.filled(laptop_count, List<Neighbor>())
  for at, link in links {
    neighbors[link.a].push(Neighbor { laptop: link.b, link: at })
    neighbors[link.b].push(Neighbor { laptop: link.a, link: at })
  }

  Network { links, neighbors }
}

// How many laptops, and how many links besides, may fail in one set.
pub data Tolerance { laptops: Size = 0, links: Size = 0 }

// Tolerated failures that would leave two working laptops with no route between them.
pub data Partition { from: Size, to: Size, laptops: List<Size>, links: List<Size> }

// Works out the deadlines, or fails with a Partition, since then no wait would be long enough.
pub fn Network.timing(self, clock_error: Bound, tolerance: Tolerance) -> Timing {
  Timing {
    slowest_link: @links.map(link => link.max_delay).max() else 0,
    clock_error,
    failed_laptops: tolerance.laptops,
    slowest_route: @slowest_route(tolerance),
  }
}

// The longest that the quickest route between two working laptops can be made to take.
fn Network.slowest_route(self, tolerance: Tolerance) -> Size {
  var saboteur = Saboteur {
    laptops: List.filled(@neighbors.size, Fate.open),
    links: List.filled(@links.size, Fate.open),
    search: graph.Search.new(@neighbors.size),
  }

  for to in 0..@neighbors.size {
    for from in 0..to { saboteur.attack(self, from, to, tolerance) }
  }

  saboteur.slowest
}

// What the search has decided about a laptop or a link.
type Fate = open | failed | spared

// Looks for the most harmful failures. They only slow a message down if one of them is on its
// quickest route, so it tries just those, and not every combination.
type Saboteur { laptops: List<Fate>, links: List<Fate>, search: graph.Search, slowest: Size = 0 }

// `relays` leaves out the laptops at the two ends.
type Route { delay: Size, relays: List<Size>, links: List<Size> }

// Tries every way to spend the failures that are `left`, and leaves the fates as it found them.
fn Saboteur.attack(edit self, network: Network, from: Size, to: Size, left: Tolerance) {
  route = @quickest_route(network, from, to)
    else fail Partition { from, to, laptops: failed(@laptops), links: failed(@links) }

  @slowest = max(@slowest, route.delay)

  // Once a failure has been tried, it's spared, so that no combination is tried in another order.
  relays = route.relays.filter(relay => left.laptops > 0 and @laptops[relay] == :open)
  for relay in relays {
    @laptops[relay] = :failed
    @attack(network, from, to, Tolerance { ..left, laptops: left.laptops - 1 })
    @laptops[relay] = :spared
  }

  links = route.links.filter(link => left.links > 0 and @links[link] == :open)
  for link in links {
    @links[link] = :failed
    @attack(network, from, to, Tolerance { ..left, links: left.links - 1 })
    @links[link] = :spared
  }

  for relay in relays { @laptops[relay] = :open }
  for link in links { @links[link] = :open }
}

fn Saboteur.quickest_route(edit self, network: Network, from: Size, to: Size) -> Route? {
  @search.start([graph.Step { to: from, cost: 0 }])
  while @search.next() is some((at, _)) and at != to {
    for Neighbor { laptop, link } in network.neighbors[at] {
      if @laptops[laptop] == :failed or @links[link] == :failed { continue }
      cost = u32(network.links[link].max_delay)
      _ = @search.relax(graph.Step { to: laptop, cost, edge: u32(link) })
    }
  }

  path = try @search.paths.path(to)
  Route {
    delay: path.cost,
    relays: path.nodes[1..path.nodes.size - 1].map(node => Size(node)),
    links: path.edges.map(edge => Size(edge)),
  }
}

fn failed(fates: [Fate]) -> List<Size> {
  var numbers = List<Size>()
  for at, fate in fates {
    if fate == :failed { numbers.push(at) }
  }

  numbers
}
