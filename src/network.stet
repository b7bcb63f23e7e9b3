// The links between laptops, and the worst that the tolerated failures can do to them.
import graph
import ./timing { Bound, Timing }

// A link carries messages both ways, each of which takes from `min_delay` to `max_delay`.
pub data Link { a: Size, b: Size, min_delay: Bound, max_delay: Bound } where min_delay <= max_delay

pub fn Link.joins(self, one: Size, other: Size) -> Bool {
  (@a == one and @b == other) or (@a == other and @b == one)
}

// A laptop's neighbor, and the link that leads there.
pub data Neighbor { laptop: Size, link: Size }

pub type Network { pub readonly links: List<Link>, pub readonly neighbors: List<List<Neighbor>> }

pub fn Network.new(laptop_count: Size, take links: List<Link>) -> Network {
  require links.all(link => link.a < laptop_count and link.b < laptop_count)

  var neighbors = List.filled(laptop_count, List<Neighbor>())
  for at, link in links {
    neighbors[link.a].push(Neighbor { laptop: link.b, link: at })
    neighbors[link.b].push(Neighbor { laptop: link.a, link: at })
  }

  Network { links, neighbors }
}

// How many laptops, and how many links besides, may fail in one set.
pub data Tolerance { laptops: Size = 0, links: Size = 0 }

// Tolerated failures that would leave two working laptops with no route between them.
pub data Partition { from: Size, to: Size, laptops: List<Size>, links: List<Size> }

// Works out the deadlines, or fails with a Partition, since then no wait would be long enough.
pub fn Network.timing(self, clock_error: Bound, tolerance: Tolerance) -> Timing {
  Timing {
    slowest_link: @links.map(link => link.max_delay).max() else 0,
    clock_error,
    failed_laptops: tolerance.laptops,
    slowest_route: @slowest_route(tolerance),
  }
}

// The longest that the quickest route between two working laptops can be made to take.
fn Network.slowest_route(self, tolerance: Tolerance) -> Size {
  var saboteur = Saboteur {
    laptops: List.filled(@neighbors.size, Fate.open),
    links: List.filled(@links.size, Fate.open),
    search: graph.Search.new(@neighbors.size),
  }

  var pairs = List<Pair>()
  for to in 0..@neighbors.size {
    for from in 0..to {
      route = saboteur.surviving_route(self, from, to)
      pairs.push(Pair { from, to, delay: route.delay })
    }
  }

  // The pairs that are furthest apart go first, since a high record cuts the other searches short.
  pairs.sort_by(pair => -pair.delay)
  for pair in pairs { saboteur.attack(self, pair.from, pair.to, tolerance) }
  saboteur.slowest
}

type Pair { from: Size, to: Size, delay: Size }
type Part = laptop(Size) | link(Size)

// `parts` leaves out the laptops at the two ends.
type Route { delay: Size, parts: List<Part> }

// What the search has decided about a part.
type Fate = open | failed | spared

// Looks for the most harmful failures. They only slow a message down if one of them is on its
// quickest route, so it tries just those, and not every combination.
type Saboteur { laptops: List<Fate>, links: List<Fate>, search: graph.Search, slowest: Size = 0 }

// Tries every way to spend the failures that are `left`, and leaves the fates as it found them.
fn Saboteur.attack(edit self, network: Network, from: Size, to: Size, left: Tolerance) {
  route = @surviving_route(network, from, to)
  @slowest = max(@slowest, route.delay)
  targets = @targets(route, left)
  if targets.is_empty() or @is_hopeless(network, from, to, targets, left) { return }
  for target in targets {
    rest = match target {
      :laptop(_) => Tolerance { ..left, laptops: left.laptops - 1 }
      :link(_) => Tolerance { ..left, links: left.links - 1 }
    }

    @decide([target], :failed)
    @attack(network, from, to, rest)
    @decide([target], :spared)  // This keeps a combination from being tried in another order.
  }

  @decide(targets, :open)
}

// Whether the failures that are left can't beat the record. That's so if there's a quick enough
// spare route for each of them, which shares no target with the first route or another spare.
fn Saboteur.is_hopeless(
  edit self,
  network: Network,
  from: Size,
  to: Size,
  first_targets: [Part],
  left: Tolerance,
) -> Bool {
  var used = copy first_targets, unmatched = Int(left.laptops) + left.links
  @decide(used, :failed)
  while unmatched > 0
      and @quickest_route(network, from, to) is some(spare)
      and spare.delay <= @slowest {
    targets = @targets(spare, left)
    @decide(targets, :failed)
    used.extend(targets)
    unmatched = if targets.is_empty() { 0 } else { unmatched - 1 }
  }

  @decide(used, :open)
  unmatched == 0
}

// The parts of a route that could still be made to fail.
fn Saboteur.targets(self, route: Route, left: Tolerance) -> List<Part> {
  route.parts.filter(part => match part {
    :laptop(id) => left.laptops > 0 and @laptops[id] == :open
    :link(id) => left.links > 0 and @links[id] == :open
  })
}

fn Saboteur.decide(edit self, parts: [Part], fate: Fate) {
  for part in parts {
    match part {
      :laptop(id) => @laptops[id] = fate
      :link(id) => @links[id] = fate
    }
  }
}

fn Saboteur.surviving_route(edit self, network: Network, from: Size, to: Size) -> Route {
  @quickest_route(network, from, to)
    else fail Partition { from, to, laptops: failed(@laptops), links: failed(@links) }
}

fn Saboteur.quickest_route(edit self, network: Network, from: Size, to: Size) -> Route? {
  // allow(slow-guard): it checks a list of one.
  @search.start([graph.Step { to: from, cost: 0 }])
  while @search.next() is some((at, _)) and at != to {
    for Neighbor { laptop, link } in network.neighbors[at] {
      if @laptops[laptop] == :failed or @links[link] == :failed { continue }
      cost = u32(network.links[link].max_delay)
      _ = @search.relax(graph.Step { to: laptop, cost, edge: u32(link) })
    }
  }

  path = try @search.paths.path(to)
  relays = path.nodes[1..path.nodes.size - 1].map(node => Part.laptop(node))
  Route { delay: path.cost, parts: relays + path.edges.map(edge => Part.link(edge)) }
}

fn failed(fates: [Fate]) -> List<Size> {
  var numbers = List<Size>()
  for at, fate in fates {
    if fate == :failed { numbers.push(at) }
  }

  numbers
}
