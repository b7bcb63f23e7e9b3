// The links between laptops, and the worst that the tolerated failures can do to them.
part proofs/network

import graph
import ./timing { Bound, Timing }

// A link carries messages both ways, each of which takes from `min_delay` to `max_delay`.
pub data Link { a: Size, b: Size, min_delay: Bound, max_delay: Bound } where min_delay <= max_delay

pub fn Link.joins(self, one: Size, other: Size) -> Bool {
  claim result == (min(@a, @b) == min(one, other) and max(@a, @b) == max(one, other))

  (@a == one and @b == other) or (@a == other and @b == one)
}

// A laptop's neighbor, and the link that leads there.
pub data Neighbor { laptop: Size, link: Size }

pub type Network { pub readonly links: List<Link>, pub readonly neighbors: List<List<Neighbor>> }
  claim has_both_ends(@neighbors, @links)

// Whether the two ends of each link are each other's neighbors.
pub spec fn has_both_ends(neighbors: [List<Neighbor>], links: [Link]) -> Bool {
  every index, link in links {
    link.a < neighbors.size
      and link.b < neighbors.size
      and neighbors[link.a].has(Neighbor { laptop: link.b, link: index })
      and neighbors[link.b].has(Neighbor { laptop: link.a, link: index })
  }
}

pub fn Network.new(laptop_count: Size, take links: List<Link>) -> Network {
  require links.all(link => link.a < laptop_count and link.b < laptop_count)
  claim result.neighbors.size == laptop_count and result.links == old links

  var neighbors = List.filled(laptop_count, List<Neighbor>())
  for index, link in links {
    neighbors[link.a].push(Neighbor { laptop: link.b, link: index })
    neighbors[link.b].push(Neighbor { laptop: link.a, link: index })
  }

  Network { links, neighbors }
}

// `links[index]` leads from `laptops[index]` to the next laptop.
pub data Route { laptops: List<u32>, links: List<u32> }

pub spec fn Network.leads(self, route: Route, from: Int, to: Int) -> Bool {
  route.laptops.size == route.links.size + 1
    and route.laptops[0] == from
    and route.laptops[route.links.size] == to
    and every index, link in route.links {
      link < @links.size and @links[link].joins(route.laptops[index], route.laptops[index + 1])
    }
}

// The longest that a message can take over these links, if they work.
pub spec fn Network.delay_of(self, links: [u32]) -> Int {
  links.sum(link => if link < @links.size { @links[link].max_delay } else { 0 })
}

// Returns the route's delay, or none if it doesn't lead from the one laptop to the other.
fn Network.measure(self, route: Route, from: Size, to: Size) -> Size? {
  claim (result is not none) == @leads(route, from, to)
  claim if result is some(delay) { delay == @delay_of(route.links) }

  if route.laptops.size != route.links.size + 1 { return none }
  if route.laptops[0] != from or route.laptops[route.links.size] != to { return none }
  var delay = 0
  for index, id in route.links {
    link = try @links.get(id)
    if not link.joins(route.laptops[index], route.laptops[index + 1]) { return none }
    delay += link.max_delay
  }

  delay
}

// How many laptops, and how many links besides, may fail in one set.
pub data Tolerance { laptops: Size = 0, links: Size = 0 }

// The laptops and the links that have failed.
pub data Damage { laptops: Set<Size> = Set(), links: Set<Size> = Set() }

pub fn Damage.is_within(self, tolerance: Tolerance) -> Bool {
  claim result == not (@laptops.size > tolerance.laptops or @links.size > tolerance.links)

  @laptops.size <= tolerance.laptops and @links.size <= tolerance.links
}

pub spec fn Damage.spares(self, route: Route) -> Bool {
  (every id in route.laptops { not @laptops.has(id) })
    and every id in route.links { not @links.has(id) }
}

// Whether a message can get from the one laptop to the other within the limit, over laptops and
// links that haven't failed.
pub spec fn Network.connects(self, damage: Damage, from: Int, to: Int, limit: Int) -> Bool {
  any route: Route {
    @leads(route, from, to) and damage.spares(route) and @delay_of(route.links) <= limit
  }
}

// Whether that's so for every two working laptops.
pub spec fn Network.survives(self, damage: Damage, limit: Int) -> Bool {
  every from in 0..@neighbors.size {
    every to in 0..@neighbors.size {
      damage.laptops.has(from) or damage.laptops.has(to) or @connects(damage, from, to, limit)
    }
  }
}

// Whether that's the longest that any of the links can take, or 0 if there are none.
pub spec fn is_slowest_link(delay: Int, links: [Link]) -> Bool {
  (every link in links { link.max_delay <= delay })
    and (delay == 0 or any link in links { link.max_delay == delay })
}

// Tolerated failures that would leave two working laptops with no route between them.
pub data Partition { from: Size, to: Size, laptops: List<Size>, links: List<Size> }

// Works out the deadlines, or fails with a Partition, since then no wait would be long enough.
pub fn Network.timing(self, clock_error: Bound, tolerance: Tolerance) -> Timing {
  // No tolerated failures can cut two working laptops off, or slow them by more than is allowed
  // for.
  claim if succeeds {
    every damage: Damage {
      if damage.is_within(tolerance) { @survives(damage, result.slowest_route) }
    }
  }

  claim if succeeds { is_slowest_link(result.slowest_link, @links) }
  claim if succeeds {
    result.clock_error == clock_error and result.failed_laptops == tolerance.laptops
  }

  Timing {
    slowest_link: @links.map(link => link.max_delay).max() else 0,
    clock_error,
    failed_laptops: tolerance.laptops,
    slowest_route: @slowest_route(tolerance),
  }
}

// The longest that the quickest route between two working laptops can be made to take.
fn Network.slowest_route(self, tolerance: Tolerance) -> Size {
  claim if succeeds {
    every damage: Damage {
      if damage.is_within(tolerance) { @survives(damage, result) }
    }
  }

  var saboteur = Saboteur {
    fates: Fates {
      laptops: List.filled(@neighbors.size, Fate.open),
      links: List.filled(@links.size, Fate.open),
    },
    search: graph.Search.new(@neighbors.size),
  }

  var pairs = List<Pair>()
  spec untouched = saboteur.fates
  for to in 0..@neighbors.size {
    for from in 0..to {
      invariant identical(saboteur.fates, untouched) and has_pairs_below(pairs, to)

      // By the loop's end, this pairs `to` with every laptop below it.
      invariant every other in 0..from { has_pair(pairs, other, to) }

      found = saboteur.surviving_route(self, from, to)
      pairs.push(Pair { from, to, delay: found.delay })
    }
  }

  // The pairs that are furthest apart go first, since a high record cuts the other searches short.
  pairs.sort_by(pair => -pair.delay)
  for index, pair in pairs {
    invariant saboteur.fates == untouched
    invariant every done in pairs[..index] {
      Branch {
        network: self,
        fates: untouched,
        from: done.from,
        to: done.to,
        left: tolerance,
      }.withstands(saboteur.slowest)
    }

    saboteur.attack(self, pair.from, pair.to, tolerance)
  }

  proof survives_by_pairs(self, untouched, pairs, tolerance, saboteur.slowest)
  saboteur.slowest
}

type Pair { from: Size, to: Size, delay: Size }
type Part = laptop(Size) | link(Size)

type Found { route: Route, delay: Size }

// What the search has decided about a part.
type Fate = open | failed | spared
type Fates { laptops: List<Fate>, links: List<Fate> }

// Looks for the most harmful failures. They only slow a message down if one of them is on its
// quickest route, so it tries just those, and not every combination.
type Saboteur { fates: Fates, search: graph.Search, slowest: Size = 0 }

// Tries every way to spend the failures that are `left`, and leaves the fates as it found them.
fn Saboteur.attack(edit self, network: Network, from: Size, to: Size, left: Tolerance) {
  spec branch = Branch { network, fates: old @fates, from, to, left }
  claim if succeeds {
    @fates == old @fates and @slowest >= old @slowest and branch.withstands(@slowest)
  }

  found = @surviving_route(network, from, to)
  @slowest = max(@slowest, found.delay)
  targets = @fates.targets(found.route, left)
  spec record = @slowest
  proof harm_hits_a_target(branch, found.route, targets, record)
  if targets.is_empty() or @is_hopeless(network, from, to, targets, left) { return }
  for index, target in targets {
    invariant @slowest >= record and branch.withstands_hits(targets[..index], @slowest)

    rest = match target {
      :laptop(_) => Tolerance { ..left, laptops: left.laptops - 1 }
      :link(_) => Tolerance { ..left, links: left.links - 1 }
    }

    spec spared = @fates
    @fates.decide([target], :failed)
    proof covers_first_hit(branch, targets[..index], spared, target, Branch {
      ..branch,
      fates: @fates,
      left: rest,
    })

    @attack(network, from, to, rest)
    @fates.decide([target], :spared)  // This keeps a combination from being tried in another order.
  }

  @fates.decide(targets, :open)
  proof same_fates(@fates, branch.fates)
}

// Whether the failures that are left can't beat the record. That's so if there's a quick enough
// spare route for each of them, which shares no target with the first route or another spare.
fn Saboteur.is_hopeless(
  edit self,
  network: Network,
  from: Size,
  to: Size,
  first_targets: [Part],
  left: Tolerance,
) -> Bool {
  proved require every target in first_targets { @fates.of(target) == :open }
  spec branch = Branch { network, fates: old @fates, from, to, left }
  claim @fates == old @fates and @slowest == old @slowest
  claim if result { branch.withstands_hits(first_targets, @slowest) }

  var used = copy first_targets, unmatched = Int(left.laptops) + left.links
  @fates.decide(used, :failed)
  proof uses_up_a_failure(branch.fates, @fates, used)
  while unmatched > 0
      and @quickest_route(network, from, to) is some(spare)
      and spare.delay <= @slowest {
    invariant @fates.is_decided(branch.fates, used, :failed)
    invariant every part in used { branch.fates.of(part) == :open }
    invariant @slowest == old @slowest
      and branch.outnumbers(first_targets, @fates, unmatched, @slowest)

    targets = @fates.targets(spare.route, left)
    spec before = @fates
    @fates.decide(targets, :failed)
    proof spare_must_be_hit(branch, used, before, spare.route, targets, @slowest)
    proof uses_up_a_failure(before, @fates, targets)
    used.extend(targets)
    unmatched = if targets.is_empty() { 0 } else { unmatched - 1 }
  }

  @fates.decide(used, :open)
  proof same_fates(@fates, branch.fates)
  unmatched == 0
}

// The parts of a route that could still be made to fail. The laptops at its two ends can't.
fn Fates.targets(self, route: Route, left: Tolerance) -> List<Part> {
  claim @are_targets(result, route, left)

  var parts = List<Part>()
  parts.reserve(route.laptops.size + route.links.size)
  relays = route.laptops[1..route.laptops.size - 1]
  for id in relays {
    if left.laptops > 0 and @laptops[id] == :open { parts.push(:laptop(id)) }
  }

  for id in route.links {
    if left.links > 0 and @links[id] == :open { parts.push(:link(id)) }
  }

  parts
}

// Whether nothing has failed on the route, after the laptop that it starts from.
fn Fates.is_clear(self, route: Route) -> Bool {
  claim result == @avoids_failed(route)

  route.laptops[1..].all(id => @laptops[id] != :failed)
    and route.links.all(id => @links[id] != :failed)
}

fn Fates.decide(edit self, parts: [Part], fate: Fate) {
  claim @is_decided(old self, parts, fate)

  for part in parts {
    match part {
      :laptop(id) => @laptops[id] = fate
      :link(id) => @links[id] = fate
    }
  }
}

fn Saboteur.surviving_route(edit self, network: Network, from: Size, to: Size) -> Found {
  @quickest_route(network, from, to)
    else fail Partition { from, to, laptops: failed(@fates.laptops), links: failed(@fates.links) }
}

// Nothing is proved of the library's search, so the route that it returns is checked.
fn Saboteur.quickest_route(edit self, network: Network, from: Size, to: Size) -> Found? {
  claim if result is some(found) {
    network.leads(found.route, from, to)
      and found.delay == network.delay_of(found.route.links)
      and @fates.avoids_failed(found.route)
  }

  claim identical(@fates, old @fates) and @slowest == old @slowest

  // allow(slow-guard): it checks a list of one.
  @search.start([graph.Step { to: from, cost: 0 }])
  while @search.next() is some((nearest, _)) and nearest != to {
    for Neighbor { laptop, link } in network.neighbors[nearest] {
      if @fates.laptops[laptop] == :failed or @fates.links[link] == :failed { continue }
      cost = u32(network.links[link].max_delay)
      _ = @search.relax(graph.Step { to: laptop, cost, edge: u32(link) })
    }
  }

  path = try @search.paths.path(to)
  route = Route { laptops: take path.nodes, links: take path.edges }
  delay = network.measure(route, from, to) else panic("the search only follows links")
  if not @fates.is_clear(route) { panic("the search avoids what has failed") }
  Found { route, delay }
}

fn failed(fates: [Fate]) -> List<Size> {
  var numbers = List<Size>()
  for index, fate in fates {
    if fate == :failed { numbers.push(index) }
  }

  numbers
}
