// Why the search in network.stet misses no failures that matter, despite its shortcuts.
part of network

spec fn Fates.of(self, part: Part) -> Fate {
  match part {
    :laptop(id) => @laptops.get(id) else :open
    :link(id) => @links.get(id) else :open
  }
}

// Whether these are the fates from `before`, except that those parts have been given that fate.
spec fn Fates.is_decided(self, before: Fates, parts: [Part], fate: Fate) -> Bool {
  @laptops.size == before.laptops.size and @links.size == before.links.size and every part: Part {
    @of(part) == if parts.has(part) { fate } else { before.of(part) }
  }
}

spec fn Fates.avoids_failed(self, route: Route) -> Bool {
  (every index in 1..route.laptops.size { @of(:laptop(route.laptops[index])) != :failed })
    and every id in route.links { @of(:link(id)) != :failed }
}

spec fn Fates.can_fail(self, part: Part, left: Tolerance) -> Bool {
  @of(part) == :open and if part is :laptop(_) { left.laptops > 0 } else { left.links > 0 }
}

spec fn Fates.are_targets(self, targets: [Part], route: Route, left: Tolerance) -> Bool {
  (every target in targets { @can_fail(target, left) })
    and (every index in 1..route.laptops.size - 1 {
      if @can_fail(:laptop(route.laptops[index]), left) {
        targets.has(:laptop(route.laptops[index]))
      }
    })
    and every id in route.links {
      if @can_fail(:link(id), left) { targets.has(:link(id)) }
    }
}

spec fn Damage.has(self, part: Part) -> Bool {
  match part {
    :laptop(id) => @laptops.has(id)
    :link(id) => @links.has(id)
  }
}

spec fn Damage.hits(self, parts: [Part]) -> Bool {
  any part in parts { @has(part) }
}

// How much of the damage the search hasn't yet decided on.
spec fn Fates.open_laptops(self, damage: Damage) -> Int {
  damage.laptops.keys().count(id => @of(:laptop(id)) == :open)
}

spec fn Fates.open_links(self, damage: Damage) -> Int {
  damage.links.keys().count(id => @of(:link(id)) == :open)
}

spec fn Fates.open_parts(self, damage: Damage) -> Int {
  @open_laptops(damage) + @open_links(damage)
}

// One call of `attack`, as it begins.
spec data Branch { network: Network, fates: Fates, from: Size, to: Size, left: Tolerance }

// Whether this branch of the search has to answer for that damage.
spec fn Branch.covers(self, damage: Damage) -> Bool {
  not damage.laptops.has(@from)
    and not damage.laptops.has(@to)
    and @fates.open_laptops(damage) <= @left.laptops
    and @fates.open_links(damage) <= @left.links
    and every part: Part { not (damage.has(part) and @fates.of(part) == :spared) }
}

spec fn Branch.is_harmless(self, damage: Damage, limit: Int) -> Bool {
  not @covers(damage) or @network.connects(damage, @from, @to, limit)
}

spec fn Branch.withstands(self, limit: Int) -> Bool {
  every damage: Damage { @is_harmless(damage, limit) }
}

spec fn Branch.withstands_hits(self, targets: [Part], limit: Int) -> Bool {
  every damage: Damage {
    if damage.hits(targets) { @is_harmless(damage, limit) }
  }
}

// Damage that hits one of the targets, and does harm, has fewer than `unmatched` failures left for
// the parts that are `now` open.
spec fn Branch.outnumbers(self, targets: [Part], now: Fates, unmatched: Int, limit: Int) -> Bool {
  every damage: Damage {
    if damage.hits(targets) {
      @is_harmless(damage, limit) or now.open_parts(damage) < unmatched
    }
  }
}

// Whether the route is quick enough, and those are the parts of it that could still fail.
spec fn Branch.has_route(self, route: Route, targets: [Part], limit: Int) -> Bool {
  @network.leads(route, @from, @to)
    and @network.delay_of(route.links) <= limit
    and @fates.avoids_failed(route)
    and @fates.are_targets(targets, route, @left)
}

spec fn has_pair(pairs: [Pair], from: Int, to: Int) -> Bool {
  any pair in pairs { pair.from == from and pair.to == to }
}

spec fn has_pairs_below(pairs: [Pair], end: Int) -> Bool {
  every to in 0..end {
    every from in 0..to { has_pair(pairs, from, to) }
  }
}

proof fn same_fates(one: Fates, other: Fates) {
  require one.is_decided(other, [], :open)
  claim one == other

  prove every id in 0..one.laptops.size { one.of(:laptop(id)) == other.of(:laptop(id)) }
  prove every id in 0..one.links.size { one.of(:link(id)) == other.of(:link(id)) }
}

// Deciding on open parts leaves no more of the damage open, and less if it hits one of them.
proof fn fewer_open(before: Fates, after: Fates, parts: [Part], fate: Fate, damage: Damage) {
  require after.is_decided(before, parts, fate), fate != :open

  spec hit = parts.first_where(part => damage.has(part) and before.of(part) == :open)
  claim after.open_laptops(damage) + Int(hit is some(:laptop(_))) <= before.open_laptops(damage)
  claim after.open_links(damage) + Int(hit is some(:link(_))) <= before.open_links(damage)
}

// Why only the failures on the quickest route need be tried.
proof fn harm_hits_a_target(branch: Branch, route: Route, targets: [Part], limit: Int) {
  require branch.has_route(route, targets, limit)
  claim every damage: Damage {
    if branch.covers(damage) and not damage.hits(targets) { branch.is_harmless(damage, limit) }
  } by {
    prove every id in route.laptops { not damage.has(:laptop(id)) }
  }
}

// Why a target that's been tried can be spared: a branch answers for the damage whose first hit is
// its own target.
proof fn covers_first_hit(
  branch: Branch,
  tried: [Part],
  spared: Fates,
  target: Part,
  next: Branch,
) {
  require branch.fates.of(target) == :open, spared.is_decided(branch.fates, tried, :spared)
  require next.fates.is_decided(spared, [target], :failed),
    next.from == branch.from,
    next.to == branch.to
  require next.left.laptops == branch.left.laptops - Int(target is :laptop(_))
  require next.left.links == branch.left.links - Int(target is :link(_))
  claim every damage: Damage {
    if branch.covers(damage) and damage.has(target) and not damage.hits(tried) {
      next.covers(damage)
    }
  } by {
    fewer_open(branch.fates, spared, tried, :spared, damage)
    fewer_open(spared, next.fates, [target], :failed, damage)
  }
}

// Why spare routes can cut the search short: cutting each one uses up another failure.
proof fn uses_up_a_failure(before: Fates, after: Fates, targets: [Part]) {
  require after.is_decided(before, targets, :failed),
    every target in targets { before.of(target) == :open }
  claim every damage: Damage {
    if damage.hits(targets) { after.open_parts(damage) < before.open_parts(damage) }
  }
}

proof fn spare_must_be_hit(
  branch: Branch,
  used: [Part],
  now: Fates,
  spare: Route,
  targets: [Part],
  limit: Int,
) {
  spec narrower = Branch { ..branch, fates: now }

  require now.is_decided(branch.fates, used, :failed), narrower.has_route(spare, targets, limit)

  claim every damage: Damage { damage.hits(targets) or branch.is_harmless(damage, limit) }

  harm_hits_a_target(narrower, spare, targets, limit)
  prove every damage: Damage {
    if branch.covers(damage) { narrower.covers(damage) }
  }
}

// Why each pair need only be tried one way round.
proof fn survives_by_pairs(
  network: Network,
  fates: Fates,
  pairs: [Pair],
  left: Tolerance,
  limit: Size,
) {
  require has_pairs_below(pairs, network.neighbors.size), network.neighbors.size <= 1 << 32
  require every part: Part { fates.of(part) == :open }
  require every pair in pairs {
    Branch { network, fates, from: pair.from, to: pair.to, left }.withstands(limit)
  }

  claim every damage: Damage {
    if damage.is_within(left) { network.survives(damage, limit) }
  } by {
    prove every from in 0..network.neighbors.size {
      every to in 0..network.neighbors.size {
        if not damage.laptops.has(from) and not damage.laptops.has(to) {
          network.connects(damage, from, to, limit)
        }
      }
    } by {
      prove Branch { network, fates, from: min(from, to), to: max(from, to), left }.covers(damage)
      if from == to {
        prove network.leads(Route { laptops: [u32(from)], links: [] }, from, to)
      }

      if to < from { both_ways(network, damage, to, from, limit) }
    }
  }
}

proof fn both_ways(network: Network, damage: Damage, from: Int, to: Int, limit: Int) {
  require network.connects(damage, from, to, limit)
  claim network.connects(damage, to, from, limit)

  prove every route: Route {
    if network.leads(route, from, to)
        and damage.spares(route)
        and network.delay_of(route.links) <= limit {
      network.connects(damage, to, from, limit)
    }
  } by {
    spec back = Route { laptops: route.laptops.reversed(), links: route.links.reversed() }
    prove network.leads(back, to, from) and damage.spares(back)
  }
}
