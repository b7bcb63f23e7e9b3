// A proof that the deadlines and the wait in timing.stet give all or nothing, on any network.
//
// It's about a record of how the changes spread, and holds for every record that follows the rules
// within the declared bounds. Failed laptops may have any clocks, and may drop or delay whatever
// they like. proofs/simulation.stet shows that the real laptops' simulated runs are such records.
import ./aims { Aim }
import ./laptop { Stamp }
import ./music { Action }
import ./network { Damage, Link, Neighbor, Network, Route }
import ./timing { Timing }

// When a laptop took a change. For its sender, `hops` is 0 and `clock` is the stamp's time.
pub data Acceptance { action: Action, aim: Aim, true_time: Int, clock: Int, hops: Size, from: Size }

// What a working laptop saw when a copy reached it.
pub spec data Crossing { true_time: Int, clock: Int, last_bar_line: Int }

// All that each laptop has taken by `now`, which is the true time.
pub spec data Spread {
  timing: Timing,
  network: Network,
  now: Int,
  taken: SpecMap<(Size, Stamp), Acceptance>,
}

// If any working laptop takes a change, then every one does, before any working clock can have
// passed the stamp plus the wait. So each has it in hand at its first safe bar.
pub proof fn all_or_nothing(spread: Spread, damage: Damage, stamp: Stamp, one: Size, other: Size) {
  require spread.follows_the_rules(), spread.is_within_bounds(damage), spread.is_overdue(stamp)
  require spread.is_working(damage, one),
    spread.is_working(damage, other),
    spread.taken.has((one, stamp))

  claim spread.has_by(other, stamp, spread.last_moment(stamp))

  if spread.taken.get((one, stamp)) is some(start) {
    spreads_from(spread, damage, stamp, one, start, other)
  }
}

// The assumptions can be met, and a shorter wait wouldn't do. Here the sender fails, laptop 1 takes
// its copy at the last moment by a slow clock, and laptop 2 gets the relay with no time to spare.
pub proof fn wait_can_be_used_up(action: Action, aim: Aim) {
  spec timing = Timing { slowest_link: 40, clock_error: 5, failed_laptops: 1, slowest_route: 40 }
  spec links = [
    Link { a: 0, b: 1, min_delay: 0, max_delay: 40 },
    Link { a: 1, b: 2, min_delay: 0, max_delay: 40 },
  ]
  spec stamp = Stamp { time: 0, sender: 0, serial: 0 }
  spec sent = Acceptance { action, aim, true_time: 0, clock: 0, hops: 0, from: 0 }
  spec first = Acceptance { action, aim, true_time: 55, clock: 50, hops: 1, from: 0 }
  spec last = Acceptance { action, aim, true_time: 95, clock: 100, hops: 2, from: 1 }
  spec taken = SpecMap<(Size, Stamp), Acceptance>()
    .with_entry((0, stamp), sent)
    .with_entry((1, stamp), first)
    .with_entry((2, stamp), last)
  spec spread = Spread { timing, network: Network(3, links), now: 200, taken }
  spec damage = Damage { laptops: Set.of([Size(0)]) }

  claim spread.follows_the_rules() and spread.is_within_bounds(damage) and spread.is_overdue(stamp)
  claim last.clock == stamp.time + timing.exact_wait()

  prove every id: Size {
    every other: Stamp {
      taken.get((id, other))
        == if other != stamp or id > 2 {
          none
        } else if id == 0 {
          sent
        } else if id == 1 {
          first
        } else {
          last
        }
    }
  }

  prove spread.follows_the_rules()
  prove every id: Size { damage.laptops.has(id) == (id == 0) }
  prove damage.laptops.size == 1
  prove spread.has_good_clocks(damage)
  prove spread.has_good_links(damage)
  prove spread.network.leads(Route { laptops: [1], links: [] }, 1, 1)
  prove spread.network.leads(Route { laptops: [2], links: [] }, 2, 2)
  prove spread.network.leads(Route { laptops: [1, 2], links: [1] }, 1, 2)
  prove spread.network.leads(Route { laptops: [2, 1], links: [1] }, 2, 1)
  prove spread.network.survives(damage, 40)
}

pub spec fn Spread.is_working(self, damage: Damage, id: Size) -> Bool {
  id < @network.neighbors.size and not damage.laptops.has(id)
}

// The last true time at which no working clock can have passed the stamp plus the wait.
pub spec fn Spread.last_moment(self, stamp: Stamp) -> Int {
  stamp.time + @timing.exact_wait() - @timing.clock_error
}

pub spec fn Spread.is_overdue(self, stamp: Stamp) -> Bool { @last_moment(stamp) < @now }

pub spec fn Spread.has_by(self, id: Size, stamp: Stamp, true_time: Int) -> Bool {
  @taken.get((id, stamp)) is some(taken) and taken.true_time <= true_time
}

// A laptop takes a change once, only if it's on time, and from one that took it a hop earlier. The
// action and the aim are those that its sender gave it.
pub spec fn Spread.follows_the_rules(self) -> Bool {
  every id: Size {
    every stamp: Stamp {
      if @taken.get((id, stamp)) is some(taken) {
        id < @network.neighbors.size
          and @timing.is_timely(taken.clock - stamp.time, taken.hops)
          and (taken.hops == 0
            or (@taken.get((taken.from, stamp)) is some(relay) and relay.hops == taken.hops - 1))
          and @taken.get((stamp.sender, stamp)) is some(sent)
          and sent.action == taken.action
          and sent.aim == taken.aim
      }
    }
  }
}

pub spec fn Spread.is_within_bounds(self, damage: Damage) -> Bool {
  damage.laptops.size <= @timing.failed_laptops
    and @network.survives(damage, @timing.slowest_route)
    and (every link in @network.links { link.max_delay <= @timing.slowest_link })
    and @has_good_clocks(damage)
    and @has_good_links(damage)
}

pub spec fn Spread.has_good_clocks(self, damage: Damage) -> Bool {
  every id: Size {
    every stamp: Stamp {
      if @is_working(damage, id) and @taken.get((id, stamp)) is some(taken) {
        @timing.is_good_clock(taken.clock, taken.true_time)
      }
    }
  }
}

// Once a working laptop has a change, its copy crosses each working link within the link's bound.
pub spec fn Spread.has_good_links(self, damage: Damage) -> Bool {
  every from, neighbors in @network.neighbors {
    every to in neighbors {
      if @is_working(damage, from)
          and @is_working(damage, to.laptop)
          and not damage.links.has(to.link) {
        every stamp: Stamp {
          if @taken.get((from, stamp)) is some(sent) {
            @now <= @due(sent, to) or @has_crossed(stamp, sent, to)
          }
        }
      }
    }
  }
}

pub spec fn Spread.due(self, sent: Acceptance, to: Neighbor) -> Int {
  sent.true_time + if to.link < @network.links.size { @network.links[to.link].max_delay } else { 0 }
}

// The receiver had the change by the time that the copy was due, or had a reason to refuse it.
pub spec fn Spread.has_crossed(self, stamp: Stamp, sent: Acceptance, to: Neighbor) -> Bool {
  @has_by(to.laptop, stamp, @due(sent, to)) or may_refuse(@timing, stamp, sent, @due(sent, to))
}

// Whether a working laptop that the copy reached by `due` could refuse it, as not on time or
// because its bar had begun.
pub spec fn may_refuse(timing: Timing, stamp: Stamp, sent: Acceptance, due: Int) -> Bool {
  any crossing: Crossing {
    sent.true_time <= crossing.true_time <= due
      and is_refused(timing, stamp, sent.hops + 1, crossing)
  }
}

pub spec fn is_refused(timing: Timing, stamp: Stamp, hops: Int, crossing: Crossing) -> Bool {
  is_wanted = timing.is_timely(crossing.clock - stamp.time, hops)
    and crossing.last_bar_line <= stamp.time + timing.exact_wait()

  not is_wanted
    and timing.is_good_clock(crossing.clock, crossing.true_time)
    and crossing.last_bar_line <= crossing.true_time + timing.clock_error
}

// Goes back to the working laptop that had the change in the fewest hops, which is early enough.
proof fn spreads_from(
  spread: Spread,
  damage: Damage,
  stamp: Stamp,
  one: Size,
  start: Acceptance,
  other: Size,
) {
  require spread.follows_the_rules(), spread.is_within_bounds(damage), spread.is_overdue(stamp)
  require spread.is_working(damage, one),
    spread.is_working(damage, other),
    spread.taken.get((one, stamp)) == start
  decreases start.hops

  claim spread.has_by(other, stamp, spread.last_moment(stamp))

  spec ids = range_list(0, spread.network.neighbors.size)
  spec nearer = ids.find_where(
    id => 0 <= id < ids.size
      and spread.is_working(damage, id)
      and spread.has_fewer_hops(id, stamp, start.hops)
  )
  if nearer is some(id) and spread.taken.get((id, stamp)) is some(earlier) {
    spreads_from(spread, damage, stamp, id, earlier, other)
  } else {
    // All those with fewer hops have failed, so the hops are within the tolerance.
    prove every id: Size {
      if spread.has_fewer_hops(id, stamp, start.hops) { damage.laptops.has(id) }
    }

    came_through_failures(spread, damage, stamp, one, start.hops)
    prove start.true_time + spread.timing.slowest_route <= spread.last_moment(stamp)
    prove every route: Route {
      if spread.network.leads(route, one, other)
          and damage.spares(route)
          and spread.network.delay_of(route.links) <= spread.timing.slowest_route {
        spread.has_by(other, stamp, spread.last_moment(stamp))
      }
    } by {
      travels(spread, damage, stamp, one, start, other, route, route.links.size)
    }
  }
}

spec fn Spread.has_fewer_hops(self, id: Size, stamp: Stamp, hops: Int) -> Bool {
  @taken.get((id, stamp)) is some(taken) and taken.hops < hops
}

// Every hop took another laptop. So if no working laptop had the change in fewer hops, there are at
// least as many failed laptops as hops.
proof fn came_through_failures(spread: Spread, damage: Damage, stamp: Stamp, id: Size, hops: Int) {
  require spread.follows_the_rules(),
    spread.taken.get((id, stamp)) is some(taken) and taken.hops == hops
  require every other: Size {
    if spread.has_fewer_hops(other, stamp, hops) { damage.laptops.has(other) }
  }

  decreases hops

  claim hops <= damage.laptops.keys().count(failed => spread.has_fewer_hops(failed, stamp, hops))

  if spread.taken.get((id, stamp)) is some(taken) and hops > 0 {
    came_through_failures(spread, damage, stamp, taken.from, hops - 1)
  }
}

// A change that leaves in good time gets along a route, without missing a deadline.
proof fn travels(
  spread: Spread,
  damage: Damage,
  stamp: Stamp,
  from: Size,
  start: Acceptance,
  to: Size,
  route: Route,
  crossed: Int,
) {
  require spread.follows_the_rules(), spread.is_within_bounds(damage), spread.is_overdue(stamp)
  require spread.network.leads(route, from, to),
    damage.spares(route),
    0 <= crossed <= route.links.size
  require spread.taken.get((from, stamp)) == start

  spec arrival = start.true_time + spread.network.delay_of(route.links[..crossed])

  require arrival <= spread.last_moment(stamp)
  decreases crossed

  claim spread.has_by(route.laptops[crossed], stamp, arrival)

  if crossed > 0 {
    travels(spread, damage, stamp, from, start, to, route, crossed - 1)
    spec relay = route.laptops[crossed - 1]
    spec next = Neighbor { laptop: route.laptops[crossed], link: route.links[crossed - 1] }
    if spread.taken.get((relay, stamp)) is some(sent) {
      prove spread.network.neighbors[relay].has(next) and spread.due(sent, next) <= arrival
      is_never_refused(spread.timing, stamp, sent, spread.due(sent, next))
      prove spread.has_crossed(stamp, sent, next)
    }
  }
}

// This is why the deadline grows: the extra hop allows for the link and for both clocks.
proof fn is_never_refused(timing: Timing, stamp: Stamp, sent: Acceptance, due: Int) {
  require timing.is_timely(sent.clock - stamp.time, sent.hops),
    timing.is_good_clock(sent.clock, sent.true_time)
  require due <= sent.true_time + timing.slowest_link,
    due + timing.clock_error <= stamp.time + timing.exact_wait()
  claim not may_refuse(timing, stamp, sent, due)
}
