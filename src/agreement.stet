// A proof that the deadlines and the wait in timing.stet give all or nothing, on any network.
//
// It's about a record of how one change spread, and holds for every record that follows the rules
// within the declared bounds. Those rules are restated here from the claims on `Laptop.receive`.
// Failed laptops may have any clocks, and may drop or delay whatever they like.
import ./timing { Timing }

// When a laptop took the change. For its sender, `hops` is 0 and `clock` is the stamp.
pub spec data Acceptance { true_time: Int, clock: Int, hops: Int, from: Int }

// A working link to a working laptop, and what that laptop saw when the relayed copy crossed it.
pub spec data Crossing { to: Int, max_delay: Int, true_time: Int, clock: Int, last_bar_line: Int }

// `routes` has a route from this laptop to each other one. Only those between working ones count.
pub spec data Member { is_working: Bool, accepted: Acceptance?, routes: List<List<Crossing>> }

pub spec data Spread { timing: Timing, stamp: Int, members: List<Member> }

// If any working laptop takes a change, then every one does, before any working clock can have
// passed the stamp plus the wait. So each has it in hand at its first safe bar.
pub proof fn all_or_nothing(spread: Spread, one: Int, other: Int) {
  require spread.follows_the_rules(), spread.is_within_bounds()
  require spread.is_working(one), spread.is_working(other), spread.acceptance(one) is not none

  claim spread.acceptance(other) is some(taken)
    and taken.true_time + spread.timing.clock_error <= spread.stamp + spread.timing.exact_wait()

  if spread.acceptance(one) is some(start) { spreads_from(spread, one, start, other) }
}

// The assumptions can be met, and a shorter wait wouldn't do. Here the sender fails, laptop 1 takes
// its copy at the last moment by a slow clock, and laptop 2 gets the relay with no time to spare.
pub proof fn wait_can_be_used_up() {
  spec timing = Timing { slowest_link: 40, clock_error: 5, failed_laptops: 1, slowest_route: 40 }
  spec onward = Crossing { to: 2, max_delay: 40, true_time: 95, clock: 100, last_bar_line: 100 }
  spec back = Crossing { to: 1, max_delay: 40, true_time: 135, clock: 130, last_bar_line: 100 }
  spec sent = Acceptance { true_time: 0, clock: 0, hops: 0, from: 0 }
  spec first = Acceptance { true_time: 55, clock: 50, hops: 1, from: 0 }
  spec last = Acceptance { true_time: 95, clock: 100, hops: 2, from: 1 }
  spec spread = Spread {
    timing,
    stamp: 0,
    members: [
      Member { is_working: false, accepted: sent, routes: [[], [], []] },
      Member { is_working: true, accepted: first, routes: [[], [], [onward]] },
      Member { is_working: true, accepted: last, routes: [[], [back], []] },
    ],
  }

  claim spread.follows_the_rules() and spread.is_within_bounds()
  claim last.clock == spread.stamp + timing.exact_wait()
}

pub spec fn Spread.is_working(self, id: Int) -> Bool {
  0 <= id < @members.size and @members[id].is_working
}

pub spec fn Spread.acceptance(self, id: Int) -> Acceptance? {
  if 0 <= id < @members.size { @members[id].accepted } else { none }
}

// A laptop takes a change once, only if it's on time, and from one that took it a hop earlier.
pub spec fn Spread.follows_the_rules(self) -> Bool {
  every id in 0..@members.size {
    if @acceptance(id) is some(taken) {
      taken.hops >= 0
        and @timing.is_timely(taken.clock - @stamp, taken.hops)
        and (taken.hops == 0
          or (@acceptance(taken.from) is some(relay) and relay.hops == taken.hops - 1))
    }
  }
}

pub spec fn Spread.is_within_bounds(self) -> Bool {
  @members.count(member => not member.is_working) <= @timing.failed_laptops
    and @has_good_clocks()
    and @has_routes()
}

pub spec fn Spread.has_good_clocks(self) -> Bool {
  every id in 0..@members.size {
    if @is_working(id) and @acceptance(id) is some(taken) {
      @is_good_clock(taken.clock, taken.true_time)
    }
  }
}

pub spec fn Spread.is_good_clock(self, clock: Int, true_time: Int) -> Bool {
  true_time - @timing.clock_error <= clock <= true_time + @timing.clock_error
}

// This is what the search in network.stet sets out to ensure.
pub spec fn Spread.has_routes(self) -> Bool {
  every from, member in @members {
    member.routes.size == @members.size and every to, route in member.routes {
      if @is_working(from) and @is_working(to) {
        @is_route(from, route)
          and end_of(from, route) == to
          and delay_of(route) <= @timing.slowest_route
      }
    }
  }
}

pub spec fn end_of(from: Int, route: [Crossing]) -> Int {
  if route.size == 0 { from } else { route[route.size - 1].to }
}

pub spec fn delay_of(route: [Crossing]) -> Int { route.sum(crossing => crossing.max_delay) }

pub spec fn Spread.is_route(self, from: Int, route: [Crossing]) -> Bool {
  last = route.last() else return true
  before = route[..route.size - 1]
  @is_route(from, before) and @relays(end_of(from, before), last)
}

// Once `from` has the change, its copy arrives within the link's bound. The receiver takes it if
// it's on time and its bar hasn't begun, unless it had the change already.
pub spec fn Spread.relays(self, from: Int, crossing: Crossing) -> Bool {
  if not (@is_working(crossing.to) and 0 <= crossing.max_delay <= @timing.slowest_link) {
    return false
  }

  sent = @acceptance(from) else return true
  is_wanted = @timing.is_timely(crossing.clock - @stamp, sent.hops + 1)
    and crossing.last_bar_line <= @stamp + @timing.exact_wait()

  sent.true_time <= crossing.true_time <= sent.true_time + crossing.max_delay
    and @is_good_clock(crossing.clock, crossing.true_time)
    and crossing.last_bar_line <= crossing.true_time + @timing.clock_error
    and (not is_wanted
      or (@acceptance(crossing.to) is some(taken) and taken.true_time <= crossing.true_time))
}

// Goes back to the working laptop that had the change in the fewest hops, which is early enough.
proof fn spreads_from(spread: Spread, one: Int, start: Acceptance, other: Int) {
  require spread.follows_the_rules(), spread.is_within_bounds()
  require spread.is_working(one), spread.is_working(other), spread.acceptance(one) == start
  decreases start.hops

  claim spread.acceptance(other) is some(taken)
    and taken.true_time + spread.timing.clock_error <= spread.stamp + spread.timing.exact_wait()

  spec nearer =
    spread.members.find_where(member => member.is_working and has_fewer_hops(member, start.hops))
  if nearer is some(id) and spread.acceptance(id) is some(earlier) {
    spreads_from(spread, id, earlier, other)
  } else {
    came_through_failures(spread, one, start.hops)

    // All those with fewer hops have failed, so the hops are within the tolerance.
    prove spread.members.count(member => has_fewer_hops(member, start.hops))
      <= spread.members.count(member => not member.is_working)
    travels(spread, one, start, spread.members[one].routes[other])
  }
}

spec fn has_fewer_hops(member: Member, hops: Int) -> Bool {
  member.accepted is some(taken) and taken.hops < hops
}

// Every hop took another laptop. So if no working laptop had the change in fewer hops, there are at
// least as many failed laptops as hops.
proof fn came_through_failures(spread: Spread, id: Int, hops: Int) {
  require spread.follows_the_rules(), spread.acceptance(id) is some(taken) and taken.hops == hops
  require every member in spread.members {
    not (member.is_working and has_fewer_hops(member, hops))
  }

  decreases hops

  claim hops <= spread.members.count(member => has_fewer_hops(member, hops))

  if spread.acceptance(id) is some(taken) and hops > 0 {
    came_through_failures(spread, taken.from, hops - 1)
  }
}

// A change that leaves in good time gets to the end of a route, without missing a deadline.
proof fn travels(spread: Spread, from: Int, start: Acceptance, route: [Crossing]) {
  require spread.follows_the_rules(), spread.has_good_clocks(), spread.is_route(from, route)
  require spread.is_working(from), spread.acceptance(from) == start
  require start.true_time + delay_of(route) + spread.timing.clock_error
    <= spread.stamp + spread.timing.exact_wait()

  claim spread.is_working(end_of(from, route))
  claim spread.acceptance(end_of(from, route)) is some(taken)
    and taken.true_time <= start.true_time + delay_of(route)

  if route.last() is some(last) {
    spec before = route[..route.size - 1]
    travels(spread, from, start, before)
    if spread.acceptance(end_of(from, before)) is some(sent) {
      // This is why the deadline grows: the extra hop allows for the link and for both clocks.
      prove spread.timing.is_timely(last.clock - spread.stamp, sent.hops + 1)
    }
  }
}
