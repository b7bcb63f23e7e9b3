// Joins agreement.stet to history.stet, to prove rule 1 of every bar, for real laptops on any
// network. If each change reaches all the working laptops or none, then they hold the same changes,
// and so they play the same bars.
import ./agreement { Spread, all_or_nothing }
import ./cancels { is_against }
import ./history { same_bars }
import ./laptop { Change, Laptop }
import ./network { Damage }

// Whether these laptops began alike, and hold just what the record says that they took.
pub spec fn is_record_of(spread: Spread, laptops: [Laptop]) -> Bool {
  laptops.size == spread.network.neighbors.size and every id, laptop in laptops {
    laptop.timing == spread.timing
      and identical(laptop.opening, laptops[0].opening)
      and has_taken(spread, id, laptop)
  }
}

pub spec fn has_taken(spread: Spread, id: Size, laptop: Laptop) -> Bool {
  every change: Change {
    laptop.holds(change)
      == (spread.taken.get((id, change.stamp)) is some(taken)
        and taken.action == change.action
        and taken.aim == change.aim)
  }
}

// A working laptop begins no bar before its clock can have reached it.
pub spec fn keeps_time(laptop: Laptop, now: Int) -> Bool {
  every bar in laptop.played { bar.start <= now + laptop.timing.clock_error }
}

pub spec fn is_fair_run(spread: Spread, damage: Damage, laptops: [Laptop]) -> Bool {
  spread.follows_the_rules()
    and spread.is_within_bounds(damage)
    and is_record_of(spread, laptops)
    and every id, laptop in laptops { damage.laptops.has(id) or keeps_time(laptop, spread.now) }
}

// At any moment, two working laptops have played alike every bar that both have begun.
pub proof fn every_bar_is_the_same(
  spread: Spread,
  damage: Damage,
  laptops: [Laptop],
  one: Size,
  other: Size,
) {
  require is_fair_run(spread, damage, laptops),
    spread.is_working(damage, one),
    spread.is_working(damage, other)
  claim every index in 0..min(laptops[one].played.size, laptops[other].played.size) {
    laptops[one].played[index] == laptops[other].played[index]
  }

  prove every change: Change {
    if laptops[one].has_passed(change.stamp.time) and laptops[other].has_passed(change.stamp.time) {
      laptops[one].holds(change) == laptops[other].holds(change)
    }
  } by {
    reaches(spread, damage, laptops, change, one, other)
    reaches(spread, damage, laptops, change, other, one)
  }

  prove every index in 0..min(laptops[one].played.size, laptops[other].played.size) {
    laptops[one].played[index] == laptops[other].played[index]
  } by {
    same_bars(laptops[one], laptops[other], index)
  }
}

// A change that one working laptop has sent or accepted is in its own bar on each working laptop,
// and in no other bar. If it's a cancel, or is called off, it's in none.
pub proof fn is_played_by_all(
  spread: Spread,
  damage: Damage,
  laptops: [Laptop],
  change: Change,
  one: Size,
  other: Size,
) {
  require is_fair_run(spread, damage, laptops),
    spread.is_working(damage, one),
    spread.is_working(damage, other)
  require laptops[one].holds(change)
  claim plays_on_its_bar(laptops[other], change)
  claim heeds(laptops[other], change)

  reaches(spread, damage, laptops, change, one, other)
}

pub spec fn plays_on_its_bar(laptop: Laptop, change: Change) -> Bool {
  every index, bar in laptop.played { bar.changes.has(change) == laptop.should_play(change, index) }
}

// From a cancel's first safe bar onward, no earlier launch of its scene is played.
pub spec fn heeds(laptop: Laptop, cancel: Change) -> Bool {
  every index, bar in laptop.played {
    if laptop.is_safe_by(cancel.stamp, index) {
      every change in bar.changes { not is_against(cancel, change) }
    }
  }
}

proof fn reaches(
  spread: Spread,
  damage: Damage,
  laptops: [Laptop],
  change: Change,
  one: Size,
  other: Size,
) {
  require is_fair_run(spread, damage, laptops),
    spread.is_working(damage, one),
    spread.is_working(damage, other)
  claim if laptops[one].holds(change) and laptops[other].has_passed(change.stamp.time) {
    laptops[other].holds(change)
  }

  prove has_taken(spread, one, laptops[one]) and has_taken(spread, other, laptops[other])

  if laptops[one].holds(change) and laptops[other].has_passed(change.stamp.time) {
    all_or_nothing(spread, damage, change.stamp, one, other)
  }
}
