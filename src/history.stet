// Proofs that all that a laptop has played follows from which changes it holds, and from nothing
// else: not when they arrived, in what order, or by what route.
import ./cancels { is_against }
import ./laptop { Change, Laptop, Stamp, steps_of }
import ./music { Sound, Step }

// Two laptops that began alike, and hold the same changes among those whose bar both have begun,
// have played the same bars: the same bar lines, the same changes in the same order, and the same
// sound. One of them may have got further than the other.
pub proof fn same_bars(one: Laptop, other: Laptop, index: Int) {
  require one.timing == other.timing and identical(one.opening, other.opening)
  require every change: Change {
    if one.has_passed(change.stamp.time) and other.has_passed(change.stamp.time) {
      one.holds(change) == other.holds(change)
    }
  }

  require 0 <= index < min(one.played.size, other.played.size)
  decreases index

  claim one.played[index] == other.played[index]

  prove every earlier in 0..index { one.played[earlier] == other.played[earlier] } by {
    same_bars(one, other, earlier)
  }

  spec ours = one.played[index]
  spec theirs = other.played[index]

  // The bar lines agree up to this one, so the two also agree on which changes are for this bar.
  prove ours.start == theirs.start
  prove every change: Change { ours.changes.has(change) == theirs.changes.has(change) } by {
    passed_by_its_bar(one, change, index)
    prove every earlier in 0..=index {
      one.may_play(change, earlier) == other.may_play(change, earlier)
    }

    prove one.has_cancel_against(change, index) == other.has_cancel_against(change, index)
  }

  same_bar(one, other, index)
}

// Rule 10. Of two laptops that began alike, one holds a launch that's called off on its bar, and
// the other never heard of it. They've played the same bars. So they have if it's a cancel that
// calls nothing off.
pub proof fn leaves_no_mark(one: Laptop, other: Laptop, extra: Change, index: Int) {
  require one.timing == other.timing and identical(one.opening, other.opening)
  require one.has_gained(other, extra)
  require was_called_off(one, extra) or is_idle_cancel(one, extra)
  require 0 <= index < min(one.played.size, other.played.size)
  decreases index

  claim one.played[index] == other.played[index]

  prove every earlier in 0..index { one.played[earlier] == other.played[earlier] } by {
    leaves_no_mark(one, other, extra, earlier)
  }

  spec ours = one.played[index]
  spec theirs = other.played[index]

  prove ours.start == theirs.start
  prove every change: Change { ours.changes.has(change) == theirs.changes.has(change) } by {
    prove every earlier in 0..=index {
      one.may_play(change, earlier) == other.may_play(change, earlier)
    }

    prove one.is_bar_for(change, index) == other.is_bar_for(change, index)
    prove if one.holds(change) and one.is_bar_for(change, index) {
      one.has_cancel_against(change, index) == other.has_cancel_against(change, index)
    }
  }

  same_bar(one, other, index)
}

// Whether a launch's own bar has begun, and a cancel against it was safe by then.
pub spec fn was_called_off(laptop: Laptop, launch: Change) -> Bool {
  any index in 0..laptop.played.size {
    laptop.is_bar_for(launch, index) and laptop.has_cancel_against(launch, index)
  }
}

pub spec fn is_idle_cancel(laptop: Laptop, cancel: Change) -> Bool {
  cancel.action is :cancel(_) and every launch: Change {
    every index in 0..laptop.played.size {
      if laptop.holds(launch) and laptop.is_bar_for(launch, index) {
        not (is_against(cancel, launch) and laptop.is_safe_by(cancel.stamp, index))
      }
    }
  }
}

// Rule 11. If a laptop leaves anything but a cancel out of its own bar, then that's a launch, and
// the laptop holds a later cancel of the very same scene.
pub proof fn only_earlier_launches_are_lost(laptop: Laptop, change: Change, index: Int) {
  require 0 <= index < laptop.played.size, laptop.holds(change), laptop.is_bar_for(change, index)
  claim laptop.played[index].changes.has(change) or match change.action {
    :step(_) => false
    :cancel(_) => true
    :launch(scene) => any later: Change {
      laptop.holds(later)
        and change.stamp < later.stamp
        and later.action is :cancel(name)
        and name.value == scene.name
    }
  }
}

// A bar has exactly those of the laptop's unaimed changes for which it's the first safe bar, but
// for cancels and what they call off.
pub proof fn played_on_first_safe_bar(laptop: Laptop, change: Change, index: Int) {
  require 0 <= index < laptop.played.size, change.aim == :unaimed
  claim laptop.is_bar_for(change, index) == is_first_safe_bar(laptop, index, change.stamp)
  claim laptop.played[index].changes.has(change)
    == (laptop.holds(change)
      and is_first_safe_bar(laptop, index, change.stamp)
      and change.action is not :cancel(_)
      and not laptop.has_cancel_against(change, index))

  prove every earlier in 0..index {
    laptop.played[earlier].start <= laptop.played[index - 1].start
  }
}

// A change that's aimed at a bar is for that very bar, if it's safe, and never slips to another.
pub proof fn chosen_bar_or_none(laptop: Laptop, change: Change, index: Int) {
  require 0 <= index < laptop.played.size
  claim if change.aim is :bar(number) {
    laptop.is_bar_for(change, index)
      == (number == index + 1
        and change.stamp.time + laptop.timing.exact_wait() < laptop.played[index].start)
  }
}

// Whatever a laptop is sent, all that it plays under one stamp is one change, on one bar.
pub proof fn played_once(laptop: Laptop, one: Change, index: Int, other: Change, other_index: Int) {
  require 0 <= index < laptop.played.size, 0 <= other_index < laptop.played.size
  require laptop.played[index].changes.has(one), laptop.played[other_index].changes.has(other)
  claim if one.stamp == other.stamp { one == other and index == other_index }
}

proof fn passed_by_its_bar(laptop: Laptop, change: Change, index: Int) {
  require 0 <= index < laptop.played.size
  claim if laptop.is_bar_for(change, index) { laptop.has_passed(change.stamp.time) }
}

pub spec fn is_first_safe_bar(laptop: Laptop, index: Int, stamp: Stamp) -> Bool {
  safe_after = stamp.time + laptop.timing.exact_wait()
  0 <= index < laptop.played.size
    and safe_after < laptop.played[index].start
    and (index == 0 or laptop.played[index - 1].start <= safe_after)
}

// After the same bars, a bar with the same changes is the same bar.
proof fn same_bar(one: Laptop, other: Laptop, index: Int) {
  require 0 <= index < min(one.played.size, other.played.size),
    identical(one.opening, other.opening)
  require every earlier in 0..index { one.played[earlier] == other.played[earlier] }

  spec ours = one.played[index]
  spec theirs = other.played[index]

  require every change: Change { ours.changes.has(change) == theirs.changes.has(change) }

  claim ours == theirs

  same_members_sorted(ours.changes, theirs.changes, (a, b) => a.stamp < b.stamp)
  same_sound(
    ours.sound,
    one.sound_before(index),
    theirs.sound,
    other.sound_before(index),
    steps_of(ours.changes),
  )
}

proof fn same_sound(ours: Sound, our_last: Sound, theirs: Sound, their_last: Sound, steps: [Step]) {
  require our_last == their_last,
    ours.results_from(our_last, steps),
    theirs.results_from(their_last, steps)
  claim ours == theirs
}
