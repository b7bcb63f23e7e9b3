// The terms that the claims about a laptop use. None of them runs. The bar at `index` in `played`
// has the number `index + 1`.
part of laptop

// Whether it has sent or accepted this change.
pub spec fn Laptop.holds(self, change: Change) -> Bool { @held.get(change.stamp) == change }

spec fn Laptop.holds_cancel(self, scene: Text, stamp: Stamp) -> Bool {
  @held.get(stamp) is some(change) and change.stamp == stamp and is_cancel_of(change, scene)
}

// Whether it holds what it did before and this one more, whose stamp is new to it.
pub spec fn Laptop.has_gained(self, before: Laptop, change: Change) -> Bool {
  every other: Change {
    if other.stamp == change.stamp {
      not before.holds(other) and @holds(other) == (other == change)
    } else {
      @holds(other) == before.holds(other)
    }
  }
}

// Whether the first safe bar for a change with this stamp has begun.
pub spec fn Laptop.has_passed(self, stamp_time: Int) -> Bool {
  @played.size > 0 and stamp_time + @timing.exact_wait() < @played[@played.size - 1].start
}

// Whether a change's first safe bar has begun, and is the one at that index or an earlier one.
pub spec fn Laptop.is_safe_by(self, stamp: Stamp, index: Int) -> Bool {
  bar = @played.get(index) else return index >= 0 and @has_passed(stamp.time)
  stamp.time + @timing.exact_wait() < bar.start
}

pub spec fn Laptop.may_play(self, change: Change, index: Int) -> Bool {
  @is_safe_by(change.stamp, index) and change.aim.allows(index + 1, @opening.phrase_length)
}

// A change's own bar is the first that's safe, and that its aim allows. One that has missed has
// none.
pub spec fn Laptop.is_bar_for(self, change: Change, index: Int) -> Bool {
  @may_play(change, index) and every earlier in 0..index { not @may_play(change, earlier) }
}

// Whether it holds a cancel against this change that's safe by the bar at that index.
pub spec fn Laptop.has_cancel_against(self, change: Change, index: Int) -> Bool {
  any cancel: Change {
    @holds(cancel) and is_against(cancel, change) and @is_safe_by(cancel.stamp, index)
  }
}

// Whether a change, if it's held, is to be played in the bar at that index.
pub spec fn Laptop.should_play(self, change: Change, index: Int) -> Bool {
  @is_bar_for(change, index)
    and change.action is not :cancel(_)
    and not @has_cancel_against(change, index)
}

pub spec fn bookings(booked: Map<Int, List<Change>>, number: Int) -> [Change] {
  booked.get(number) else []
}

pub spec fn is_in_order(changes: [Change]) -> Bool {
  every index in 1..changes.size { changes[index - 1].stamp < changes[index].stamp }
}

spec fn all_precede(earlier: [Change], later: [Change]) -> Bool {
  every one in earlier {
    every other in later { one.stamp < other.stamp }
  }
}

pub spec fn steps_of(changes: [Change]) -> [Step] {
  changes.flat_map(change => change.action.steps())
}

pub spec fn Laptop.sound_before(self, index: Int) -> Frozen<Sound> {
  if 0 < index <= @played.size { @played[index - 1].sound } else { @opening }
}
