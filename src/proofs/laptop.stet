// Why `play_bar` keeps the claims on Laptop true. In each of its steps, `before` is the laptop as
// it was, so the new bar's index is `before.played.size`. Each clause helps to prove the next.
part of laptop

// Whatever is booked already comes before these changes, so adding them keeps each bar's order.
spec fn Laptop.has_booked_nothing_after(self, changes: [Change]) -> Bool {
  every number: Int {
    number <= @played.size or all_precede(bookings(@booked, number), changes)
  }
}

// `cancels` has just the cancels whose first safe bar has begun.
spec fn Laptop.counts_safe_cancels(self) -> Bool {
  every scene: Text {
    every stamp: Stamp {
      @cancels.stamps(scene).has(stamp) == (@holds_cancel(scene, stamp) and @has_passed(stamp.time))
    }
  }
}

// `cancels` says what's called off in the new bar, and no earlier bar has gained a cancel.
spec fn Laptop.knows_what_is_called_off(self, before: Laptop) -> Bool {
  (every change: Change {
    @has_cancel_against(change, before.played.size) == @cancels.calls_off(change)
  })
    and every change: Change {
      every index in 0..before.played.size {
        @has_cancel_against(change, index) == before.has_cancel_against(change, index)
      }
    }
}

// `newly_safe` has just the changes whose first safe bar is the new one. Their aims give their own
// bars from there, and no other change's own bar has moved.
spec fn Laptop.has_placed_safe_changes(self, before: Laptop, newly_safe: [Change]) -> Bool {
  (every change: Change {
    newly_safe.has(change)
      == (@holds(change)
        and @has_passed(change.stamp.time)
        and not before.has_passed(change.stamp.time))
  })
    and (every change: Change {
      every index in 0..before.played.size {
        @is_bar_for(change, index) == before.is_bar_for(change, index)
      }
    })
    and (every change: Change {
      every index: Int {
        if before.has_passed(change.stamp.time) {
          @is_bar_for(change, index) == before.is_bar_for(change, index)
        }
      }
    })
    and every change: Change {
      every index: Int {
        if not before.has_passed(change.stamp.time) {
          @is_bar_for(change, index)
            == (@has_passed(change.stamp.time)
              and change.aim.bar_from(before.played.size + 1, @opening.phrase_length) == index + 1)
        }
      }
    }
}

// The earlier bars should still have just the changes that they had.
spec fn Laptop.has_right_earlier_bars(self, before: Laptop) -> Bool {
  every change: Change {
    every index in 0..before.played.size {
      @should_play(change, index) == before.should_play(change, index)
    }
  }
}

// `waiting` has just the changes whose own bar is at that index, and any cancel among them counts.
spec fn Laptop.has_found_all_for(self, index: Int, waiting: [Change]) -> Bool {
  (every change: Change {
    waiting.has(change) == (@holds(change) and @is_bar_for(change, index))
  })
    and every change in waiting {
      if change.action is :cancel(scene) { @cancels.stamps(scene.value).has(change.stamp) }
    }
}

// These are just the changes that the bar at that index should play.
spec fn Laptop.should_play_just(self, index: Int, changes: [Change]) -> Bool {
  every change: Change {
    changes.has(change) == (@holds(change) and @should_play(change, index))
  }
}

// Two laptops that are in step, and hold the same changes that are safe, play the same next bar. It
// doesn't matter in what order those arrived, or what else either holds.
//
// Nothing calls this, but it says two things that `history.same_bars` doesn't. The laptops may have
// begun differently, or played different bars, so long as they're in step now. And the bars are
// identical, so their parts are also listed in the same order, which `==` ignores.
pub proof fn same_next_bar(one: Laptop, other: Laptop) {
  spec number = one.played.size + 1

  require one.timing == other.timing and one.opening.phrase_length == other.opening.phrase_length
  require one.played.size == other.played.size
    and bookings(one.booked, number) == bookings(other.booked, number)
  require identical(one.cancels, other.cancels)
  require one.next_bar_line == other.next_bar_line and identical(one.sound(), other.sound())
  require every stamp: Stamp {
    if stamp.time + one.timing.exact_wait() < one.next_bar_line {
      one.pending.get(stamp) == other.pending.get(stamp)
    }
  }

  claim identical(one.next_bar(), other.next_bar())

  spec ours = safe_changes(one.pending, one.timing, one.next_bar_line)
  spec theirs = safe_changes(other.pending, other.timing, other.next_bar_line)
  prove every change in ours { theirs.has(change) }
  prove every change in theirs { ours.has(change) }
  same_members_sorted(ours, theirs, (a, b) => a.stamp < b.stamp)
  prove identical(ours, theirs)
  prove identical(one.next_bar().changes, other.next_bar().changes)
}

// The bar that would begin if nothing more arrived. It copies the laptop, and is meant for proofs.
pub fn Laptop.next_bar(self) -> Bar {
  var later = copy self
  later.play_bar()
  later.played[@played.size]
}
