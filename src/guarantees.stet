// The terms in which `simulation.play_set` says what it guarantees. None of them runs.
import ./aims { Aim }
import ./laptop { Change, Laptop, Stamp }
import ./music { Action }
import ./network { Damage }
import ./outcome { Failure, Mishap }
import ./promise { heeds, plays_on_its_bar }
import ./setlist { Cue, Trouble }

pub spec fn played_alike(laptops: [Laptop], damage: Damage, bars: Int) -> Bool {
  every one, ours in laptops {
    every other, theirs in laptops {
      damage.laptops.has(one)
        or damage.laptops.has(other)
        or (ours.played.size == bars and ours.played == theirs.played)
    }
  }
}

// If the cue is a working laptop's change, and comes before the end of the set, then it's stamped
// at about that time, and every working laptop plays it on its own bar, if it has one, and on no
// other. That's unless it's called off, or is a cancel, which they all heed.
pub spec fn is_played(cue: Cue, laptops: [Laptop], damage: Damage) -> Bool {
  :perform(id, action, aim) = cue.event else return true
  sender = laptops.get(id) else return true
  if damage.laptops.has(id) or cue.at + sender.timing.clock_error >= sender.next_bar_line {
    return true
  }

  any stamp: Stamp {
    stamp.sender == id
      and sender.timing.is_good_clock(stamp.time, cue.at)
      and sender.holds(Change { stamp, action, aim })
      and all_play(Change { stamp, action, aim }, laptops, damage)
  }
}

pub spec fn all_play(change: Change, laptops: [Laptop], damage: Damage) -> Bool {
  every id, laptop in laptops {
    damage.laptops.has(id) or (plays_on_its_bar(laptop, change) and heeds(laptop, change))
  }
}

pub spec fn holds_only(laptop: Laptop, cues: [Cue]) -> Bool {
  every change: Change {
    if laptop.holds(change) {
      is_cued(cues, change.stamp.sender, change.action, change.aim)
    }
  }
}

pub spec fn is_cued(cues: [Cue], laptop: Size, action: Action, aim: Aim) -> Bool {
  any cue in cues { cue.event == :perform(laptop, action, aim) }
}

pub spec fn is_damage_of(damage: Damage, failures: [Failure]) -> Bool {
  every id: Size {
    damage.laptops.has(id) == has_laptop_failed(failures, id)
      and damage.links.has(id) == has_link_failed(failures, id)
  }
}

pub spec fn has_laptop_failed(failures: [Failure], id: Int) -> Bool {
  any failure in failures { failure.trouble is :laptop(failed, _) and failed == id }
}

pub spec fn has_link_failed(failures: [Failure], id: Int) -> Bool {
  any failure in failures { failure.trouble is :link(failed, _) and failed == id }
}

// Trouble beyond the bounds that's said to have happened is on record as a failure, and each
// failure comes from such trouble.
pub spec fn accounts_for(mishaps: [Mishap], failures: [Failure], clock_error: Int) -> Bool {
  (every mishap in mishaps {
    if mishap.has_happened and is_beyond_bounds(mishap.trouble, clock_error) {
      any failure in failures { is_cue_for(mishap, failure) }
    }
  })
    and every failure in failures {
      any mishap in mishaps {
        mishap.has_happened
          and is_beyond_bounds(mishap.trouble, clock_error)
          and is_cue_for(mishap, failure)
      }
    }
}

pub spec fn is_beyond_bounds(trouble: Trouble, clock_error: Int) -> Bool {
  match trouble {
    :laptop(_, :dies | :dies_mid_send(_)) | :link(_, :breaks) => true
    :laptop(_, :lags(lag)) | :link(_, :lags(lag)) => lag > 0
    :laptop(_, :sets_clock(offset)) => offset.abs() > clock_error
  }
}

pub spec fn is_cue_for(mishap: Mishap, failure: Failure) -> Bool {
  if mishap.trouble is :laptop(_, :dies_mid_send(_)) {
    mishap.at <= failure.at and mishap.trouble == failure.trouble
  } else {
    mishap.at == failure.at and mishap.trouble == failure.trouble
  }
}

pub spec fn has_mishap(mishaps: [Mishap], cue: Cue) -> Bool {
  :trouble(trouble, wording) = cue.event else return true
  any mishap in mishaps {
    mishap.at == cue.at and mishap.trouble == trouble and mishap.wording == wording
  }
}
