// Plays a set on simulated laptops and links. Only this module knows the true time. The seed
// chooses each message's delay, so messages can overtake each other, and a run can be repeated.
part simulation/stage, simulation/agenda, simulation/sending, simulation/trouble
part simulation/ending, simulation/tracing, proofs/simulation

import random
import ./agreement { Acceptance, Crossing, Spread, is_refused, may_refuse }
import ./guarantees {
  accounts_for, all_play, has_laptop_failed, has_link_failed, has_mishap, holds_only, is_cued,
  is_damage_of, is_played, played_alike,
}
import ./laptop { Change, Laptop, Message, Stamp }
import ./music { Action }
import ./network { Damage, Neighbor, Network, is_slowest_link }
import ./outcome { Attempt, Delivery, Failure, Mishap, Outcome, Reception }
import ./promise {
  every_bar_is_the_same, has_taken, heeds, is_fair_run, is_played_by_all, keeps_time,
  plays_on_its_bar,
}
import ./setlist { Cue, Setlist, Span, Trouble }
import ./timing { Micros, Timing }

// Fails with a Partition, before anything is played, if the set can't be made safe.
pub fn play_set(set: Setlist, seed: u64, is_traced: Bool = false) -> Outcome {
  claim if succeeds {
    result.laptops.size == set.names.size
      and result.timing.clock_error == set.clock_error
      and every laptop in result.laptops {
        laptop.timing == result.timing and laptop.opening.value == set.opening
      }
  }

  // Rule 8: the wait allows for no more failed laptops, and no slower link, than the set declares.
  claim if succeeds {
    result.timing.failed_laptops == set.tolerance.laptops
      and is_slowest_link(result.timing.slowest_link, set.links)
  }

  // Rule 5: a set is only played if no tolerated failures could cut it.
  claim if succeeds {
    every damage: Damage {
      if damage.is_within(set.tolerance) {
        Network(set.names.size, set.links).survives(damage, result.timing.slowest_route)
      }
    }
  }

  // Rule 1, of every run whose failures stay within the tolerance.
  claim if succeeds {
    every damage: Damage {
      if is_damage_of(damage, result.failures) and damage.is_within(set.tolerance) {
        played_alike(result.laptops, damage, set.bars)
          and every cue in set.cues { is_played(cue, result.laptops, damage) }
      }
    }
  }

  // Rule 9: whatever fails, a laptop only holds what was cued, with all its steps and its aim. By
  // the claims on Laptop, it plays nothing else, and no other cancel calls a launch off.
  claim if succeeds {
    every laptop in result.laptops { holds_only(laptop, set.cues) }
  }

  // Rule 12: no trouble cue is lost, and what's said to have happened agrees with the failures.
  claim if succeeds {
    accounts_for(result.mishaps, result.failures, set.clock_error)
      and every cue in set.cues { has_mishap(result.mishaps, cue) }
  }

  links = Network(set.names.size, set.links)
  timing = links.timing(set.clock_error, set.tolerance)
  var stage = Stage {
    network: links,
    timing,
    bars: set.bars,
    is_traced,
    hosts: List.filled_by(set.names.size, id => Host { laptop: Laptop(id, timing, set.opening) }),
    working: Set.of(List.filled_by(set.names.size, id => Size(id))),
    wires: List.filled(set.links.size, Wire {}),
    rng: random.new(seed),
  }

  // Trouble comes first, so that a laptop can die in a send that's cued for the same time.
  cues = set.cues.sorted_by(cue => (cue.at, cue.event is :perform(_, _, _)))
  spec empty = stage
  for index, cue in cues {
    invariant stage.carries_on_from(empty) and every done in cues[..index] { stage.has_cue(done) }
    invariant stage.attempts_only(set.cues)

    stage.cue(cue)
  }

  spec cued = stage
  for id in 0..stage.hosts.size {
    invariant stage.carries_on_from(cued) and stage.attempts_only(set.cues)

    stage.set_alarm(id)
  }

  while not stage.has_ended() {
    // The rules have been followed so far, and each copy or change that's owed is on the agenda.
    invariant stage.is_sound() and stage.has_relayed_all() and stage.has_sent_all()
    invariant stage.attempts_only(set.cues)

    stage.take_turn()
  }

  stage.play_out()
  laptops = stage.hosts.map(host => host.laptop)
  proof ends_agreed(stage, laptops, set.cues)
  proof holds_only_cues(stage, laptops, set.cues)
  stage.trace_unfinished()
  Outcome {
    timing,
    laptops,
    attempts: stage.attempts,
    mishaps: stage.mishaps,
    failures: stage.failures,
    deliveries: stage.deliveries,
  }
}
