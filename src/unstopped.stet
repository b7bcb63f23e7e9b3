// Finds the launch that each cancel didn't stop. It goes only by what was played, so it's all the
// same whether the cancel was late or lost.
part proofs/unstopped

import ./cancels { is_against }
import ./laptop { Bar, Change, Laptop, Stamp }
import ./music { Scene }
import ./outcome { Attempt, Outcome }
import ./timing { Micros }

// A launch that some laptop played, and when its bar began there.
type Launch { stamp: Stamp, scene: Frozen<Scene>, bar_line: Micros }

// Whether the attempt is a cancel that was sent, and these bars have that earlier launch of its
// scene, from the cancel's stamp onward.
pub spec fn did_not_stop(attempt: Attempt, launch: Stamp, played: [Bar]) -> Bool {
  stamp = attempt.stamp else return false
  any bar in played {
    stamp.time <= bar.start and any change in bar.changes {
      change.stamp == launch and is_against(Change { stamp, action: attempt.action }, change)
    }
  }
}

// For each attempt that's a cancel and was sent, the earliest launch that it didn't stop on one of
// these working laptops.
pub fn unstopped_launches(outcome: Outcome, working: [Size]) -> List<Stamp?> {
  require every id in working { id < outcome.laptops.size }
  claim result.size == outcome.attempts.size
  claim every index, attempt in outcome.attempts {
    if result[index] is some(named) {
      any id in working { did_not_stop(attempt, named, outcome.laptops[id].played) }
    }
  }

  // Rule 13: no such launch is overlooked.
  claim every index, attempt in outcome.attempts {
    every id in working {
      every launch: Stamp {
        if did_not_stop(attempt, launch, outcome.laptops[id].played) {
          result[index] is some(named) and named <= launch
        }
      }
    }
  }

  if outcome.attempts.all(attempt => attempt.action is not :cancel(_)) {
    return List.filled(outcome.attempts.size, none)
  }

  launches = launches_played(outcome.laptops, working)
  by_scene = shortlist(launches)
  unstopped = outcome.attempts.map(attempt => first_unstopped(by_scene, attempt))
  prove every index, attempt in outcome.attempts {
    is_first_unstopped(unstopped[index], attempt, launches)
  }

  prove every attempt in outcome.attempts {
    every id in working {
      every stamp: Stamp {
        if did_not_stop(attempt, stamp, outcome.laptops[id].played) {
          any launch in launches { launch.stamp == stamp and launch.is_unstopped_by(attempt) }
        }
      }
    }
  } by {
    some_launch_is_unstopped(attempt, stamp, outcome.laptops[id].played)
  }

  unstopped
}

fn launches_played(laptops: [Laptop], working: [Size]) -> List<Launch> {
  proved require every id in working { id < laptops.size }
  claim every launch: Launch {
    result.has(launch) == any id in working { launch.is_in(laptops[id].played) }
  }

  claim every index in 1..result.size { result[index - 1].stamp <= result[index].stamp }

  var launches = working.flat_map(id => launches_in(laptops[id].played))
  launches.sort_by(launch => launch.stamp)
  launches
}

fn launches_in(played: [Bar]) -> List<Launch> {
  claim every launch: Launch { result.has(launch) == launch.is_in(played) }

  var launches = List<Launch>()
  for bar in played {
    for change in bar.changes {
      :launch(scene) = change.action else continue
      launches.push(Launch { stamp: change.stamp, scene, bar_line: bar.start })
    }
  }

  launches
}

// No cancel can name a launch if an earlier one of its scene was played just as late. Without
// those, each scene's launches are in the order of their bar lines too, and so can be searched.
fn shortlist(launches: [Launch]) -> Map<Text, List<Launch>> {
  proved require every index in 1..launches.size {
    launches[index - 1].stamp <= launches[index].stamp
  }

  claim is_shortlist(result, launches)

  var by_scene = Map<Text, List<Launch>>()
  for index, launch in launches {
    invariant is_shortlist(by_scene, launches[..index])

    edit kept = by_scene.get_or_insert(launch.scene.name, [])
    if kept.last() is some(last) and launch.bar_line <= last.bar_line { continue }
    kept.push(launch)
  }

  by_scene
}

fn first_unstopped(by_scene: Map<Text, List<Launch>>, attempt: Attempt) -> Stamp? {
  claim every launches: List<Launch> {
    if is_shortlist(by_scene, launches) { is_first_unstopped(result, attempt, launches) }
  }

  :cancel(scene_name) = attempt.action else return none
  cancel = try attempt.stamp
  kept = try by_scene.get(scene_name.value)
  first = try kept.get(kept.partition_point(launch => launch.bar_line < cancel.time))
  if first.stamp < cancel { first.stamp } else { none }
}
