// Finds the launch that each cancel didn't stop. It goes only by what was played, so it's all the
// same whether the cancel was late or lost.
import ./laptop { Bar, Stamp }
import ./music { Scene }
import ./simulation { Attempt, Outcome }
import ./timing { Micros }

// A launch that some laptop played, and when its bar began there.
type Launch { stamp: Stamp, scene: Frozen<Scene>, bar_line: Micros }

// For each attempt that's a cancel and was sent, the earliest launch that it didn't stop on one of
// the band's laptops.
pub fn unstopped_launches(outcome: Outcome, band: [Size]) -> List<Stamp?> {
  var launches = List<Launch>()
  if outcome.attempts.any(attempt => attempt.action is :cancel(_)) {
    for id in band { launches.append(launches_in(outcome.laptops[id].played)) }
  }

  launches.sort_by(launch => launch.stamp)
  by_scene = shortlist(launches)
  outcome.attempts.map(attempt => first_unstopped(by_scene, attempt))
}

fn launches_in(played: [Bar]) -> List<Launch> {
  var launches = List<Launch>()
  for bar in played {
    for change in bar.changes {
      :launch(scene) = change.action else continue
      launches.push(Launch { stamp: change.stamp, scene, bar_line: bar.start })
    }
  }

  launches
}

// No cancel can name a launch if an earlier one of its scene was played just as late. Without
// those, each scene's launches are in the order of their bar lines too, and so can be searched.
fn shortlist(launches: [Launch]) -> Map<Text, List<Launch>> {
  var by_scene = Map<Text, List<Launch>>()
  for launch in launches {
    edit kept = by_scene.get_or_insert(launch.scene.name, [])
    if kept.last() is some(last) and launch.bar_line <= last.bar_line { continue }
    kept.push(launch)
  }

  by_scene
}

fn first_unstopped(by_scene: Map<Text, List<Launch>>, attempt: Attempt) -> Stamp? {
  :cancel(scene_name) = attempt.action else return none
  cancel = try attempt.stamp
  kept = try by_scene.get(scene_name.value)
  first = try kept.get(kept.partition_point(launch => launch.bar_line < cancel.time))
  if first.stamp < cancel { first.stamp } else { none }
}
