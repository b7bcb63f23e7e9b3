// A plain model of the music, with no network and none of the program's code.
import ./laptop { Change, Laptop }
import ./music { Action, Step }
import ./setlist { Setlist }

pub data PlainBar { start: Int, changes: List<Change>, patterns: Map<Text, Text> }

pub fn bars_of(laptop: Laptop) -> List<PlainBar> {
  laptop.played.map(bar => {
    PlainBar { start: bar.start, changes: bar.changes, patterns: bar.sound.patterns }
  })
}

fn steps_in(action: Action) -> List<Step> {
  match action {
    :step(step) => [step.value]
    :launch(scene) => scene.steps
    :cancel(_) => []
  }
}

// What one performer with no network would play, given all the changes beforehand.
pub fn plain_bars(set: Setlist, wait: Int, changes: [Change]) -> List<PlainBar> {
  var left = changes.sorted_by(it => (it.stamp.time, it.stamp.sender, it.stamp.serial))
  var bars = List<PlainBar>(), start = 0, tempo = set.opening.tempo, patterns = Map<Text, Text>()
  for index in 0..set.bars {
    // Each cancel that's safe goes, with the launches of its scene that are left before it.
    while left.find_where(it => it.action is :cancel(_) and it.stamp.time + wait < start)
        is some(place) {
      :cancel(name) = left.remove(place).action else panic("it's a cancel")
      later = left.split_off(place)
      left.retain(it => not (it.action is :launch(scene) and scene.name == name.value))
      left.append(later)
    }

    applied = left.filter(
      change => change.stamp.time + wait < start and match change.aim {
        :unaimed => true
        :bar(number) => number == index + 1
        :phrase => index % set.opening.phrase_length == 0
      }
    )

    left.retain(change => not applied.has(change))
    for step in applied.flat_map(change => steps_in(change.action)) {
      match step {
        :play(part, pattern) => patterns[part] = pattern
        :hush(part) => patterns.swap_remove(part)
        :set_tempo(new_tempo) => tempo = new_tempo
      }
    }

    bars.push(PlainBar { start, changes: applied, patterns })
    start += set.opening.beats * 60_000_000 * 1_000 / tempo.units
  }

  bars
}
