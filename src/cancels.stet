// The cancels that have become safe on one laptop. Each launch is looked up here when its bar
// comes, so a cancel never has to search through all that's waiting.
import ./laptop { Change, Stamp, is_in_order }

// Whether one change is a cancel, and the other an earlier launch of its scene.
pub spec fn is_against(cancel: Change, launch: Change) -> Bool {
  launch.action is :launch(scene)
    and is_cancel_of(cancel, scene.name)
    and launch.stamp < cancel.stamp
}

pub spec fn is_cancel_of(change: Change, scene: Text) -> Bool {
  change.action is :cancel(name) and name.value == scene
}

pub type Cancels { by_scene: Map<Text, List<Stamp>> }
  claim every scene: Text { is_rising(@stamps(scene)) }

pub spec fn Cancels.stamps(self, scene: Text) -> [Stamp] { @by_scene.get(scene) else [] }

spec fn is_rising(stamps: [Stamp]) -> Bool {
  every index in 1..stamps.size { stamps[index - 1] < stamps[index] }
}

pub spec fn Cancels.all_precede(self, changes: [Change]) -> Bool {
  every scene: Text {
    every stamp in @stamps(scene) {
      every change in changes { stamp < change.stamp }
    }
  }
}

pub spec fn Cancels.calls_off(self, change: Change) -> Bool {
  change.action is :launch(scene) and any stamp in @stamps(scene.name) { change.stamp < stamp }
}

pub fn Cancels.new() -> Cancels { Cancels { by_scene: Map() } }

pub fn Cancels.is_empty(self) -> Bool { @by_scene.is_empty() }

// Keeps the cancels among these changes.
pub fn Cancels.gather(edit self, changes: [Change]) {
  proved require is_in_order(changes) and @all_precede(changes)
  claim every scene: Text {
    every stamp: Stamp {
      @stamps(scene).has(stamp)
        == ((old self).stamps(scene).has(stamp)
          or any change in changes { change.stamp == stamp and is_cancel_of(change, scene) })
    }
  }

  for index, change in changes {
    invariant @all_precede(changes[index..])

    :cancel(scene) = change.action else continue
    @by_scene.get_or_insert(scene.value, []).push(change.stamp)
  }
}

// The earliest that calls this change off.
pub fn Cancels.first_against(self, change: Change) -> Stamp? {
  claim if result is some(first) {
    change.action is :launch(scene) and @stamps(scene.name).has(first) and change.stamp < first
  }

  claim if change.action is :launch(scene) {
    every stamp in @stamps(scene.name) {
      if change.stamp < stamp { result is some(first) and first <= stamp }
    }
  }

  :launch(scene) = change.action else return none
  stamps = try @by_scene.get(scene.name)
  stamps.get(stamps.partition_point(stamp => stamp <= change.stamp))
}

// Notes the earliest cancel for each of these changes that's called off.
pub fn Cancels.record_against(self, changes: [Change], edit cancelled_by: Map<Stamp, Stamp>) {
  for change in changes {
    if @first_against(change) is some(cancel) { cancelled_by[change.stamp] = cancel }
  }
}

// Takes the cancels out of a bar's changes, along with the launches that are called off.
pub fn Cancels.call_off(self, edit changes: List<Change>) {
  claim changes
    == (old changes).filter(change => change.action is not :cancel(_) and not @calls_off(change))
  claim if is_in_order(old changes) { is_in_order(changes) }

  changes.retain(change => change.action is not :cancel(_) and @first_against(change) is none)
}
