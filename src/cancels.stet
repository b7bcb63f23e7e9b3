// The cancels that have become safe on one laptop. Each launch is looked up here when its bar
// comes, so a cancel never has to search through all that's waiting.
import ./laptop { Change, Stamp }

pub type Cancels { by_scene: Map<Text, List<Stamp>> }

pub fn Cancels.new() -> Cancels { Cancels { by_scene: Map() } }

pub fn Cancels.is_empty(self) -> Bool { @by_scene.is_empty() }

// Keeps the cancels among these changes, which have to come in the order of their stamps.
pub fn Cancels.gather(edit self, changes: [Change]) {
  for change in changes {
    :cancel(scene) = change.action else continue
    @by_scene.get_or_insert(scene.value, []).push(change.stamp)
  }
}

// The earliest that calls this change off.
pub fn Cancels.first_against(self, change: Change) -> Stamp? {
  :launch(scene) = change.action else return none
  stamps = try @by_scene.get(scene.name)
  stamps.get(stamps.partition_point(stamp => stamp <= change.stamp))
}
