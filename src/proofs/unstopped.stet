// Why searching a scene's shortlist finds just what looking through every bar would.
part of unstopped

spec fn Launch.is_in(self, played: [Bar]) -> Bool {
  any bar in played {
    bar.start == @bar_line
      and any change in bar.changes { change.stamp == @stamp and change.action == :launch(@scene) }
  }
}

spec fn listed(by_scene: Map<Text, List<Launch>>, name: Text) -> [Launch] {
  by_scene.get(name) else []
}

spec fn is_rising(launches: [Launch]) -> Bool {
  every index, later in launches {
    every earlier in launches[..index] {
      earlier.stamp <= later.stamp and earlier.bar_line < later.bar_line
    }
  }
}

spec fn is_shortlist(by_scene: Map<Text, List<Launch>>, launches: [Launch]) -> Bool {
  (every name: Text {
    is_rising(listed(by_scene, name))
      and every kept in listed(by_scene, name) { kept.scene.name == name and launches.has(kept) }
  })
    and every launch in launches {
      any kept in listed(by_scene, launch.scene.name) {
        kept.stamp <= launch.stamp and launch.bar_line <= kept.bar_line
      }
    }
}

spec fn Launch.is_unstopped_by(self, attempt: Attempt) -> Bool {
  attempt.action is :cancel(name)
    and name.value == @scene.name
    and attempt.stamp is some(cancel)
    and @stamp < cancel
    and cancel.time <= @bar_line
}

spec fn is_first_unstopped(first: Stamp?, attempt: Attempt, launches: [Launch]) -> Bool {
  (first is none
      or any launch in launches { launch.stamp == first and launch.is_unstopped_by(attempt) })
    and every launch in launches {
      if launch.is_unstopped_by(attempt) { first is some(stamp) and stamp <= launch.stamp }
    }
}

proof fn some_launch_is_unstopped(attempt: Attempt, stamp: Stamp, played: [Bar]) {
  require did_not_stop(attempt, stamp, played)
  claim any launch: Launch {
    launch.is_in(played) and launch.stamp == stamp and launch.is_unstopped_by(attempt)
  }

  prove every bar in played {
    every change in bar.changes {
      if change.action is :launch(scene) {
        Launch { stamp: change.stamp, scene, bar_line: bar.start }.is_in(played)
      }
    }
  }
}
