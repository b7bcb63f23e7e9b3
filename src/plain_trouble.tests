// A plain model of which trouble takes effect. It goes through the cues in order, and asks the run
// only for each laptop's last bar line, and for when a send killed it.
import ./outcome { Outcome }
import ./run_facts { time_of_fatal_send }
import ./setlist { Setlist }

type Player {
  finish: Int,  // when its clock will reach the end of its last bar
  has_failed: Bool = false,
  is_dead: Bool = false,
  mid_send_cue: Int? = none,
}

fn Player.die(edit self) {
  @has_failed = true
  @is_dead = true
}

fn has_ended(players: [Player], now: Int) -> Bool {
  if players.any(player => not player.has_failed) {
    players.all(player => player.has_failed or player.finish < now)
  } else {
    players.all(player => player.is_dead or player.finish < now)
  }
}

// The places, among the set's cues, of the trouble that took effect.
pub fn effective_trouble(set: Setlist, outcome: Outcome) -> Set<Int> {
  var players = outcome.laptops.map(laptop => Player { finish: laptop.next_bar_line })
  var effective = Set<Int>()
  for place in List.filled_by(set.cues.size, it => it).sorted_by(it => set.cues[it].at) {
    :trouble(trouble, _) = set.cues[place].event else continue
    now = set.cues[place].at
    for id, edit player in players {
      if time_of_fatal_send(outcome, id) is some(at) and at < now { player.die() }
    }

    if has_ended(players, now) { break }
    if trouble is :laptop(id, kind) {
      edit player = players[id]
      if player.is_dead { continue }
      match kind {
        :dies => player.die()
        :dies_mid_send(_) => {
          player.mid_send_cue = place
          continue
        }
        :lags(lag) => if lag > 0 { player.has_failed = true }
        :sets_clock(offset) => {
          if offset.abs() > set.clock_error { player.has_failed = true }
          if now <= player.finish {
            player.finish = max(now, outcome.laptops[id].next_bar_line - offset)
          }
        }
      }
    }

    effective.add(place)
  }

  for id, player in players {
    if player.mid_send_cue is some(place) and time_of_fatal_send(outcome, id) is not none {
      effective.add(place)
    }
  }

  effective
}
