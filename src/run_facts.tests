// What the tests and the plain models look up in a finished run.
import ./laptop { Change, Stamp }
import ./outcome { Outcome }
import ./setlist { LaptopTrouble }

// When a laptop made a change or accepted it, if it did. The run has to have been traced.
pub fn time_taken(outcome: Outcome, id: Size, stamp: Stamp) -> Int? {
  made = outcome.attempts.first_where(it => it.stamp == stamp and it.laptop == id)
  accepted = outcome.deliveries.first_where(it => {
    it.stamp == stamp and it.to == id and it.reception == :accepted
  })

  made?.at else accepted?.at
}

pub fn has_taken(outcome: Outcome, id: Size, stamp: Stamp) -> Bool {
  time_taken(outcome, id, stamp) is not none
}

// The changes that any of these laptops has taken.
pub fn changes_taken(outcome: Outcome, ids: [Size]) -> List<Change> {
  var changes = List<Change>()
  for attempt in outcome.attempts {
    stamp = attempt.stamp else continue
    if ids.any(id => has_taken(outcome, id, stamp)) {
      changes.push(Change { stamp, action: attempt.action, aim: attempt.aim })
    }
  }

  changes
}

pub fn time_of_failure(outcome: Outcome, id: Int) -> Int? { time_of_first(outcome, id, _ => true) }

pub fn time_of_death(outcome: Outcome, id: Int) -> Int? {
  time_of_first(outcome, id, trouble => trouble is :dies | :dies_mid_send(_))
}

pub fn time_of_fatal_send(outcome: Outcome, id: Int) -> Int? {
  time_of_first(outcome, id, trouble => trouble is :dies_mid_send(_))
}

// When a laptop first failed in a way that `counts`.
fn time_of_first(outcome: Outcome, id: Int, counts: fn(LaptopTrouble) -> Bool) -> Int? {
  outcome.failures.first_where(failure => {
    failure.trouble is :laptop(failed, trouble) and failed == id and counts(trouble)
  })?.at
}
