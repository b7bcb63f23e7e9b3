// Checks a run's trace against its set: which copies there are, when, and why any was lost.
import ./laptop { Stamp }
import ./network { Network }
import ./outcome { Delivery, Outcome }
import ./plain_ending { time_of_end }
import ./run_facts { time_of_death, time_taken }
import ./setlist { Setlist, Span, Trouble }

pub fn check_each_copy_is_traced(set: Setlist, outcome: Outcome) {
  for attempt in outcome.attempts {
    if attempt.stamp is some(stamp) { check_copies(set, outcome, stamp, attempt.laptop, none) }
  }

  for sent in outcome.deliveries {
    if sent.reception == :accepted { check_copies(set, outcome, sent.stamp, sent.to, sent.from) }
  }
}

// The neighbors that a laptop owes a copy of a change, which came from `source` if it's not its
// own.
fn check_copies(set: Setlist, outcome: Outcome, stamp: Stamp, id: Size, source: Size?) {
  var owed = Network(set.names.size, set.links).neighbors[id].map(neighbor => neighbor.laptop)
  owed.retain(to => source != to)
  traced = outcome.deliveries.filter(it => it.stamp == stamp and it.from == id).map(it => it.to)
  is_dying_send = outcome.failures.any(failure => {
    failure.trouble is :laptop(dead, :dies_mid_send(_))
      and dead == id
      and failure.sent_to.sorted() == traced.sorted()
  })

  expect is_dying_send or traced.sorted() == owed.sorted()
}

pub fn check_journeys(set: Setlist, outcome: Outcome) {
  for sent in outcome.deliveries {
    if sent.reception is :sender_dead | :held_back { continue }  // It never left.
    left = time_due(set, outcome, sent)
    for failure in outcome.failures {
      if failure.trouble is :laptop(id, :dies | :dies_mid_send(_)) and id == sent.from {
        expect left <= failure.at
      }
    }

    index =
      set.links.find_where(link => link.joins(sent.from, sent.to)) else panic("it's a neighbor")
    link_lag = lag_at(set, left, trouble => {
      if trouble is :link(id, :lags(lag)) and id == index { lag } else { none }
    })

    // A copy that hasn't arrived is traced last, at the set's end.
    is_cut_short =
      sent.reception is :on_its_way | :link_broken and sent.at == outcome.deliveries.last()?.at
    expect sent.at - left - link_lag <= set.links[index].max_delay
    expect sent.at - left - link_lag >= set.links[index].min_delay or is_cut_short
  }
}

// Whatever kept a copy from its receiver has to have really happened, and in time to do so.
pub fn check_losses(set: Setlist, outcome: Outcome) {
  end = time_of_end(set, outcome)
  for sent in outcome.deliveries {
    match sent.reception {
      :sender_dead => {
        expect time_of_death(outcome, sent.from) is some(at) and at <= time_due(set, outcome, sent)
      }
      :held_back => {
        expect time_of_death(outcome, sent.from) is none and end <= time_due(set, outcome, sent)
      }
      :receiver_dead => expect time_of_death(outcome, sent.to) is some(at) and at <= sent.at
      :link_broken => expect outcome.failures.any(failure => {
        failure.trouble is :link(index, :breaks)
          and set.links[index].joins(sent.from, sent.to)
          and failure.at <= sent.at
      })
      :on_its_way => expect sent.at == end
      :accepted | :refused(_) => {}
    }
  }
}

// When a copy is due to leave its sender.
fn time_due(set: Setlist, outcome: Outcome, sent: Delivery) -> Int {
  taken = time_taken(outcome, sent.from, sent.stamp) else panic("a laptop only sends what it has")
  taken + lag_at(set, taken, trouble => {
    if trouble is :laptop(id, :lags(lag)) and id == sent.from { lag } else { none }
  })
}

// What the latest cue by then has set a lag to. `lag_in` picks out the cues for one laptop or link.
fn lag_at(set: Setlist, time: Int, lag_in: fn(Trouble) -> Span?) -> Int {
  var lag = 0
  for cue in set.cues.sorted_by(cue => cue.at) {
    if cue.at <= time and cue.event is :trouble(trouble, _) { lag = lag_in(trouble) else lag }
  }

  lag
}
