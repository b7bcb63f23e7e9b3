// Plays whole sets, and checks the promise against a plain model, and what became of each copy.
import random
import ./laptop { Change, Laptop, Stamp }
import ./music { Action, Step }
import ./network { Network, Tolerance }
import ./plain_wait { wait_for }
import ./random_sets { add_written_trouble, random_set, trouble_every_laptop, vary_bounds }
import ./run_facts { changes_taken, time_of_death, time_of_failure, time_taken }
import ./setlist { Setlist, Span, Trouble }
import ./simulation { Delivery }

data ModelBar { start: Int, changes: List<Change>, patterns: Map<Text, Text> }

fn bars_of(laptop: Laptop) -> List<ModelBar> {
  laptop.played.map(bar => {
    ModelBar { start: bar.start, changes: bar.changes, patterns: bar.sound.patterns }
  })
}

fn steps_in(action: Action) -> List<Step> {
  match action {
    :step(step) => [step.value]
    :launch(scene) => scene.steps
    :cancel(_) => []
  }
}

// What one performer with no network would play, given all the changes beforehand.
fn model(set: Setlist, wait: Int, changes: [Change]) -> List<ModelBar> {
  var left = changes.sorted_by(it => (it.stamp.time, it.stamp.sender, it.stamp.serial))
  var bars = List<ModelBar>(), start = 0, tempo = set.opening.tempo, patterns = Map<Text, Text>()
  for at in 0..set.bars {
    // Each cancel that's safe goes, with the launches of its scene that are left before it.
    while left.find_where(it => it.action is :cancel(_) and it.stamp.time + wait < start)
        is some(place) {
      :cancel(name) = left.remove(place).action else panic("it's a cancel")
      later = left.split_off(place)
      left.retain(it => not (it.action is :launch(scene) and scene.name == name.value))
      left.append(later)
    }

    applied = left.filter(
      change => change.stamp.time + wait < start and match change.aim {
        :unaimed => true
        :bar(number) => number == at + 1
        :phrase => at % set.opening.phrase_length == 0
      }
    )

    left.retain(change => not applied.has(change))
    for step in applied.flat_map(change => steps_in(change.action)) {
      match step {
        :play(part, pattern) => patterns[part] = pattern
        :hush(part) => patterns.swap_remove(part)
        :set_tempo(new_tempo) => tempo = new_tempo
      }
    }

    bars.push(ModelBar { start, changes: applied, patterns })
    start += set.opening.beats * 60_000_000 * 1_000 / tempo.units
  }

  bars
}

// The run has to have been traced.
fn check_promise(set: Setlist, outcome: Outcome) {
  verdict = Verdict(outcome)
  expect verdict.damage.is_within(set.tolerance)
  expect verdict.first_split_bar is none

  for attempt in outcome.attempts {
    if verdict.working.has(attempt.laptop) { expect attempt.stamp is not none }
  }

  // What any working laptop made or accepted counts for them all.
  expected = model(set, wait_for(set).parts.sum(), changes_taken(outcome, verdict.working))
  for id in verdict.working { expect expected == bars_of(outcome.laptops[id]) }
}

test "within the bounds, every working laptop plays what the model does" (seed: u64) {
  var rng = random.new(seed)
  set = random_set(edit rng)

  // Its network can be partitioned.
  outcome = simulation.play_set(set, seed, is_traced: true) catch _ { return }
  check_promise(set, outcome)
}

test "a set sounds the same without its cancels and what they called off" (seed: u64) {
  var rng = random.new(seed), set = random_set(edit rng)

  // With no trouble, sending a change can't kill a laptop, or move a later stamp.
  set.cues.retain(cue => cue.event is :perform(_, _, _))
  set.cues.sort_by(cue => cue.at)
  outcome = simulation.play_set(set, seed) catch _ { return }

  var without = Setlist { ..set, cues: [] }
  for at, attempt in outcome.attempts {
    is_called_off = attempt.stamp is some(stamp) and outcome.laptops[0].cancelled_by.has(stamp)
    if not is_called_off and attempt.action is not :cancel(_) { without.cues.push(set.cues[at]) }
  }

  for id, laptop in simulation.play_set(without, seed).laptops {
    expect laptop.played.map(bar => (bar.start, bar.sound))
      == outcome.laptops[id].played.map(bar => (bar.start, bar.sound))
  }
}

test "every laptop waits just as long as the formula gives, in each of its parts" (seed: u64) {
  var rng = random.new(seed), set = random_set(edit rng)
  vary_bounds(edit set, edit rng)
  outcome = simulation.play_set(set, seed) catch _ { return }
  expected = wait_for(set)
  for laptop in outcome.laptops {
    timing = laptop.timing
    expect timing.wait() == expected.parts.sum() and timing.hop_allowance() == expected.hop
    expect expected.parts
      == [timing.failed_laptops * timing.hop_allowance(), timing.slowest_route, timing.skew()]
  }
}

// What the latest cue by then has set a lag to. `lag_in` picks out the cues for one laptop or link.
fn lag_at(set: Setlist, time: Int, lag_in: fn(Trouble) -> Span?) -> Int {
  var lag = 0
  for cue in set.cues.sorted_by(cue => cue.at) {
    if cue.at <= time and cue.event is :trouble(trouble, _) { lag = lag_in(trouble) else lag }
  }

  lag
}

// When a copy is due to leave its sender.
fn time_due(set: Setlist, outcome: Outcome, sent: Delivery) -> Int {
  taken = time_taken(outcome, sent.from, sent.stamp) else panic("a laptop only sends what it has")
  taken + lag_at(set, taken, trouble => {
    if trouble is :laptop(id, :lags(lag)) and id == sent.from { lag } else { none }
  })
}

fn check_journeys(set: Setlist, outcome: Outcome) {
  for sent in outcome.deliveries {
    if sent.reception is :sender_dead | :held_back { continue }  // It never left.
    left = time_due(set, outcome, sent)
    for failure in outcome.failures {
      if failure.trouble is :laptop(id, :dies | :dies_mid_send(_)) and id == sent.from {
        expect left <= failure.at
      }
    }

    at = set.links.find_where(link => link.joins(sent.from, sent.to)) else panic("it's a neighbor")
    link_lag = lag_at(set, left, trouble => {
      if trouble is :link(id, :lags(lag)) and id == at { lag } else { none }
    })

    // A copy that hasn't arrived is traced last, at the set's end.
    is_cut_short =
      sent.reception is :on_its_way | :link_broken and sent.at == outcome.deliveries.last()?.at
    expect sent.at - left - link_lag <= set.links[at].max_delay
    expect sent.at - left - link_lag >= set.links[at].min_delay or is_cut_short
  }
}

test "a copy leaves a living laptop after its lag, and takes as long as its link does" (seed: u64) {
  var rng = random.new(seed)
  set = random_set(edit rng)
  outcome = simulation.play_set(set, seed, is_traced: true) catch _ { return }
  check_journeys(set, outcome)
}

// The neighbors that a laptop owes a copy of a change, which came from `source` if it's not its
// own.
fn check_copies(set: Setlist, outcome: Outcome, stamp: Stamp, id: Size, source: Size?) {
  var owed = Network(set.names.size, set.links).neighbors[id].map(neighbor => neighbor.laptop)
  owed.retain(to => source != to)
  traced = outcome.deliveries.filter(it => it.stamp == stamp and it.from == id).map(it => it.to)
  is_dying_send = outcome.failures.any(failure => {
    failure.trouble is :laptop(dead, :dies_mid_send(reached))
      and dead == id
      and reached.sorted() == traced.sorted()
  })

  expect is_dying_send or traced.sorted() == owed.sorted()
}

fn check_each_copy_is_traced(set: Setlist, outcome: Outcome) {
  for attempt in outcome.attempts {
    if attempt.stamp is some(stamp) { check_copies(set, outcome, stamp, attempt.laptop, none) }
  }

  for sent in outcome.deliveries {
    if sent.reception == :accepted { check_copies(set, outcome, sent.stamp, sent.to, sent.from) }
  }
}

test "a trace has each copy once, however soon the set ends" (seed: u64) {
  var rng = random.new(seed), set = random_set(edit rng)
  set.bars = rng.between(1, 8)
  outcome = simulation.play_set(set, seed, is_traced: true) catch _ { return }
  check_each_copy_is_traced(set, outcome)
}

// When every laptop has dropped out, or seen its clock reach the end of its last bar.
fn time_all_are_done(set: Setlist, outcome: Outcome, drops_out: fn(Size) -> Int?) -> Int {
  var end = 0
  for laptop in outcome.laptops {
    var finish = laptop.next_bar_line
    for cue in set.cues.sorted_by(cue => cue.at) {
      :trouble(:laptop(id, :sets_clock(offset)), _) = cue.event else continue
      if id == laptop.id and cue.at <= finish {
        finish = max(cue.at, laptop.next_bar_line - offset)
      }
    }

    end = max(end, min(finish, drops_out(laptop.id) else finish))
  }

  end
}

// When all have finished or failed, if any is working then, or else when all have finished or died.
fn time_of_end(set: Setlist, outcome: Outcome) -> Int {
  end = time_all_are_done(set, outcome, id => time_of_failure(outcome, id))
  have_all_failed =
    outcome.laptops.all(it => time_of_failure(outcome, it.id) is some(at) and at <= end)
  if have_all_failed {
    time_all_are_done(set, outcome, id => time_of_death(outcome, id))
  } else {
    end
  }
}

// Whatever kept a copy from its receiver has to have really happened, and in time to do so.
fn check_losses(set: Setlist, outcome: Outcome) {
  end = time_of_end(set, outcome)
  for sent in outcome.deliveries {
    match sent.reception {
      :sender_dead => {
        expect time_of_death(outcome, sent.from) is some(at) and at <= time_due(set, outcome, sent)
      }
      :held_back => {
        expect time_of_death(outcome, sent.from) is none and end <= time_due(set, outcome, sent)
      }
      :receiver_dead => expect time_of_death(outcome, sent.to) is some(at) and at <= sent.at
      :link_broken => expect outcome.failures.any(failure => {
        failure.trouble is :link(at, :breaks)
          and set.links[at].joins(sent.from, sent.to)
          and failure.at <= sent.at
      })
      :on_its_way => expect sent.at == end
      :accepted | :refused(_) => {}
    }
  }
}

test "whatever befalls a lagging laptop, it only loses what it holds if it dies" (seed: u64) {
  var rng = random.new(seed), set = random_set(edit rng)
  set.bars = rng.between(1, 8)
  trouble_every_laptop(edit set, edit rng)
  outcome = simulation.play_set(set, seed, is_traced: true) catch _ { return }
  check_each_copy_is_traced(set, outcome)
  check_journeys(set, outcome)
  check_losses(set, outcome)

  // Laptops have no `==`, because of their proof-only field.
  untraced = simulation.play_set(set, seed)
  states = [untraced, outcome].map(run => run.laptops.map(it => {
    (it.id, it.timing, it.pending, it.booked, it.played, it.opening, it.next_bar_line, it.last_sent)
  }))

  expect states[0] == states[1]
}

fn short_troubled_set(seed: u64) -> Setlist {
  var rng = random.new(seed), set = random_set(edit rng)
  set.bars = rng.between(1, 8)
  _ = add_written_trouble(edit set, edit rng)
  set
}

test "nothing happens after the set's end, and later cues don't change the verdict" (seed: u64) {
  set = short_troubled_set(seed)
  outcome = simulation.play_set(set, seed, is_traced: true) catch _ { return }
  end = time_of_end(set, outcome)
  for failure in outcome.failures { expect failure.at <= end }
  for sent in outcome.deliveries { expect sent.at <= end }
  for attempt in outcome.attempts {
    if attempt.at > end { expect attempt.stamp is none }
    if attempt.at < end and time_of_failure(outcome, attempt.laptop) is none {
      expect attempt.stamp is not none
    }
  }

  check_each_copy_is_traced(set, outcome)
  check_losses(set, outcome)

  cut_short = Setlist { ..set, cues: set.cues.filter(cue => cue.at <= end) }
  expect Verdict(simulation.play_set(cut_short, seed)) == Verdict(outcome)
}

test "a living laptop plays every bar with the changes that it holds, however late" (seed: u64) {
  set = short_troubled_set(seed)
  outcome = simulation.play_set(set, seed, is_traced: true) catch _ { return }
  wait = wait_for(set).parts.sum()
  for laptop in outcome.laptops {
    if time_of_death(outcome, laptop.id) is not none { continue }
    expect model(set, wait, changes_taken(outcome, [laptop.id])) == bars_of(laptop)
  }
}

test "whatever fails, each copy fares just as it would with no aim" (seed: u64) {
  var rng = random.new(seed), set = random_set(edit rng)
  if each(false, true) { trouble_every_laptop(edit set, edit rng) }

  // With no tempo changes, the aims can't move a bar line.
  var unaimed = copy set
  for at, edit cue in set.cues {
    :perform(id, _, aim) = copy cue.event else continue
    cue.event = :perform(id, Action.single(:hush("part0")), aim)
    unaimed.cues[at].event = :perform(id, Action.single(:hush("part0")), :unaimed)
  }

  outcome = simulation.play_set(set, seed, is_traced: true) catch _ { return }
  expect outcome.deliveries == simulation.play_set(unaimed, seed, is_traced: true).deliveries
}

// The worst case: two failed laptops each hold the change as long as they can, the only working
// laptop that gets it has a slow clock, and the others have fast ones.
test "two failed laptops can't split the others, however they time a change" {
  set = setlist.parse("""
    laptops ada bo cy dee
    link ada bo 10us
    link ada cy 10us
    link ada dee 10us
    link bo cy 10us
    link bo dee 10us
    link cy dee 10us
    clock error 2us
    tolerate 2 laptops
    tempo 1000000
    beats 1
    at 0s cy sets clock -2us
    at 0s dee sets clock +2us
    at 0s ada lags {each(0, 4, 5)}us
    at 0s ada dies mid-send reaching bo
    at 0s bo lags {each(5..13)}us
    at 0s bo dies mid-send reaching cy
    at {each(15..22)}us {each("", "on bar 2", "on phrase")} ada plays drums bd
    """)

  check_promise(set, simulation.play_set(set, 1, is_traced: true))
}

test "a failed laptop can't split the others, however it times a cancel" {
  set = setlist.parse("""
    laptops ada bo cy
    link ada bo 10us
    link ada cy 10us
    link bo cy 10us
    clock error 2us
    tolerate 1 laptop
    tempo 1000000
    beats 1
    scene drop sets tempo 500000
    at 0s bo sets clock -2us
    at 0s cy sets clock +2us
    at 0s ada lags {each(0..9)}us
    at 1us on bar 3 cy launches drop
    at 50us ada dies mid-send reaching bo
    at {each(85..97)}us ada cancels drop
    """)

  check_promise(set, simulation.play_set(set, 1, is_traced: true))
}

test "a sender whose clock is ahead can't split the others, however far ahead it is" {
  set = setlist.parse("""
    laptops ada bo cy
    link ada bo 0us
    link bo cy 0us
    link cy ada 0us
    clock error 2us
    tolerate 1 laptop
    at 0s ada sets clock +{each(0..12)}us
    at 0s bo sets clock +2us
    at 0s cy sets clock -2us
    at 1s ada plays drums bd
    """)

  check_promise(set, simulation.play_set(set, 1, is_traced: true))
}

// Nothing is tolerated, and bars begin at 0s, 2s, 4s and 6s.
fn judge_star(cues: Str) -> Verdict {
  set = setlist.parse("""
    laptops ada bo cy dee
    link ada bo 1ms
    link ada cy 1ms
    link ada dee 1ms
    bars 4
    {cues}
    """)

  Verdict(simulation.play_set(set, 1))
}

test "a band that differs in any way has split, even on its last bar" {
  (time, bar) = each(("1s", 2), ("5s", 4))
  action = each("plays drums bd", "hushes drums", "sets tempo 90")
  expect judge_star("at 0s link ada dee breaks\nat {time} ada {action}").first_split_bar == bar
}

test "the split is at the first bar on which any two differ" {
  (first, second) = each(("bo", "dee"), ("dee", "bo"))
  verdict = judge_star("""
    at 0s link ada {first} breaks
    at 1s ada plays drums a
    at 3s link ada {second} breaks
    at 3s ada plays drums b
    """)

  expect verdict.first_split_bar == 2
}

test "what a failed laptop played isn't a split" {
  verdict = judge_star("at 0s ada lags 1s\nat 0s ada plays drums a")
  expect verdict.working == [1, 2, 3] and verdict.first_split_bar is none
}

test "one failure too many of either kind is beyond the tolerance, and each part counts once" {
  verdict = judge_star("""
    at 1s bo lags 1ms
    at 2s bo dies
    at 1s link ada cy lags 1ms
    at 2s link ada cy breaks
    at 2s link ada dee breaks
    """)

  expect verdict.damage.is_within(Tolerance { laptops: 1, links: 2 })
  expect not verdict.damage.is_within(Tolerance { laptops: 0, links: 3 })
  expect not verdict.damage.is_within(Tolerance { laptops: 2, links: 1 })
}
