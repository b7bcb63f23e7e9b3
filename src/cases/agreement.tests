// Within the bounds, the working laptops all play what the plain model does (rule 1).
import random
import ../outcome { Outcome }
import ../plain_music { bars_of, plain_bars }
import ../plain_wait { wait_for }
import ../random_sets { random_set }
import ../run_facts { changes_taken }
import ../setlist { Setlist }
import ../simulation
import ../verdict { Verdict }

// The run has to have been traced.
fn check_promise(set: Setlist, outcome: Outcome) {
  verdict = Verdict(outcome)
  expect verdict.damage.is_within(set.tolerance)
  expect verdict.first_split_bar is none

  for attempt in outcome.attempts {
    if verdict.working.has(attempt.laptop) { expect attempt.stamp is not none }
  }

  // What any working laptop made or accepted counts for them all.
  expected = plain_bars(set, wait_for(set).parts.sum(), changes_taken(outcome, verdict.working))
  for id in verdict.working { expect expected == bars_of(outcome.laptops[id]) }
}

test "within the bounds, every working laptop plays what the model does" (seed: u64) {
  var rng = random.new(seed)
  set = random_set(edit rng)

  // Its network can be partitioned.
  outcome = simulation.play_set(set, seed, is_traced: true) catch _ { return }
  check_promise(set, outcome)
}

// The worst case: two failed laptops each hold the change as long as they can, the only working
// laptop that gets it has a slow clock, and the others have fast ones.
test "two failed laptops can't split the others, however they time a change" {
  set = setlist.parse("""
    laptops ada bo cy dee
    link ada bo 10us
    link ada cy 10us
    link ada dee 10us
    link bo cy 10us
    link bo dee 10us
    link cy dee 10us
    clock error 2us
    tolerate 2 laptops
    tempo 1000000
    beats 1
    at 0s cy sets clock -2us
    at 0s dee sets clock +2us
    at 0s ada lags {each(0, 4, 5)}us
    at 0s ada dies mid-send reaching bo
    at 0s bo lags {each(5..13)}us
    at 0s bo dies mid-send reaching cy
    at {each(15..22)}us {each("", "on bar 2", "on phrase")} ada plays drums bd
    """)

  check_promise(set, simulation.play_set(set, 1, is_traced: true))
}

test "a failed laptop can't split the others, however it times a cancel" {
  set = setlist.parse("""
    laptops ada bo cy
    link ada bo 10us
    link ada cy 10us
    link bo cy 10us
    clock error 2us
    tolerate 1 laptop
    tempo 1000000
    beats 1
    scene drop sets tempo 500000
    at 0s bo sets clock -2us
    at 0s cy sets clock +2us
    at 0s ada lags {each(0..9)}us
    at 1us on bar 3 cy launches drop
    at 50us ada dies mid-send reaching bo
    at {each(85..97)}us ada cancels drop
    """)

  check_promise(set, simulation.play_set(set, 1, is_traced: true))
}

test "a sender whose clock is ahead can't split the others, however far ahead it is" {
  set = setlist.parse("""
    laptops ada bo cy
    link ada bo 0us
    link bo cy 0us
    link cy ada 0us
    clock error 2us
    tolerate 1 laptop
    at 0s ada sets clock +{each(0..12)}us
    at 0s bo sets clock +2us
    at 0s cy sets clock -2us
    at 1s ada plays drums bd
    """)

  check_promise(set, simulation.play_set(set, 1, is_traced: true))
}
