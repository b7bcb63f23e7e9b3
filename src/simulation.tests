import ./setlist

fn play(text: Str, seed: u64 = 1) -> Outcome { play_set(setlist.parse(text), seed) }

// Each laptop's drum patterns, a word to a bar, with a dot for silence.
fn drums(outcome: Outcome) -> List<Text> {
  outcome.laptops.map(laptop => {
    laptop.played.map(bar => copy (bar.sound.patterns.get("drums") else ".")).join(" ")
  })
}

// The wait is 80ms, and bars begin at 0s, 2s, 4s and 6s.
const chain = """
  laptops ada bo cy
  link ada bo 40ms
  link bo cy 40ms
  bars 4

  """

test "a change is relayed down a chain in time for its first safe bar" {
  expect drums(play(chain + "at 1919999us ada plays drums a")) == List.filled(3, ". a a a")
  expect drums(play(chain + "at 1920000us ada plays drums a")) == List.filled(3, ". . a a")
}

test "changes that cross on the way are applied in one order" {
  outcome = play(chain + "at 1s cy plays drums c\nat 1s ada plays drums a")
  expect drums(outcome) == List.filled(3, ". c c c")
}

test "a tempo change moves the bar for a change that was sent without knowing of it" {
  outcome = play(
    chain + """
      tempo 2400
      at 10ms ada sets tempo 24000
      at 30ms cy plays drums c
      """
  )

  // At the old tempo, bar three would have begun at 200ms, well after the change was safe.
  expect drums(outcome) == List.filled(3, ". . . c")
  expect outcome.laptops[2].played.map(bar => bar.start) == [0, 100_000, 110_000, 120_000]
}

test "a change after the set's end is never sent" {
  outcome = play(chain + "at 9s ada plays drums a\nat 7s bo plays drums b")
  expect outcome.attempts.map(attempt => attempt.stamp is not none) == [true, false]
  expect drums(outcome) == List.filled(3, ". . . .")
}

// One hop may take 50ms, and the wait is 100ms.
const triangle = """
  laptops ada bo cy
  link ada bo 40ms
  link bo cy 40ms
  link cy ada 40ms
  clock error 5ms
  tolerate 1 laptop
  bars 3

  """

test "if the sender dies mid-send, one copy is enough, and none leaves no trace" {
  send = triangle + "at 1s ada plays drums a\nat 1s ada dies mid-send"
  expect drums(play(send + " reaching bo")) == [".", ". a a", ". a a"]
  expect drums(play(send)) == [".", ". . .", ". . ."]
  expect play(send).failures == [Failure { at: 1_000_000, trouble: :laptop(0, :dies_mid_send([])) }]
}

test "a mid-send death records who was really sent a copy, beside who was named" {
  outcome = play(triangle + "at 1s ada plays drums a\nat 1s bo dies mid-send reaching ada cy")

  // Bo dies in its relay, which doesn't go back to ada.
  expect outcome.failures
    == [Failure { at: 1_040_000, trouble: :laptop(1, :dies_mid_send([0, 2])), sent_to: [2] }]
}

test "a copy that's accepted at the last moment still reaches a laptop whose clock is ahead" {
  (lag, expected) = each((15_000, ". a a"), (15_001, ". . ."))
  outcome = play(
    triangle + """
      at 0s bo sets clock -5ms
      at 0s cy sets clock +5ms
      at 1s ada lags {lag}us
      at 1s ada dies mid-send reaching bo
      at 1899999us ada plays drums a
      """
  )

  expect drums(outcome)[1..] == [expected, expected]
}

test "a change from a clock that's far out is refused everywhere" {
  outcome = play(triangle + "at 1s ada sets clock {each("+", "-")}1s\nat 1.5s ada plays drums a")
  expect drums(outcome)[1..] == [". . .", ". . ."]
}

test "a clock that's set back doesn't replay or revise a bar" {
  outcome = play(triangle + "at 2.5s ada sets clock -2s\nat 2.5s ada plays drums a")
  expect drums(outcome) == List.filled(3, ". . .")
  expect outcome.attempts[0].stamp is none
}

// Bo's clock is ahead, so it has finished the set before the others begin their last bar.
test "a laptop that has finished its last bar still sends and relays" {
  sender = each("ada", "bo")
  outcome = play("""
    laptops ada bo cy
    link ada bo 1us
    link bo cy 1us
    clock error 100us
    tempo 1000000
    beats 1
    bars 4
    at 0s ada sets clock -100us
    at 0s bo sets clock +100us
    at 0s cy sets clock -100us
    at 200us {sender} plays drums a
    """)

  for laptop in outcome.laptops {
    expect laptop.pending.values().map(change => change.action)
      == [Action.single(:play("drums", "a"))]
  }
}

// Ada's clock is far behind, but within its error, so the set goes on after the others finish.
const slow_ada = chain + "clock error 5s\nat 0s ada sets clock -5s\n"

test "a laptop that has finished its last bar can still fail, and plays no more bars" {
  outcome = play(slow_ada + "at 9s bo dies\nat 9s cy sets clock +6s")
  expect outcome.failures.map(failure => failure.at) == [9_000_000, 9_000_000]
  expect drums(outcome) == List.filled(3, ". . . .")
}

test "the set ends at once if the only working laptop that hasn't finished fails" {
  trouble = each("dies", "lags 1us", "sets clock -6s")
  at = each("9s", "13s")
  outcome = play(slow_ada + "at {at} cy dies\nat {at} ada {trouble}\nat {at} bo dies")
  expect outcome.mishaps.map(mishap => mishap.has_happened) == [true, true, true, false]
}

test "a copy that's held back past the set's end doesn't set off a mid-send death" {
  outcome = play(
    chain + """
      at 0s ada sets clock -5s
      at 0s ada lags 2s
      at 0s ada dies mid-send
      at 7s ada plays drums a
      """
  )

  expect outcome.mishaps.map(mishap => mishap.has_happened) == [true, true, false]
  expect drums(outcome) == [". . a a", ". . . .", ". . . ."]
}

test "a dead laptop neither takes a change nor relays it" {
  expect drums(play(chain + "at 1s bo dies\nat 1s ada plays drums a"))
    == [". a a a", ".", ". . . ."]
}

test "a laptop can't fail again once it's dead" {
  outcome = play(chain + "at 1s ada dies\nat 2s ada dies\nat 2s ada lags 1s")
  expect outcome.failures == [Failure { at: 1_000_000, trouble: :laptop(0, :dies) }]
}

test "a clock that jumps ahead plays the skipped bars at once, and one that jumps back holds" {
  (offset, expected) = each(("+3.5s", ". . ."), ("+0s", ". ."), ("-1.5s", "."))
  expect drums(play(chain + "at 1s ada sets clock {offset}\nat 2.1s ada dies"))[0] == expected
}

test "changes that one laptop makes at the same instant go in the file's order" {
  outcome = play(chain + "at 1s bo plays drums z\nat 1s bo plays drums a\nat 0.5s bo hushes drums")
  expect drums(outcome) == List.filled(3, ". a a a")
}

test "a dead laptop sends nothing" {
  expect drums(play(chain + "at 1s ada dies\nat 1s ada plays drums a"))
    == [".", ". . . .", ". . . ."]
}

test "a change that a lagging laptop is still holding back dies with it" {
  (death, expected) = each((1_005_000, ". . ."), (1_005_001, ". a a"))
  outcome = play(triangle + "at 0s ada lags 5ms\nat 1s ada plays drums a\nat {death}us ada dies")
  expect drums(outcome)[1..] == [expected, expected]
}

test "a link that breaks loses what's on its way, and one that lags makes it late" {
  trouble = each("at 1.07s link bo cy breaks", "at 1s link bo cy lags 1us")
  expect drums(play(chain + "at 1s ada plays drums a\n{trouble}"))
    == [". a a a", ". a a a", ". . . ."]
}

test "trouble that stays within the bounds isn't a failure" {
  outcome = play(
    triangle + """
      at 1s ada sets clock -5ms
      at 1s ada lags 0s
      at 1s link ada bo lags 0s
      at 1s bo dies mid-send
      at 1s cy sets clock +5001us
      """
  )

  expect outcome.failures == [Failure { at: 1_000_000, trouble: :laptop(2, :sets_clock(5_001)) }]
}
