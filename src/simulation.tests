import ./setlist

fn play(text: Str, seed: u64 = 1) -> Outcome { play_set(setlist.parse(text), seed) }

// Each laptop's drum patterns, a word to a bar, with a dot for silence.
fn drums(outcome: Outcome) -> List<Text> {
  outcome.laptops.map(laptop => {
    laptop.played.map(bar => copy (bar.sound.patterns.get("drums") else ".")).join(" ")
  })
}

// The wait is 80ms, and bars begin at 0s, 2s, 4s and 6s.
const chain = """
  laptops ada bo cy
  link ada bo 40ms
  link bo cy 40ms
  bars 4

  """

test "a change is relayed down a chain in time for its first safe bar" {
  expect drums(play(chain + "at 1919999us ada plays drums a")) == List.filled(3, ". a a a")
  expect drums(play(chain + "at 1920000us ada plays drums a")) == List.filled(3, ". . a a")
}

test "changes that cross on the way are applied in one order" {
  outcome = play(chain + "at 1s cy plays drums c\nat 1s ada plays drums a")
  expect drums(outcome) == List.filled(3, ". c c c")
}

test "a tempo change moves the bar for a change that was sent without knowing of it" {
  outcome = play(
    chain + """
      tempo 2400
      at 10ms ada sets tempo 24000
      at 30ms cy plays drums c
      """
  )

  // At the old tempo, bar three would have begun at 200ms, well after the change was safe.
  expect drums(outcome) == List.filled(3, ". . . c")
  expect outcome.laptops[2].played.map(bar => bar.start) == [0, 100_000, 110_000, 120_000]
}

test "a change after the set's end is never sent" {
  outcome = play(chain + "at 9s ada plays drums a\nat 7s bo plays drums b")
  expect outcome.attempts.map(attempt => attempt.stamp is not none) == [true, false]
  expect drums(outcome) == List.filled(3, ". . . .")
}
