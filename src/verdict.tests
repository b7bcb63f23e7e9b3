import ./network { Tolerance }

// Nothing is tolerated, and bars begin at 0s, 2s, 4s and 6s.
fn judge_star(cues: Str) -> Verdict {
  set = setlist.parse("""
    laptops ada bo cy dee
    link ada bo 1ms
    link ada cy 1ms
    link ada dee 1ms
    bars 4
    {cues}
    """)

  Verdict(simulation.play_set(set, 1))
}

test "working laptops that differ in any way have split, even on the last bar" {
  (time, bar) = each(("1s", 2), ("5s", 4))
  action = each("plays drums bd", "hushes drums", "sets tempo 90")
  expect judge_star("at 0s link ada dee breaks\nat {time} ada {action}").first_split_bar == bar
}

test "the split is at the first bar on which any two differ" {
  (first, second) = each(("bo", "dee"), ("dee", "bo"))
  verdict = judge_star("""
    at 0s link ada {first} breaks
    at 1s ada plays drums a
    at 3s link ada {second} breaks
    at 3s ada plays drums b
    """)

  expect verdict.first_split_bar == 2
}

test "what a failed laptop played isn't a split" {
  verdict = judge_star("at 0s ada lags 1s\nat 0s ada plays drums a")
  expect verdict.working == [1, 2, 3] and verdict.first_split_bar is none
}

test "one failure too many of either kind is beyond the tolerance, and each part counts once" {
  verdict = judge_star("""
    at 1s bo lags 1ms
    at 2s bo dies
    at 1s link ada cy lags 1ms
    at 2s link ada cy breaks
    at 2s link ada dee breaks
    """)

  expect verdict.damage.is_within(Tolerance { laptops: 1, links: 2 })
  expect not verdict.damage.is_within(Tolerance { laptops: 0, links: 3 })
  expect not verdict.damage.is_within(Tolerance { laptops: 2, links: 1 })
}
