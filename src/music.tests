expect Sound {}.bar_length() == 2_000_000
expect Sound { tempo: 140 }.bar_length() == 1_714_285
expect Sound { tempo: 62.5, beats: 7 }.bar_length() == 6_720_000

test "a pattern replaces its own part's, and a hush removes only that" {
  var sound = Sound {}
  sound.apply(:play("drums", "bd"))
  sound.apply(:play("bass", "c2"))
  sound.apply(:play("drums", "bd sn"))
  expect sound.patterns == Map.of_pairs([("drums", "bd sn"), ("bass", "c2")])

  sound.apply(:hush("drums"))
  sound.apply(:hush("keys"))
  expect sound.patterns == Map.of_pairs([("bass", "c2")])
}
