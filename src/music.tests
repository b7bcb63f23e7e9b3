expect Sound {}.bar_length() == 2_000_000
expect Sound { tempo: 140 }.bar_length() == 1_714_285
expect Sound { tempo: 62.5, beats: 7 }.bar_length() == 6_720_000

test "a pattern replaces its own part's, and a hush removes only that" {
  var sound = Sound {}
  sound.apply_step(:play("drums", "bd"))
  sound.apply_step(:play("bass", "c2"))
  sound.apply_step(:play("drums", "bd sn"))
  expect sound.patterns == Map.of_pairs([("drums", "bd sn"), ("bass", "c2")])

  sound.apply_step(:hush("drums"))
  sound.apply_step(:hush("keys"))
  expect sound.patterns == Map.of_pairs([("bass", "c2")])
}

test "a scene's steps apply in the order written, and the last wins" {
  steps: List<Step> = [
    :play("bass", "c1"),
    :set_tempo(90),
    :hush("pads"),
    :play("lead", "e4"),
    :play("bass", "c2"),
    :hush("lead"),
    :set_tempo(140),
  ]

  var sound = Sound { patterns: Map.of_pairs([("pads", "c e g"), ("drums", "bd")]) }
  sound.apply(:launch(Frozen.of(Scene { name: "drop", steps })))
  expect sound == Sound { tempo: 140, patterns: Map.of_pairs([("drums", "bd"), ("bass", "c2")]) }
}
