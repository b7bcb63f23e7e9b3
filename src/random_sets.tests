// Draws small, busy sets.
import random { Rng }
import ./aims { Aim }
import ./music { Action, Scene, Sound, Step, Tempo }
import ./network { Link, Tolerance }
import ./setlist { Cue, Event, LaptopTrouble, Setlist, Span, Trouble }

// Bars last from 60us to 240us, and delays are about as long, so that ties and near misses are
// common, and tempo changes overtake other changes.
const last_cue = 900

fn random_tempo(edit rng: Rng) -> Tempo { Tempo.units(1_000_000_000 / rng.between(1, 4)) }

fn random_step(edit rng: Rng) -> Step {
  match rng.below(5) {
    0 => :set_tempo(random_tempo(edit rng))
    1 => :hush("part{rng.below(2)}")
    else => :play("part{rng.below(2)}", "pattern{rng.below(100)}")
  }
}

// There are few, so that a cancel often finds a launch.
fn random_scene_name(edit rng: Rng) -> Text { "scene{rng.below(2)}" }

fn random_action(edit rng: Rng) -> Action {
  if rng.chance(0.7) { return Action.single(random_step(edit rng)) }
  steps = List.filled_by(rng.between(1, 4), _ => random_step(edit rng))
  :launch(Frozen.of(Scene { name: random_scene_name(edit rng), steps }))
}

// A bar that's aimed at may be past, near, far off or after the set's last.
fn random_change(edit rng: Rng, laptop: Size) -> Event {
  aim: Aim = match rng.below(5) {
    0 => :phrase
    1 | 2 => :bar(rng.between(1, 18))
    else => :unaimed
  }

  :perform(laptop, random_action(edit rng), aim)
}

fn random_failure(edit rng: Rng, laptop_count: Size) -> LaptopTrouble {
  match rng.below(8) {
    0 => :dies
    1 | 2 | 3 => :dies_mid_send([rng.below(laptop_count), rng.below(laptop_count)])
    4 | 5 | 6 => :lags(rng.below(60))
    else => :sets_clock(rng.between(-200, 200))
  }
}

pub fn trouble_cue(at: Span, trouble: Trouble) -> Cue {
  Cue { at, event: :trouble(trouble, "{trouble}") }
}

fn add_trouble(edit set: Setlist, edit rng: Rng, trouble: Trouble) {
  set.cues.push(trouble_cue(rng.below(last_cue), trouble))
}

// Its failures stay within its tolerance.
pub fn random_set(edit rng: Rng) -> Setlist {
  count = rng.between(2, 6)
  var set = Setlist {
    names: List.filled_by(count, id => "laptop{id}"),
    clock_error: rng.below(3) * 5,
    tolerance: Tolerance { laptops: rng.below(min(count, 4)), links: rng.below(2) },
    opening: Sound { tempo: random_tempo(edit rng), beats: 1, phrase_length: rng.between(1, 6) },
    bars: 16,
  }

  for b in 0..count {
    for a in 0..b {
      max_delay = rng.below(5) * 10
      min_delay = if rng.chance(0.7) { max_delay } else { 0 }
      if rng.chance(0.9) { set.links.push(Link { a, b, min_delay, max_delay }) }
    }
  }

  for _ in 0..20 {
    at = rng.below(last_cue / 5) * 5
    sender = rng.below(count)
    set.cues.push(Cue { at, event: random_change(edit rng, sender) })
    offset = rng.between(-1, 1) * set.clock_error
    add_trouble(edit set, edit rng, :laptop(rng.below(count), :sets_clock(offset)))
  }

  for _ in 0..rng.below(7) {
    event: Event =
      :perform(rng.below(count), :cancel(Frozen.of(random_scene_name(edit rng))), :unaimed)
    set.cues.push(Cue { at: rng.below(last_cue / 5) * 5, event })
  }

  for _ in 0..set.tolerance.laptops {
    id = rng.below(count)
    for _ in 0..3 {
      add_trouble(edit set, edit rng, :laptop(id, random_failure(edit rng, count)))
    }
  }

  if set.tolerance.links > 0 and not set.links.is_empty() {
    index = rng.below(set.links.size)
    add_trouble(edit set, edit rng, :link(index, :lags(rng.below(100))))
    add_trouble(edit set, edit rng, :link(index, :breaks))
  }

  set
}

// Each cancel is likely to find several launches waiting, for bars in any order.
pub fn add_launches_and_cancels(edit set: Setlist, edit rng: Rng) {
  for _ in 0..20 {
    (sender, name) = (rng.below(set.names.size), random_scene_name(edit rng))
    event: Event = if rng.chance(0.7) {
      scene = Scene { name, steps: [random_step(edit rng)] }
      :perform(sender, :launch(Frozen.of(scene)), :bar(rng.between(1, 10)))
    } else {
      :perform(sender, :cancel(Frozen.of(name)), :unaimed)
    }

    set.cues.push(Cue { at: rng.below(last_cue / 30) * 30, event })
  }
}

// Gives a set bounds of any size, from a microsecond to many minutes, so that its slowest link is
// often on no quickest route. Its clocks stay within their error.
pub fn vary_bounds(edit set: Setlist, edit rng: Rng) {
  set.clock_error += rng.below(1 << rng.below(31))
  for edit link in set.links { link.max_delay += rng.below(1 << rng.below(31)) }
}

// Whatever the set tolerates, each laptop lags, makes a change, and meets more trouble while it's
// holding that. Often its clock jumps past its last bar.
pub fn trouble_every_laptop(edit set: Setlist, edit rng: Rng) {
  for id in 0..set.names.size {
    (at, lag) = (rng.below(last_cue / 3), rng.between(1, 60))
    trouble: LaptopTrouble = match rng.below(4) {
      0 => :sets_clock(rng.below(4_000))
      1 => :lags(0)
      else => random_failure(edit rng, set.names.size)
    }

    set.cues.push(trouble_cue(at, :laptop(id, :lags(lag))))
    set.cues.push(Cue { at, event: random_change(edit rng, id) })
    set.cues.push(trouble_cue(at + rng.between(1, lag), :laptop(id, trouble)))
  }
}

fn random_trouble_words(set: Setlist, edit rng: Rng) -> Text {
  link = set.links[rng.below(set.links.size)]
  (a, b) = if rng.chance(0.5) { (link.a, link.b) } else { (link.b, link.a) }
  (one, other) = (set.names[a], set.names[b])
  span = ["0s", "5us", "0.010ms", "60000ns", "300us"][rng.below(5)]
  match rng.below(9) {
    0 => "{one} dies"
    1 => "{one} dies mid-send"
    2 => "{one} dies mid-send reaching {other}"
    3 => "{one} lags {span}"
    4 => "{one} sets clock +{span}"
    5 | 6 => "{one} sets clock -{span}"
    7 => "link {one} {other} breaks"
    else => "link {one} {other} lags {span}"
  }
}

// Whatever the set tolerates, it gains trouble of every kind, which is read from untidy lines. Much
// of it falls on a bar line, and so perhaps on the set's end. Returns the words of each new cue.
pub fn add_written_trouble(edit set: Setlist, edit rng: Rng) -> List<Text> {
  if set.links.is_empty() { return [] }
  var text = "laptops {set.names.join(" ")}\n"
  for link in set.links {
    text.add("link {set.names[link.a]} {set.names[link.b]} 0s\n")
  }

  written = List.filled_by(rng.below(30), _ => random_trouble_words(set, edit rng))
  for words in written {
    at = max(0, rng.below(last_cue / 60) * 60 + [-5, 0, 0, 1, 5][rng.below(5)])
    text.add("at {at}us  {words.replace(" ", [" ", "   ", "\t"][rng.below(3)])} \n")
  }

  set.cues.append(setlist.parse(text).cues)
  written
}

pub fn short_troubled_set(seed: u64) -> Setlist {
  var rng = random.new(seed), set = random_set(edit rng)
  set.bars = rng.between(1, 8)
  _ = add_written_trouble(edit set, edit rng)
  set
}
