import random
import time
import ./plain_wait { wait_for }
import ./plain_trouble { effective_trouble }
import ./random_sets {
  add_launches_and_cancels, add_written_trouble, random_set, trouble_cue, vary_bounds,
}
import ./run_facts { has_taken }
import ./simulation

// The words on each line of the section that has this title, or nothing if there's no such section.
fn words_of(report: Str, title: Str) -> List<List<Text>> {
  found = report.split_text("\n\n").first_where(text => text.starts_with(title)) else return []
  found.lines().map(line => line.words().map(word => "{word}"))
}

fn micros(word: Str) -> Int {
  time.parse_duration(word)?.micros() else panic("it's a time")
}

test "the wait's three parts are the formula's, and add up to it wherever it's shown" (seed: u64) {
  var rng = random.new(seed), set = random_set(edit rng)
  if each(false, true) { vary_bounds(edit set, edit rng) }
  outcome = simulation.play_set(set, seed, is_traced: true) catch _ { return }
  report = Report(set, outcome).text()
  expected = wait_for(set)

  lines = words_of(report, "A change is safe")
  wait = micros(lines[0][4])
  parts = lines[1..].map(words => micros(words[0]))
  expect parts == expected.parts and parts.sum() == wait
  expect lines[1][2] == "{set.tolerance.laptops}"

  // A table's rows come after its title and its headings.
  for index, row in words_of(report, "Changes:") {
    if index >= 2 and row is [_, _, stamp, safe_after, ..] and stamp != "-" {
      expect micros(safe_after) == micros(stamp) + wait
    }
  }

  for index, row in words_of(report, "Messages:") {
    if index >= 2 and row is [_, _, _, _, hops, _, deadline, ..] {
      expect hops.to_int() is some(count) and micros(deadline) == count * expected.hop
    }
  }
}

test "the parts are right for any number of failed laptops" (
  failed_laptops: u16,
  slowest_link: timing.Bound,
  clock_error: timing.Bound,
  slowest_route: u32,
) {
  text = explain_wait(Timing { slowest_link, clock_error, failed_laptops, slowest_route })
  lines = words_of(text, "A change is safe")
  parts = lines[1..].map(words => micros(words[0]))
  expect parts
    == [Int(failed_laptops) * (slowest_link + 2 * clock_error), slowest_route, 2 * clock_error]
  expect parts.sum() == micros(lines[0][4])
}

// What the column "played" should say of a cancel. It goes only by the working laptops' bars.
fn plain_cancel(outcome: Outcome, scene_name: Str, cancel: Stamp) -> Text {
  bars = Verdict(outcome).working.flat_map(id => outcome.laptops[id].played)
  heard = bars.filter(bar => bar.start >= cancel.time).flat_map(bar => bar.changes)
  var launches = List<(Stamp, Int)>()
  for index, attempt in outcome.attempts {
    (:launch(scene), some(stamp)) = (attempt.action, attempt.stamp) else continue
    if scene.name == scene_name and stamp < cancel and heard.any(it => it.stamp == stamp) {
      launches.push((stamp, index + 1))
    }
  }

  (_, number) = launches.min() else return "-"
  "didn't stop #{number}"
}

// What the column "played" should say of one working laptop.
fn plain_landing(
  set: Setlist,
  outcome: Outcome,
  id: Size,
  change: laptop.Change,
  wait: Int,
) -> Text {
  if change.action is :cancel(name) { return plain_cancel(outcome, name.value, change.stamp) }
  (stamp, aim) = (change.stamp, change.aim)
  played = outcome.laptops[id].played
  if played.find_where(bar => bar.changes.any(it => it.stamp == stamp)) is some(index) {
    return "on bar {index + 1}"
  }

  var target = 0
  while target < set.bars and played[target].start <= stamp.time + wait { target += 1 }
  while aim == :phrase and target % set.opening.phrase_length != 0 { target += 1 }
  if aim is :bar(number) { target = number - 1 }

  if target >= set.bars { return "no bar left" }
  if played[target].start <= stamp.time + wait { return "missed" }
  if not has_taken(outcome, id, stamp) { return "nowhere" }

  :launch(scene) = change.action else panic("only a launch can be called off")
  var cancels = List<(Stamp, Int)>()
  for index, attempt in outcome.attempts {
    (:cancel(name), some(later)) = (attempt.action, attempt.stamp) else continue
    is_in_time = has_taken(outcome, id, later) and later.time + wait < played[target].start
    if name.value == scene.name and stamp < later and is_in_time {
      cancels.push((later, index + 1))
    }
  }

  (_, number) = cancels.min() else panic("nothing called it off")
  "cancelled by #{number}"
}

test "a change's row has its aim, and what became of it on each working laptop" (seed: u64) {
  var rng = random.new(seed), set = random_set(edit rng)
  set.bars = rng.between(1, 16)

  if each(false, true) { add_launches_and_cancels(edit set, edit rng) }

  // Broken links leave the working laptops with different bar lines.
  if each(false, true) {
    for index in 0..set.links.size {
      set.cues.push(trouble_cue(rng.below(900), :link(index, :breaks)))
    }
  }

  outcome = simulation.play_set(set, seed, is_traced: true) catch _ { return }
  report = Report(set, outcome)
  rows = words_of(report.text(), "Changes:")[2..]
  wait = wait_for(set).parts.sum()
  for index, attempt in outcome.attempts {
    stamp = attempt.stamp else continue
    change = laptop.Change { stamp, action: attempt.action, aim: attempt.aim }
    landings = report.verdict.working.group_by(id => plain_landing(set, outcome, id, change, wait))
    played = landings.map((place, ids) => {
      if landings.size == 1 { "{place}" } else { "{place} for {list_laptops(set, ids)}" }
    })

    aim: Text = match attempt.aim {
      :bar(number) => "bar {number} "
      :phrase => "phrase "
      :unaimed => if outcome.attempts.all(it => it.aim == :unaimed) { "" } else { "- " }
    }

    expect rows[index][4..].join(" ")
      == "{aim}{played.join("; ")} {describe_action(attempt.action)}"
  }
}

test "each trouble cue is listed as never having happened just if it took no effect" (seed: u64) {
  var rng = random.new(seed), set = random_set(edit rng)
  set.bars = rng.between(1, 8)
  set.cues.retain(cue => cue.event is :perform(_, _, _))
  set.cues.truncate(each(2, 20))
  first = set.cues.size
  written = add_written_trouble(edit set, edit rng)
  outcome = simulation.play_set(set, seed) catch _ { return }

  effective = effective_trouble(set, outcome)
  var expected = List<(Int, Text)>()
  for index, words in written {
    if not effective.has(first + index) { expected.push((set.cues[first + index].at, words)) }
  }

  lines = words_of(Report(set, outcome).text(), "Never happened:")
  expect lines.is_empty() == expected.is_empty()
  if lines.is_empty() { return }
  expect lines[1..].map(row => (micros(row[0]), row[1..].join(" ")))
    == expected.sorted_by(it => it.0)
}
