// Describes a simulated set for people to read.
import unicode
import ./laptop { Bar, Stamp }
import ./music { Action, Sound, Tempo }
import ./network { Link, Partition }
import ./setlist { Setlist }
import ./simulation { Outcome }
import ./timing { Timing, show }

pub type Report {
  set: Setlist,
  outcome: Outcome,
  numbers: Map<Stamp, Int>,  // Changes are numbered from 1, in the order that they were made.
}

pub fn Report.new(take set: Setlist, take outcome: Outcome) -> Report {
  var numbers = Map<Stamp, Int>()
  for at, attempt in outcome.attempts {
    if attempt.stamp is some(stamp) { numbers[stamp] = at + 1 }
  }

  Report { set, outcome, numbers }
}

pub fn Report.text(self) -> Text {
  var sections: List<Text> = [explain_wait(@outcome.timing)]
  if not @outcome.attempts.is_empty() { sections.push(@changes()) }
  for group in @groups() { sections.push(@performance(group)) }
  sections.join("\n")
}

fn explain_wait(timing: Timing) -> Text {
  failures = timing.failed_laptops.with_noun("failed laptop")
  rows: List<List<Text>> = [
    [show(timing.failed_laptops * timing.hop_allowance()), "for {failures} to pass it on"],
    [show(timing.slowest_route), "for the slowest route after any tolerated failures"],
    [show(timing.skew()), "for the difference between two clocks"],
  ]

  section("A change is safe {show(timing.wait())} after its stamp", rows)
}

fn Report.changes(self) -> Text {
  bar_numbers = @outcome.laptops.map(laptop => bar_of_each_change(laptop.played))
  var rows: List<List<Text>> = [["#", "from", "stamp", "safe after", "played", "change"]]
  for at, attempt in @outcome.attempts {
    cells: List<Text> = match attempt.stamp {
      some(stamp) => [
        show(stamp.time),
        show(stamp.time + @outcome.timing.wait()),
        @landing(stamp, bar_numbers),
      ]
      none => ["-", "-", "never sent"]
    }

    var row: List<Text> = ["{at + 1}", @set.names[attempt.laptop]]
    row.append(cells)
    row.push(describe_action(attempt.action))
    rows.push(row)
  }

  section("Changes", rows)
}

fn bar_of_each_change(played: [Bar]) -> Map<Stamp, Int> {
  var numbers = Map<Stamp, Int>()
  for at, bar in played {
    for change in bar.changes { numbers[change.stamp] = at + 1 }
  }

  numbers
}

// Where a change landed. It only names laptops if they differ.
fn Report.landing(self, stamp: Stamp, bar_numbers: [Map<Stamp, Int>]) -> Text {
  var laptops_by_place = Map<Text, List<Size>>()
  for id, laptop in @outcome.laptops {
    place: Text = match bar_numbers[id].get(stamp) {
      some(number) => "on bar {number}"
      none => if laptop.pending.has(stamp) { "after the set" } else { "nowhere" }
    }

    laptops_by_place.get_or_insert(place, []).push(id)
  }

  if laptops_by_place.size == 1 { return laptops_by_place.keys()[0] }
  laptops_by_place.map((place, ids) => "{place} for {list_laptops(@set, ids)}").join("; ")
}

// Groups the laptops that played exactly the same.
fn Report.groups(self) -> List<List<Size>> {
  var groups = List<List<Size>>()
  for id, laptop in @outcome.laptops {
    match groups.find_where(group => @outcome.laptops[group[0]].played == laptop.played) {
      some(at) => groups[at].push(id)
      none => groups.push([id])
    }
  }

  groups
}

// One row for each run of bars that has no change after its first.
fn Report.performance(self, group: [Size]) -> Text {
  played = @outcome.laptops[group[0]].played
  var rows: List<List<Text>> = [["bars", "start", "tempo", "changes", "patterns"]], first = 0
  for end in 1..=played.size {
    if end < played.size and played[end].changes.is_empty() { continue }
    bar = played[first]
    numbers = bar.changes.map(change => "#{@number(change.stamp)}")
    rows.push([
      if end == first + 1 { "{end}" } else { "{first + 1}-{end}" },
      show(bar.start),
      show_tempo(bar.sound.tempo),
      if numbers.is_empty() { "-" } else { numbers.join(" ") },
      describe_patterns(bar.sound),
    ])

    first = end
  }

  section("{list_laptops(@set, group)} played", rows)
}

fn Report.number(self, stamp: Stamp) -> Int {
  @numbers.get(stamp) else panic("every change comes from an attempt")
}

pub fn explain_partition(set: Setlist, cut: Partition) -> Text {
  gap = "{set.names[cut.from]} has no route to {set.names[cut.to]}"
  failures = cut.laptops.map(id => copy set.names[id])
    + cut.links.map(at => describe_link(set, set.links[at]))

  if failures.is_empty() { return "no bar is safe, since {gap}" }
  "no bar is safe, since without {list(failures)}, {gap}"
}

fn describe_action(action: Action) -> Text {
  match action {
    :play(part, pattern) => "{part}: {pattern}"
    :hush(part) => "hush {part}"
    :set_tempo(tempo) => "tempo {show_tempo(tempo)}"
  }
}

fn describe_patterns(sound: Sound) -> Text {
  if sound.patterns.is_empty() { return "(silence)" }
  sound.patterns.map((part, pattern) => "{part}: {pattern}").join(" | ")
}

fn describe_link(set: Setlist, link: Link) -> Text {
  "the link {set.names[link.a]}-{set.names[link.b]}"
}

fn show_tempo(tempo: Tempo) -> Text { tempo.text().without_trailing_zeros() }

fn list_laptops(set: Setlist, ids: [Size]) -> Text { list(ids.map(id => copy set.names[id])) }

// As in "ada, bo and cy".
fn list(items: [Text]) -> Text {
  if items.size < 2 { return items.join("") }
  "{items[..items.size - 1].join(", ")} and {items[items.size - 1]}"
}

// The table also makes any control characters from the set's file safe to print.
fn section(title: Str, rows: [List<Text>]) -> Text {
  var text = unicode.format_table([["{title}:"]], [])
  for line in unicode.format_table(rows, []).lines() { text.add("  {line}\n") }
  text
}
