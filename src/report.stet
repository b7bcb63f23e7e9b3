// Describes a simulated set for people to read.
import unicode
import ./aims { Aim }
import ./laptop { Bar, Laptop, Stamp }
import ./music { Action, Sound, Step, Tempo }
import ./network { Link, Partition }
import ./outcome { Attempt, Failure, Outcome, Reception }
import ./setlist { Setlist }
import ./timing { Timing, show }
import ./unstopped { unstopped_launches }
import ./verdict { Verdict }

pub type Report {
  set: Setlist,
  outcome: Outcome,
  pub readonly verdict: Verdict,
  numbers: Map<Stamp, Int>,  // Changes are numbered from 1, in the order that they were made.
}

pub fn Report.new(take set: Setlist, take outcome: Outcome) -> Report {
  var numbers = Map<Stamp, Int>()
  for index, attempt in outcome.attempts {
    if attempt.stamp is some(stamp) { numbers[stamp] = index + 1 }
  }

  Report { set, verdict: Verdict(outcome), outcome, numbers }
}

pub fn Report.is_within_tolerance(self) -> Bool { @verdict.damage.is_within(@set.tolerance) }

pub fn Report.text(self) -> Text {
  var sections: List<Text> = [explain_wait(@outcome.timing)]
  if not @outcome.attempts.is_empty() { sections.push(@changes()) }
  if not @outcome.failures.is_empty() { sections.push(@failures()) }
  if @outcome.mishaps.any(mishap => not mishap.has_happened) { sections.push(@never_happened()) }
  if not @outcome.deliveries.is_empty() { sections.push(@messages()) }
  for group in @groups() { sections.push(@performance(group)) }
  sections.push("{@damage()}\n{@agreement()}\n")
  sections.join("\n")
}

fn explain_wait(timing: Timing) -> Text {
  failures = timing.failed_laptops.with_noun("failed laptop")
  rows: List<List<Text>> = [
    [show(timing.failed_laptops * timing.hop_allowance()), "for {failures} to pass it on"],
    [show(timing.slowest_route), "for the slowest route after any tolerated failures"],
    [show(timing.skew()), "for the difference between two clocks"],
  ]

  section("A change is safe {show(timing.wait())} after its stamp", rows)
}

type ChangeRow {
  number: Text,
  from: Text,
  stamp: Text,
  safe_after: Text,
  aim: Text,
  played: Text,
  change: Text,
}

const change_headings = ChangeRow {
  number: "#",
  from: "from",
  stamp: "stamp",
  safe_after: "safe after",
  aim: "aim",
  played: "played",
  change: "change",
}

// A set with no aims has no column for them.
fn ChangeRow.cells(take self, has_aims: Bool) -> List<Text> {
  if has_aims {
    [@number, @from, @stamp, @safe_after, @aim, @played, @change]
  } else {
    [@number, @from, @stamp, @safe_after, @played, @change]
  }
}

fn Report.changes(self) -> Text {
  has_aims = @outcome.attempts.any(attempt => attempt.aim != :unaimed)
  bar_numbers = @outcome.laptops.map(laptop => bar_of_each_change(laptop.played))
  unstopped = unstopped_launches(@outcome, @witnesses())
  var rows: List<List<Text>> = [(copy change_headings).cells(has_aims)]
  for index, attempt in @outcome.attempts {
    row = ChangeRow {
      number: "{index + 1}",
      from: @set.names[attempt.laptop],
      stamp: attempt.stamp.map(stamp => show(stamp.time)) else "-",
      safe_after: attempt.stamp.map(stamp => show(stamp.time + @outcome.timing.wait())) else "-",
      aim: describe_aim(attempt.aim),
      played: @played_cell(attempt, unstopped[index], bar_numbers),
      change: describe_action(attempt.action),
    }

    rows.push(row.cells(has_aims))
  }

  section("Changes", rows)
}

// All that the column "played" can say. The first answer that applies wins.
fn Report.played_cell(
  self,
  attempt: Attempt,
  unstopped: Stamp?,
  bar_numbers: [Map<Stamp, Int>],
) -> Text {
  stamp = attempt.stamp else return "never sent"
  if unstopped is some(launch) { return "didn't stop #{@number(launch)}" }
  if attempt.action is :cancel(_) or @verdict.working.is_empty() { return "-" }

  @ask_working_laptops(id => {
    laptop = @outcome.laptops[id]
    if bar_numbers[id].get(stamp) is some(number) { return "on bar {number}" }
    if laptop.cancelled_by.get(stamp) is some(cancel) { return "cancelled by #{@number(cancel)}" }

    // The rest goes by this laptop's bar lines, whether or not it got a copy.
    match attempt.aim.bar_from(laptop.first_safe_bar(stamp), laptop.opening.phrase_length) {
      none => "missed"
      some(number) if number > laptop.played.size => "no bar left"
      some(_) => "nowhere"
    }
  })
}

// Their one answer if they agree, or else each answer with the laptops that gave it.
fn Report.ask_working_laptops(self, answer_for: fn(Size) -> Text) -> Text {
  var laptops_by_answer = Map<Text, List<Size>>()
  for id in @verdict.working { laptops_by_answer.get_or_insert(answer_for(id), []).push(id) }
  if laptops_by_answer.size == 1 { return laptops_by_answer.keys()[0] }
  laptops_by_answer.map((answer, ids) => "{answer} for {list_laptops(@set, ids)}").join("; ")
}

// Enough of the working laptops to show all that they played. Unless they split, one will do.
fn Report.witnesses(self) -> List<Size> {
  if @verdict.first_split_bar is none { @verdict.working.first_items(1) } else { @verdict.working }
}

fn bar_of_each_change(played: [Bar]) -> Map<Stamp, Int> {
  var numbers = Map<Stamp, Int>()
  for index, bar in played {
    for change in bar.changes { numbers[change.stamp] = index + 1 }
  }

  numbers
}

fn Report.failures(self) -> Text {
  rows: List<List<Text>> =
    @outcome.failures.map(failure => { [show(failure.at), describe_failure(@set, failure)] })

  section("Failures", rows)
}

fn Report.never_happened(self) -> Text {
  var rows = List<List<Text>>()
  for mishap in @outcome.mishaps {
    if not mishap.has_happened { rows.push([show(mishap.at), mishap.wording]) }
  }

  section("Never happened", rows)
}

fn Report.messages(self) -> Text {
  var rows: List<List<Text>> = [
    ["time", "change", "from", "to", "hops", "age", "deadline", "result"],
  ]
  for delivery in @outcome.deliveries {
    rows.push([
      show(delivery.at),
      "#{@number(delivery.stamp)}",
      @set.names[delivery.from],
      @set.names[delivery.to],
      "{delivery.hops}",
      show(delivery.age),
      show(delivery.hops * @outcome.timing.hop_allowance()),
      describe_reception(delivery.reception),
    ])
  }

  section("Messages", rows)
}

// Groups the working laptops that played exactly the same. Each failed one follows by itself.
fn Report.groups(self) -> List<List<Size>> {
  var groups = List<List<Size>>()
  for id in @verdict.working {
    played = @outcome.laptops[id].played
    match groups.find_where(group => @outcome.laptops[group[0]].played == played) {
      some(index) => groups[index].push(id)
      none => groups.push([id])
    }
  }

  for laptop in @outcome.laptops {
    if not @verdict.working.has(laptop.id) { groups.push([laptop.id]) }
  }

  groups
}

// One row for each run of bars that has no change after its first.
fn Report.performance(self, group: [Size]) -> Text {
  played = @outcome.laptops[group[0]].played
  var rows: List<List<Text>> = [["bars", "start", "tempo", "changes", "patterns"]], first = 0
  for end in 1..=played.size {
    if end < played.size and played[end].changes.is_empty() { continue }
    bar = played[first]
    numbers = bar.changes.map(change => "#{@number(change.stamp)}")
    rows.push([
      if end == first + 1 { "{end}" } else { "{first + 1}-{end}" },
      show(bar.start),
      show_tempo(bar.sound.tempo),
      if numbers.is_empty() { "-" } else { numbers.join(" ") },
      describe_patterns(bar.sound),
    ])

    first = end
  }

  remark = if @verdict.working.has(group[0]) { "" } else { ", which failed," }
  section(
    "{list_laptops(@set, group)}{remark} played",
    if played.is_empty() { [["nothing"]] } else { rows },
  )
}

fn Report.damage(self) -> Text {
  if @outcome.failures.is_empty() { return "Nothing failed." }
  laptops = @verdict.damage.laptops.size.with_noun("laptop")
  links = @verdict.damage.links.size.with_noun("link")
  extent = if @is_within_tolerance() { "within what" } else { "more than" }
  "{laptops} and {links} failed, which is {extent} the set tolerates."
}

fn Report.agreement(self) -> Text {
  match @verdict.first_split_bar {
    some(number) => "The working laptops split at bar {number}."
    none if @verdict.working.is_empty() => "No laptop kept working."
    none => "Every working laptop played the same {@set.bars.with_noun("bar")}."
  }
}

fn Report.number(self, stamp: Stamp) -> Int {
  @numbers.get(stamp) else panic("every change comes from an attempt")
}

pub fn explain_partition(set: Setlist, cut: Partition) -> Text {
  gap = "{set.names[cut.from]} has no route to {set.names[cut.to]}"
  failures = cut.laptops.map(id => copy set.names[id])
    + cut.links.map(index => describe_link(set, set.links[index]))

  if failures.is_empty() { return "no bar is safe, since {gap}" }
  "no bar is safe, since without {list(failures)}, {gap}"
}

fn describe_action(action: Action) -> Text {
  match action {
    :step(step) => describe_step(step)
    :launch(scene) => "scene {scene.name}"
    :cancel(name) => "cancel {name.value}"
  }
}

fn describe_step(step: Step) -> Text {
  match step {
    :play(part, pattern) => describe_pattern(part, pattern)
    :hush(part) => "hush {part}"
    :set_tempo(tempo) => "tempo {show_tempo(tempo)}"
  }
}

fn describe_aim(aim: Aim) -> Text {
  match aim {
    :unaimed => "-"
    :bar(number) => "bar {number}"
    :phrase => "phrase"
  }
}

fn describe_failure(set: Setlist, failure: Failure) -> Text {
  match failure.trouble {
    :laptop(id, :dies) => "{set.names[id]} died"
    :laptop(id, :dies_mid_send(_)) => {
      reached = failure.sent_to
      receivers: Text = if reached.is_empty() { "nobody" } else { list_laptops(set, reached) }
      "{set.names[id]} died mid-send, with a copy on its way to {receivers}"
    }
    :laptop(id, :lags(lag)) => "{set.names[id]} began to send {show(lag)} late"
    :laptop(id, :sets_clock(offset)) => {
      "{set.names[id]}'s clock went {show(offset.abs())} {if offset > 0 { "ahead" } else { "behind" }}"
    }
    :link(index, :breaks) => "{describe_link(set, set.links[index])} broke"
    :link(index, :lags(lag)) => "{describe_link(set, set.links[index])} slowed by {show(lag)}"
  }
}

fn describe_reception(reception: Reception) -> Str {
  match reception {
    :accepted => "accepted"
    :refused(:duplicate) => "had it already"
    :refused(:early) => "refused: stamped in the future"
    :refused(:late) => "refused: too late"
    :refused(:bar_played) => "refused: its bar has begun"
    :link_broken => "lost: the link is broken"
    :receiver_dead => "lost: the receiver is dead"
    :sender_dead => "lost: the sender died before it left"
    :held_back => "still held back when the set ended"
    :on_its_way => "still on its way when the set ended"
  }
}

fn describe_patterns(sound: Sound) -> Text {
  if sound.patterns.is_empty() { return "(silence)" }
  sound.patterns.map((part, pattern) => describe_pattern(part, pattern)).join(" | ")
}

// A table can't show a tab.
fn describe_pattern(part: Str, pattern: Str) -> Text { "{part}: {pattern.replace("\t", " ")}" }

fn describe_link(set: Setlist, link: Link) -> Text {
  "the link {set.names[link.a]}-{set.names[link.b]}"
}

fn show_tempo(tempo: Tempo) -> Text { tempo.text().without_trailing_zeros() }

fn list_laptops(set: Setlist, ids: [Size]) -> Text { list(ids.map(id => copy set.names[id])) }

// As in "ada, bo and cy".
fn list(items: [Text]) -> Text {
  if items.size < 2 { return items.join("") }
  "{items[..items.size - 1].join(", ")} and {items[items.size - 1]}"
}

// The table also makes any control characters from the set's file safe to print.
fn section(title: Str, rows: [List<Text>]) -> Text {
  var text = unicode.format_table([["{title}:"]], [])
  for line in unicode.format_table(rows, []).lines() { text.add("  {line}\n") }
  text
}
