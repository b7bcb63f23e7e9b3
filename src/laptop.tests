// One hop may take 50ms, and the wait is 150ms. Bars are 2s long until the tempo changes.
const club = Timing {
  slowest_link: 40_000,
  clock_error: 5_000,
  failed_laptops: 1,
  slowest_route: 90_000,
}

fn laptop_in_bar_one() -> Laptop {
  var laptop = Laptop(0, club, Sound {})
  laptop.play_bar()
  laptop
}

fn message(
  time: Micros,
  sender: Size,
  action: Action,
  hops: Size = 1,
  aim: Aim = :unaimed,
) -> Message {
  Message { change: Change { stamp: Stamp { time, sender, serial: 0 }, action, aim }, hops }
}

fn drums(pattern: Str) -> Action { Action.single(:play("drums", pattern)) }

// Plays on to the end of bar four, and returns the number of each bar that has new drums.
fn bars_with_new_drums(edit laptop: Laptop) -> List<Int> {
  while laptop.played.size < 4 { laptop.play_bar() }
  var numbers = List<Int>()
  for index, bar in laptop.played {
    if bar.changes.any(change => change.action is :step(:play(_, _))) { numbers.push(index + 1) }
  }

  numbers
}

test "a change that might arrive on the bar line waits for the next bar" {
  (time, bar) = each((1_849_999, 2), (1_850_000, 3))
  var laptop = laptop_in_bar_one()
  _ = laptop.send(drums("bd"), time)
  expect bars_with_new_drums(edit laptop) == [bar]
}

test "a faster tempo can pull a bar line in ahead of a change" {
  var laptop = laptop_in_bar_one()
  _ = laptop.send(Action.single(:set_tempo(240)), 1_000_000)
  laptop.play_bar()
  _ = laptop.send(drums("bd"), 2_900_000)  // At 120, bar three would have begun at 4s.
  expect bars_with_new_drums(edit laptop) == [4]
  expect laptop.played.map(bar => bar.start) == [0, 2_000_000, 3_000_000, 4_000_000]
}

test "an accepted copy is relayed once, with one more hop" {
  var laptop = laptop_in_bar_one()
  expect laptop.receive(message(0, 1, drums("bd")), 50_000) == message(0, 1, drums("bd"), hops: 2)
  expect laptop.receive(message(0, 1, drums("bd"), hops: 2), 60_000) fails :duplicate
  expect bars_with_new_drums(edit laptop) == [2]
}

test "a refused copy doesn't stop one that has come further" {
  var laptop = laptop_in_bar_one()
  expect laptop.receive(message(20_000, 1, drums("bd")), 0) fails :early
  expect laptop.receive(message(20_000, 1, drums("bd")), 70_001) fails :late
  expect laptop.pending.is_empty()
  expect laptop.receive(message(20_000, 1, drums("bd"), hops: 2), 70_001) succeeds
}

test "a bar is never reopened, even if the clock is set back" {
  var laptop = laptop_in_bar_one()
  laptop.play_bar()
  expect laptop.receive(message(1_000_000, 1, drums("bd")), 1_010_000) fails :bar_played
  expect laptop.send(drums("sn"), 1_000_000) fails :bar_played
  expect bars_with_new_drums(edit laptop).is_empty()
}

test "changes go by stamp and then by sender, in whatever order they arrive" {
  messages = [message(9, 3, drums("a")), message(10, 1, drums("b")), message(10, 2, drums("c"))]
  var laptop = laptop_in_bar_one()
  for index in each([0, 1, 2], [0, 2, 1], [1, 0, 2], [1, 2, 0], [2, 0, 1], [2, 1, 0]) {
    _ = laptop.receive(messages[index], 20)
  }

  laptop.play_bar()
  expect laptop.played[1].changes == messages.map(sent => sent.change)
  expect laptop.played[1].sound.patterns.get("drums") == "c"
  expect laptop.played[0].sound.patterns.is_empty()
}

test "a performer's newer edit wins, even if the clock was set back in between" {
  var laptop = laptop_in_bar_one()
  _ = laptop.send(drums("older"), 5_000)
  _ = laptop.send(drums("newer"), 1_000)
  laptop.play_bar()
  expect laptop.sound().patterns.get("drums") == "newer"
}

test "an aimed change is played on its bar, unless that begins too soon" {
  (time, bar, is_played) =
    each((1_849_999, 2, true), (1_850_000, 2, false), (0, 4, true), (0, 1, false))
  var laptop = laptop_in_bar_one()
  _ = laptop.send(drums("bd"), time, :bar(bar))
  expected: List<Int> = if is_played { [bar] } else { [] }
  expect bars_with_new_drums(edit laptop) == expected
}

test "a tempo change that arrives later can make an aimed change miss, or save it" {
  // Bar three would have begun at 200ms. Now it's at 150ms or at 300ms.
  (tempo, time, is_played): (music.Tempo, Int, Bool) =
    each((4_800, 10_000, false), (1_200, 50_000, true))
  var laptop = Laptop(0, club, Sound { tempo: 2_400 })
  laptop.play_bar()
  _ = laptop.send(drums("bd"), time, :bar(3))
  _ = laptop.receive(message(-60_000, 1, Action.single(:set_tempo(tempo)), hops: 3), 60_000)
  expected: List<Int> = if is_played { [3] } else { [] }
  expect bars_with_new_drums(edit laptop) == expected
}

test "a change that waits holds up no other, and keeps its place on its bar" {
  messages = [
    message(1, 1, drums("a"), aim: :phrase),
    message(2, 1, drums("b"), aim: :bar(5)),
    message(3, 1, drums("c")),
    message(6_000_000, 1, drums("d")),
    message(6_000_000, 2, drums("e"), aim: :phrase),
  ]

  var laptop = laptop_in_bar_one()
  for index in [2, 1, 0] { _ = laptop.receive(messages[index], 10) }
  while laptop.played.size < 4 { laptop.play_bar() }
  for index in [4, 3] { _ = laptop.receive(messages[index], 6_000_010) }
  laptop.play_bar()
  expect laptop.played[1].changes == [messages[2].change]
  expect laptop.played[4].changes == [0, 1, 3, 4].map(index => messages[index].change)
}

test "a change that's waiting for its bar can't be taken twice" {
  sent = message(1_000_000, 1, drums("bd"), hops: 99, aim: :bar(4))
  var laptop = laptop_in_bar_one()
  _ = laptop.receive(sent, 1_000_000)
  laptop.play_bar()
  expect laptop.receive(sent, 2_000_000) fails :bar_played
  expect bars_with_new_drums(edit laptop) == [4] and laptop.played[3].changes == [sent.change]
}

fn launch(name: Str) -> Action {
  :launch(Frozen.of(music.Scene { name, steps: [:play("bass", name), :set_tempo(240)] }))
}

fn cancel(take name: Text) -> Action { :cancel(Frozen.of(name)) }

// Plays on to the end of bar four, and returns the stamps of all that it has played.
fn stamps_played(edit laptop: Laptop) -> List<Stamp> {
  while laptop.played.size < 4 { laptop.play_bar() }
  laptop.played.flat_map(bar => bar.changes.map(change => change.stamp))
}

test "a cancel calls a launch off only if it's safe by the launch's bar" {
  (aim, bar_line): (Aim, Int) = each((:unaimed, 2_000_000), (:bar(3), 4_000_000))
  (lead, is_in_time) = each((150_001, true), (150_000, false))
  var laptop = laptop_in_bar_one()
  launched = laptop.send(launch("drop"), 0, aim).change.stamp
  cancelled = laptop.send(cancel("drop"), bar_line - lead).change.stamp
  played = stamps_played(edit laptop)
  if is_in_time {
    expect played.is_empty() and laptop.cancelled_by.get(launched) == cancelled
    expect laptop.sound() == laptop.opening and laptop.next_bar_line == 8_000_000
  } else {
    expect played == [launched] and laptop.cancelled_by.is_empty()
  }
}

test "a cancel spares later launches, other scenes and a part of the same name" {
  var laptop = laptop_in_bar_one()
  actions = [
    launch("drop"),
    launch("fill"),
    Action.single(:play("drop", "bd")),
    cancel("drop"),
    launch("drop"),
  ]

  stamps = actions.map(action => laptop.send(action, 0).change.stamp)
  expect stamps_played(edit laptop) == [stamps[1], stamps[2], stamps[4]]
}

test "a launch is called off by the first cancel after it, in whatever order they arrive" {
  messages = [
    message(10, 1, cancel("drop")),
    message(10, 2, launch("drop"), aim: :bar(4)),
    message(10, 3, cancel("drop")),
    message(11, 1, cancel("drop")),
  ]

  var laptop = laptop_in_bar_one()
  for index in each([0, 1, 2, 3], [3, 2, 1, 0], [1, 0, 3, 2], [2, 3, 0, 1]) {
    _ = laptop.receive(messages[index], 20)
  }

  expect stamps_played(edit laptop).is_empty()
  expect laptop.cancelled_by == Map.of_pairs([(messages[1].change.stamp, messages[2].change.stamp)])
}
