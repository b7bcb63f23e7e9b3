// The rules that each laptop follows. A laptop only ever sees its own clock and the messages that
// reach it, and it never acknowledges one.
//
// A change doesn't say which bar is its first safe one, since a tempo change that's still on its
// way could move that bar. It's safe once its stamp is more than the wait behind the clock. At each
// bar line, a laptop books whatever has become safe for the bar that its aim gives, and then
// applies what's booked for this bar. Tempo changes go the same way, so laptops that have agreed so
// far also agree on where the next bar line is.
//
// A cancel only counts once it's safe too, since until then another laptop may not have it.
//
// The protocol is `send`, `receive` and `play_bar`.
part laptop/terms, proofs/laptop

import ./aims { Aim, BarCount }
import ./cancels { Cancels, is_against, is_cancel_of }
import ./music { Action, Sound, Step }
import ./timing { Micros, Timing }

// Names a change, and gives its place among those that share a bar.
pub data Stamp {
  time: Micros,  // by the sender's clock
  sender: Size,
  serial: Size,  // how many changes the sender had made before
}

Stamp is Ordered

pub proof fn stamps_go_by_time_then_sender(a: Stamp, b: Stamp) {
  claim (a < b) == ((a.time, a.sender, a.serial) < (b.time, b.sender, b.serial))
}

pub data Change { stamp: Stamp, action: Action, aim: Aim = :unaimed }

// `hops` is how many links the copy will have crossed when it arrives.
pub data Message { change: Change, hops: Size }

pub data Bar { start: Micros, changes: List<Change>, sound: Frozen<Sound> }

pub type Refusal = early | late | duplicate | bar_played

pub type Laptop {
  pub readonly id: Size,
  pub readonly timing: Timing,
  pub readonly pending: Map<Stamp, Change> = Map(),  // until its first safe bar, whatever its aim
  pub readonly booked: Map<Int, List<Change>> = Map(),  // from then on, by its bar's number
  pub readonly cancels: Cancels = Cancels(),
  pub readonly cancelled_by: Map<Stamp, Stamp> = Map(),  // for each launch left out of its bar
  pub readonly played: List<Bar> = [],
  pub readonly opening: Frozen<Sound>,
  pub readonly next_bar_line: Micros = 0,
  pub readonly last_sent: Stamp? = none,

  // All that it has sent or accepted, including what has missed.
  pub readonly held: ProofOnly<SpecMap<Stamp, Change>> = proof_only(SpecMap()),
}
  // A bar that's been played is never revised.
  claim every method { (old @played).is_prefix_of(@played) }

  claim every method {
    @id == old @id and @timing == old @timing and identical(@opening, old @opening)
  }
  claim if @last_sent is some(last) { last.sender == @id }

  // The first bar begins at 0, and each other as the one before it ends, at that one's own tempo.
  claim 0 == if @played.first() is some(bar) { bar.start } else { @next_bar_line }
  claim every index, bar in @played {
    bar.start + bar.sound.bar_length()
      == if index + 1 < @played.size { @played[index + 1].start } else { @next_bar_line }
  }

  // No bar begins after the latest, so a change that has become safe stays so.
  claim every bar in @played { bar.start <= @played[@played.size - 1].start }

  // A bar sounds like the one before it, but for all its changes' steps, of which the last wins.
  claim every index, bar in @played {
    bar.sound.results_from(@sound_before(index), steps_of(bar.changes))
  }

  // A change that it holds is played on its own bar, and on no other, unless it's a cancel or is
  // called off. Nothing else is played.
  claim every index, bar in @played {
    every change: Change {
      bar.changes.has(change) == (@holds(change) and @should_play(change, index))
    }
  }

  // A change is pending until its first safe bar, and is then booked until its own.
  claim every stamp, change in @pending { change.stamp == stamp }
  claim every change: Change {
    (@pending.get(change.stamp) == change)
      == (@holds(change) and not @has_passed(change.stamp.time))
  }
  claim every number: Int {
    if number > @played.size {
      every change: Change {
        bookings(@booked, number).has(change)
          == (@holds(change) and @is_bar_for(change, number - 1))
      }
    }
  }

  // A cancel counts from its first safe bar onward.
  claim every scene: Text {
    every stamp: Stamp {
      @cancels.stamps(scene).has(stamp) == (@holds_cancel(scene, stamp) and @has_passed(stamp.time))
    }
  }

  // Changes that share a bar are in the order of their stamps, and none is there twice.
  claim every bar in @played { is_in_order(bar.changes) }
  claim every number: Int {
    number <= @played.size or is_in_order(bookings(@booked, number))
  }

pub fn Laptop.new(id: Size, timing: Timing, take opening: Sound) -> Laptop {
  claim result.id == id and result.timing == timing and identical(result.opening.value, old opening)
  claim result.played.is_empty() and result.pending.is_empty() and result.last_sent is none

  Laptop { id, timing, opening: Frozen.of(opening) }
}

// Stamps the performer's own change, and returns the message for every neighbor. It only fails if
// the clock has been set back by more than the wait.
pub fn Laptop.send(edit self, take action: Action, now: Micros, aim: Aim = :unaimed) -> Message {
  claim @played == old @played
  claim if not @has_passed(now) { succeeds }
  claim if succeeds {
    result.hops == 1 and result.change.action == old action and result.change.aim == aim
  }

  claim if succeeds { @pending.get(result.change.stamp) == result.change }
  claim if fails { identical(self, old self) }
  claim every other: Stamp {
    (succeeds and other == result.change.stamp) or @pending.get(other) == (old @pending).get(other)
  }

  claim if succeeds and not (old @pending).has(result.change.stamp) {
    @has_gained(old self, result.change)
  }

  // The stamp is this laptop's, by its clock, and comes after the one before.
  claim if succeeds {
    @last_sent == result.change.stamp and result.change.stamp.sender == @id
  }

  claim if succeeds {
    match old @last_sent {
      some(last) => last < result.change.stamp and result.change.stamp.time == max(now, last.time)
      none => result.change.stamp.time == now
    }
  }

  // Stamps never go backward, even if the clock does, or an older edit could undo a newer one.
  stamp = match @last_sent {
    some(last) => Stamp { time: max(now, last.time), sender: @id, serial: last.serial + 1 }
    none => Stamp { time: now, sender: @id, serial: 0 }
  }

  if @is_past(stamp) { fail Refusal.bar_played }
  @last_sent = stamp
  change = Change { stamp, action, aim }
  @pending[stamp] = change
  @held = proof_only(@held.with_entry(stamp, change))
  Message { change, hops: 1 }
}

// Accepts a copy, and returns the message to relay to every other neighbor.
pub fn Laptop.receive(edit self, message: Message, now: Micros) -> Message {
  spec change = message.change
  spec is_wanted =
    not (old @pending).has(change.stamp) and not (old self).has_passed(change.stamp.time)
  claim succeeds == (is_wanted and @timing.is_timely(now - change.stamp.time, message.hops))
  claim if fails { identical(self, old self) }
  claim if succeeds { result.change == change and result.hops == message.hops + 1 }
  claim if succeeds { @pending.get(change.stamp) == change }
  claim every other: Stamp {
    other == change.stamp or @pending.get(other) == (old @pending).get(other)
  }

  claim if succeeds { @has_gained(old self, change) }
  claim @played == old @played
    and @next_bar_line == old @next_bar_line
    and @last_sent == old @last_sent

  stamp = message.change.stamp
  if @pending.has(stamp) { fail Refusal.duplicate }
  match @timing.judge(now - stamp.time, message.hops) {
    :early => fail Refusal.early
    :late => fail Refusal.late
    :on_time => {}
  }

  if @is_past(stamp) { fail Refusal.bar_played }
  @pending[stamp] = message.change
  @held = proof_only(@held.with_entry(stamp, change))
  Message { change: message.change, hops: message.hops + 1 }
}

// Begins the next bar. Call it when the clock reaches `next_bar_line`.
pub fn Laptop.play_bar(edit self) {
  claim @played.size == (old @played).size + 1

  // No change is lost: each is still held, and so is played if it should be.
  claim every change: Change { @holds(change) == (old self).holds(change) }

  (timing, start, number) = (@timing, @next_bar_line, @played.size + 1)
  last_sound = @sound()
  newly_safe = safe_changes(@pending, timing, start)
  prove @has_booked_nothing_after(newly_safe)

  // Each change that has just become safe is booked for its own bar, or counts as a cancel.
  if not newly_safe.is_empty() {
    book(edit @booked, newly_safe, number, @opening.phrase_length)
    @cancels.gather(newly_safe)
    @pending.retain((stamp, _) => not is_safe(timing, stamp, start))
  }

  // This bar plays what's booked for it, but for the cancels and the launches that they call off.
  var changes = @booked.swap_remove(number) else []
  spec waiting = changes
  if not @cancels.is_empty() {
    @cancels.record_against(changes, edit @cancelled_by)
    @cancels.call_off(edit changes)
  }

  bar = Bar { start, sound: sound_after(last_sound, changes), changes }
  @next_bar_line = start + bar.sound.bar_length()
  @played.push(bar)

  // Why the claims on Laptop still hold. proofs/laptop.stet explains each step.
  prove @counts_safe_cancels()
  prove @knows_what_is_called_off(old self)
  prove @has_placed_safe_changes(old self, newly_safe)
  prove @has_right_earlier_bars(old self)
  prove @has_found_all_for(number - 1, waiting)
  prove @should_play_just(number - 1, @played[number - 1].changes)
}

// What it's playing now.
pub fn Laptop.sound(self) -> Frozen<Sound> {
  if @played.last() is some(bar) { bar.sound } else { @opening }
}

// The number of a change's first safe bar, or of the next bar if that one hasn't begun.
pub fn Laptop.first_safe_bar(self, stamp: Stamp) -> Int {
  @played.partition_point(bar => not is_safe(@timing, stamp, bar.start)) + 1
}

// Whether a change's first safe bar has begun. That also rules out every change that this laptop
// has applied, booked or missed, so it needn't remember them to know a duplicate.
fn Laptop.is_past(self, stamp: Stamp) -> Bool {
  claim result == @has_passed(stamp.time)

  @played.last() is some(bar) and is_safe(@timing, stamp, bar.start)
}

// Whether a change has had time to reach everyone before a bar line. One that might arrive on the
// line itself hasn't.
fn is_safe(timing: Timing, stamp: Stamp, bar_line: Micros) -> Bool {
  stamp.time + timing.wait() < bar_line
}

fn safe_changes(pending: Map<Stamp, Change>, timing: Timing, bar_line: Micros) -> List<Change> {
  spec wait = timing.exact_wait()
  proved require every stamp, change in pending { change.stamp == stamp }
  claim is_in_order(result)
  claim every change in result {
    pending.get(change.stamp) == change and change.stamp.time + wait < bar_line
  }

  claim every stamp, change in pending {
    if stamp.time + wait < bar_line { result.has(change) }
  }

  stamps = pending.keys().filter(stamp => is_safe(timing, stamp, bar_line)).sorted()
  stamps.map(stamp => copy (pending.get(stamp) else panic("it's a key")))
}

// Changes become safe in the order of their stamps, so each bar's bookings stay in that order.
fn book(
  edit booked: Map<Int, List<Change>>,
  changes: [Change],
  first_safe_bar: Int,
  phrase_length: BarCount,
) {
  require first_safe_bar >= 1
  claim every number: Int {
    bookings(booked, number)
      == bookings(old booked, number)
        + changes.filter(change => change.aim.bar_from(first_safe_bar, phrase_length) == number)
  }

  claim every number: Int {
    every change: Change {
      bookings(booked, number).has(change)
        == (bookings(old booked, number).has(change)
          or (changes.has(change) and change.aim.bar_from(first_safe_bar, phrase_length) == number))
    }
  }

  claim every number: Int {
    if is_in_order(bookings(old booked, number))
        and is_in_order(changes)
        and all_precede(bookings(old booked, number), changes) {
      is_in_order(bookings(booked, number))
    }
  }

  for change in changes {
    number = change.aim.bar_from(first_safe_bar, phrase_length) else continue
    booked.get_or_insert(number, []).push(change)
  }
}

// A bar with no changes shares the sound of the one before.
fn sound_after(take sound: Frozen<Sound>, changes: [Change]) -> Frozen<Sound> {
  claim result.results_from(old sound, steps_of(changes))

  for index, change in changes {
    // It has had the steps of each change so far, and `results_from_both` adds the next one's.
    invariant sound.results_from(old sound, steps_of(changes[..index]))

    spec before = sound
    sound.edit_value(it => it.apply(change.action))
    proof music.results_from_both(
      old sound,
      steps_of(changes[..index]),
      before,
      change.action.steps(),
      sound,
    )
  }

  sound
}
