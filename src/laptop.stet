// The rules that each laptop follows. A laptop only ever sees its own clock and the messages that
// reach it, and it never acknowledges one.
//
// A change carries no bar number, since a tempo change that's still on its way could move that bar.
// It's safe once its stamp is more than the wait behind the clock, and at each bar line a laptop
// applies whatever has become safe. Tempo changes go the same way, so laptops that have agreed so
// far also agree on where the next bar line is.
import ./music { Action, Sound }
import ./timing { Micros, Timing }

// Names a change, and gives its place among those that share a bar.
pub data Stamp {
  time: Micros,  // by the sender's clock
  sender: Size,
  serial: Size,  // how many changes the sender had made before
}

Stamp is Ordered

pub data Change { stamp: Stamp, action: Action }

// `hops` is how many links the copy will have crossed when it arrives.
pub data Message { change: Change, hops: Size }

pub data Bar { start: Micros, changes: List<Change>, sound: Frozen<Sound> }

pub type Refusal = early | late | duplicate | bar_played

pub type Laptop {
  pub readonly id: Size,
  pub readonly timing: Timing,
  pub readonly pending: Map<Stamp, Action> = Map(),
  pub readonly played: List<Bar> = [],
  pub readonly sound: Frozen<Sound>,
  pub readonly next_bar_line: Micros = 0,
  last_sent: Stamp? = none,
}
  // A bar that's been played is never revised.
  claim every method { (old @played).is_prefix_of(@played) }

pub fn Laptop.new(id: Size, timing: Timing, take opening: Sound) -> Laptop {
  Laptop { id, timing, sound: Frozen.of(opening) }
}

// Whether a change has had time to reach everyone before a bar line. One that might arrive on the
// line itself hasn't.
pub fn is_safe(timing: Timing, stamp: Stamp, bar_line: Micros) -> Bool {
  stamp.time + timing.wait() < bar_line
}

// Whether a change's first safe bar has begun. That also rules out every change that this laptop
// has applied, so it needn't remember them to know a duplicate.
pub fn Laptop.is_past(self, stamp: Stamp) -> Bool {
  @played.last() is some(bar) and is_safe(@timing, stamp, bar.start)
}

// Stamps the performer's own change, and returns the message for every neighbor. It only fails if
// the clock has been set back by more than the wait.
pub fn Laptop.send(edit self, take action: Action, now: Micros) -> Message {
  // Stamps never go backward, even if the clock does, or an older edit could undo a newer one.
  stamp = match @last_sent {
    some(last) => Stamp { time: max(now, last.time), sender: @id, serial: last.serial + 1 }
    none => Stamp { time: now, sender: @id, serial: 0 }
  }

  if @is_past(stamp) { fail Refusal.bar_played }
  @last_sent = stamp
  @pending[stamp] = action
  Message { change: Change { stamp, action }, hops: 1 }
}

// Accepts a copy, and returns the message to relay to every other neighbor.
pub fn Laptop.receive(edit self, message: Message, now: Micros) -> Message {
  stamp = message.change.stamp
  if @pending.has(stamp) { fail Refusal.duplicate }
  match @timing.judge(now - stamp.time, message.hops) {
    :early => fail Refusal.early
    :late => fail Refusal.late
    :on_time => {}
  }

  if @is_past(stamp) { fail Refusal.bar_played }
  @pending[stamp] = message.change.action
  Message { change: message.change, hops: message.hops + 1 }
}

// Begins the next bar. Call it when the clock reaches `next_bar_line`.
pub fn Laptop.play_bar(edit self) {
  start = @next_bar_line
  timing = @timing
  changes = safe_changes(@pending, timing, start)
  @pending.retain((stamp, _) => not is_safe(timing, stamp, start))
  for change in changes { @sound.edit_value(sound => sound.apply(change.action)) }
  @next_bar_line = start + @sound.bar_length()
  @played.push(Bar { start, changes, sound: @sound })
}

fn safe_changes(pending: Map<Stamp, Action>, timing: Timing, bar_line: Micros) -> List<Change> {
  stamps = pending.keys().filter(stamp => is_safe(timing, stamp, bar_line)).sorted()
  stamps.map(stamp => Change { stamp, action: pending.get(stamp) else panic("it's a key") })
}
