// Plays a set on simulated laptops and links. Only this module knows the true time. The seed
// chooses each message's delay, so messages can overtake each other, and a run can be repeated.
import random
import ./laptop { Laptop, Message, Stamp }
import ./music { Action }
import ./network { Neighbor, Network }
import ./setlist { Event, Setlist }
import ./timing { Micros, Timing }

// A change that a performer meant to make. It has no stamp if it was never sent.
pub data Attempt { at: Micros, laptop: Size, action: Action, stamp: Stamp? = none }

pub data Outcome { timing: Timing, laptops: List<Laptop>, attempts: List<Attempt> }

// Fails with a Partition, before anything is played, if the set can't be made safe.
pub fn play_set(set: Setlist, seed: u64) -> Outcome {
  links = Network(set.names.size, set.links)
  timing = links.timing(set.clock_error, set.tolerance)
  var stage = Stage {
    network: links,
    bars: set.bars,
    hosts: List.filled_by(set.names.size, id => Host { laptop: Laptop(id, timing, set.opening) }),
    rng: random.new(seed),
  }

  for cue in set.cues.sorted_by(cue => cue.at) {
    :perform(laptop, action) = cue.event
    stage.schedule(cue.at, :perform(stage.attempts.size))
    stage.attempts.push(Attempt { at: cue.at, laptop, action })
  }

  for id in 0..stage.hosts.size { stage.set_alarm(id) }
  while stage.hosts.any(host => host.state == :playing) { stage.take_step() }
  Outcome { timing, laptops: stage.hosts.map(host => host.laptop), attempts: stage.attempts }
}

// A laptop that has finished its last bar still relays for the others.
type State = playing | finished

// A laptop, with what the simulation knows about it.
type Host { laptop: Laptop, state: State = :playing }

type Step =
  | perform(attempt: Size)
  | deliver(from: Size, to: Neighbor, Message)
  | ring_alarm(laptop: Size)

// Steps that are due at the same time go in the order that they were scheduled.
type Scheduled { at: Micros, serial: Size, step: Step }

fn is_sooner(a: Scheduled, b: Scheduled) -> Bool { (a.at, a.serial) < (b.at, b.serial) }

type Stage {
  network: Network,
  bars: Size,
  hosts: List<Host>,
  rng: random.Rng,
  now: Micros = 0,
  agenda: Heap<Scheduled> = Heap(),
  scheduled_count: Size = 0,
  attempts: List<Attempt> = [],
}

fn Stage.schedule(edit self, at: Micros, take step: Step) {
  @agenda.push(Scheduled { at, serial: @scheduled_count, step }, is_sooner)
  @scheduled_count += 1
}

fn Stage.take_step(edit self) {
  next = @agenda.pop(is_sooner) else panic("a laptop that's playing has an alarm set")
  @now = next.at
  match next.step {
    :perform(attempt) => @perform(attempt)
    :deliver(from, to, message) => @deliver(from, to, message)
    :ring_alarm(id) => @ring_alarm(id)
  }
}

fn Stage.perform(edit self, attempt: Size) {
  id = @attempts[attempt].laptop
  message = @hosts[id].laptop.send(@attempts[attempt].action, @now) catch :bar_played { return }
  @attempts[attempt].stamp = message.change.stamp
  @broadcast(id, message, skip: none)
}

fn Stage.deliver(edit self, from: Size, to: Neighbor, message: Message) {
  relay = @hosts[to.laptop].laptop.receive(message, @now) catch _ { return }
  @broadcast(to.laptop, relay, skip: from)
}

fn Stage.broadcast(edit self, from: Size, message: Message, skip: Size?) {
  for to in @network.neighbors[from].filter(neighbor => skip != neighbor.laptop) {
    link = @network.links[to.link]
    delay = @rng.between(link.min_delay, link.max_delay)
    @schedule(@now + delay, :deliver(from, to, message))
  }
}

// Wakes the laptop at its next bar line.
fn Stage.set_alarm(edit self, id: Size) {
  @schedule(@hosts[id].laptop.next_bar_line, :ring_alarm(id))
}

fn Stage.ring_alarm(edit self, id: Size) {
  if @hosts[id].laptop.played.size == @bars {
    @hosts[id].state = :finished
    return
  }

  @hosts[id].laptop.play_bar()
  @set_alarm(id)
}
