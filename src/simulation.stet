// Plays a set on simulated laptops and links. Only this module knows the true time. The seed
// chooses each message's delay, so messages can overtake each other, and a run can be repeated.
import random
import ./laptop { Laptop, Message, Refusal, Stamp }
import ./music { Action }
import ./network { Neighbor, Network }
import ./setlist { Cue, LaptopTrouble, LinkTrouble, Setlist, Trouble }
import ./timing { Micros, Timing }

// A change that a performer meant to make. It has no stamp if it was never sent.
pub data Attempt { at: Micros, laptop: Size, action: Action, stamp: Stamp? = none }

// Trouble that took a laptop or a link outside its declared bounds, and when it took effect.
pub data Failure { at: Micros, trouble: Trouble }

pub spec fn has_laptop_failed(failures: [Failure], id: Int) -> Bool {
  any failure in failures { failure.trouble is :laptop(failed, _) and failed == id }
}

pub spec fn has_link_failed(failures: [Failure], id: Int) -> Bool {
  any failure in failures { failure.trouble is :link(failed, _) and failed == id }
}

pub type Reception = accepted | refused(Refusal) | link_broken | receiver_dead

// What became of one copy. `age` is how far its stamp was behind the receiver's clock.
pub data Delivery {
  at: Micros,
  from: Size,
  to: Size,
  stamp: Stamp,
  hops: Size,
  age: Micros,
  reception: Reception,
}

pub data Outcome {
  timing: Timing,
  laptops: List<Laptop>,
  attempts: List<Attempt>,
  failures: List<Failure>,
  deliveries: List<Delivery>,  // only if the run was traced
}

// Fails with a Partition, before anything is played, if the set can't be made safe.
pub fn play_set(set: Setlist, seed: u64, is_traced: Bool = false) -> Outcome {
  links = Network(set.names.size, set.links)
  timing = links.timing(set.clock_error, set.tolerance)
  var stage = Stage {
    network: links,
    bars: set.bars,
    is_traced,
    hosts: List.filled_by(set.names.size, id => Host { laptop: Laptop(id, timing, set.opening) }),
    wires: List.filled(set.links.size, Wire {}),
    rng: random.new(seed),
  }

  // Trouble comes first, so that a laptop can die in a send that's cued for the same time.
  for cue in set.cues.sorted_by(cue => (cue.at, cue.event is :perform(_, _))) { stage.cue(cue) }
  for id in 0..stage.hosts.size { stage.set_alarm(id) }
  while stage.hosts.any(host => host.state == :playing) { stage.take_step() }
  laptops = stage.hosts.map(host => host.laptop)
  Outcome {
    timing,
    laptops,
    attempts: stage.attempts,
    failures: stage.failures,
    deliveries: stage.deliveries,
  }
}

// A laptop that has finished its last bar still relays for the others.
type State = playing | finished | dead

// A laptop, with what the simulation knows about it.
type Host {
  laptop: Laptop,
  state: State = :playing,
  clock_offset: Micros = 0,
  alarm: Micros = 0,  // Setting the clock moves this, and leaves a stale step on the agenda.
  lag: Micros = 0,
  dying_reach: List<Size>? = none,  // If it's to die mid-send, the neighbors that get their copy.
}

type Wire { is_broken: Bool = false, lag: Micros = 0 }

type Step =
  | perform(attempt: Size)
  | trouble(Trouble)
  | deliver(from: Size, to: Neighbor, Message)
  | ring_alarm(laptop: Size)

// Steps that are due at the same time go in the order that they were scheduled.
type Scheduled { at: Micros, serial: Size, step: Step }

fn is_sooner(a: Scheduled, b: Scheduled) -> Bool { (a.at, a.serial) < (b.at, b.serial) }

type Stage {
  network: Network,
  bars: Size,
  is_traced: Bool,
  hosts: List<Host>,
  wires: List<Wire>,
  rng: random.Rng,
  now: Micros = 0,
  agenda: Heap<Scheduled> = Heap(),
  scheduled_count: Size = 0,
  attempts: List<Attempt> = [],
  failures: List<Failure> = [],
  deliveries: List<Delivery> = [],
}

fn Stage.clock(self, id: Size) -> Micros { @now + @hosts[id].clock_offset }

fn Stage.cue(edit self, cue: Cue) {
  match cue.event {
    :trouble(trouble) => @schedule(cue.at, :trouble(trouble))
    :perform(laptop, action) => {
      @schedule(cue.at, :perform(@attempts.size))
      @attempts.push(Attempt { at: cue.at, laptop, action })
    }
  }
}

fn Stage.schedule(edit self, at: Micros, take step: Step) {
  @agenda.push(Scheduled { at, serial: @scheduled_count, step }, is_sooner)
  @scheduled_count += 1
}

fn Stage.take_step(edit self) {
  next = @agenda.pop(is_sooner) else panic("a laptop that's playing has an alarm set")
  @now = next.at
  match next.step {
    :perform(attempt) => @perform(attempt)
    :trouble(:laptop(id, trouble)) => @trouble_laptop(id, trouble)
    :trouble(:link(id, trouble)) => @trouble_link(id, trouble)
    :deliver(from, to, message) => @deliver(from, to, message)
    :ring_alarm(id) => @ring_alarm(id)
  }
}

fn Stage.perform(edit self, attempt: Size) {
  id = @attempts[attempt].laptop
  if @hosts[id].state == :dead { return }
  action = @attempts[attempt].action
  message = @hosts[id].laptop.send(action, @clock(id)) catch :bar_played { return }
  @attempts[attempt].stamp = message.change.stamp
  @broadcast(id, message, skip: none)
}

fn Stage.deliver(edit self, from: Size, to: Neighbor, message: Message) {
  reception = @hand_over(from, to, message)
  if not @is_traced { return }
  stamp = message.change.stamp
  age = @clock(to.laptop) - stamp.time
  @deliveries.push(Delivery {
    at: @now,
    from,
    to: to.laptop,
    stamp,
    hops: message.hops,
    age,
    reception,
  })
}

// A link that breaks also loses the messages that are on their way.
fn Stage.hand_over(edit self, from: Size, to: Neighbor, message: Message) -> Reception {
  if @wires[to.link].is_broken { return :link_broken }
  if @hosts[to.laptop].state == :dead { return :receiver_dead }
  relay = @hosts[to.laptop].laptop.receive(message, @clock(to.laptop)) catch refusal {
    return :refused(refusal)
  }

  @broadcast(to.laptop, relay, skip: from)
  :accepted
}

fn Stage.broadcast(edit self, from: Size, message: Message, skip: Size?) {
  var receivers = @network.neighbors[from].filter(neighbor => skip != neighbor.laptop)
  if @hosts[from].dying_reach is some(reach) {
    receivers.retain(neighbor => reach.has(neighbor.laptop))
    @hosts[from].state = :dead
    @record_failure(:laptop(from, :dies_mid_send(receivers.map(neighbor => neighbor.laptop))))
  }

  for to in receivers {
    link = @network.links[to.link]
    delay = @rng.between(link.min_delay, link.max_delay) + @hosts[from].lag + @wires[to.link].lag
    @schedule(@now + delay, :deliver(from, to, message))
  }
}

// Wakes the laptop when its own clock reaches its next bar line, or at once if it's past that.
fn Stage.set_alarm(edit self, id: Size) {
  alarm = max(@now, @hosts[id].laptop.next_bar_line - @hosts[id].clock_offset)
  @hosts[id].alarm = alarm
  @schedule(alarm, :ring_alarm(id))
}

fn Stage.ring_alarm(edit self, id: Size) {
  if @hosts[id].state != :playing or @hosts[id].alarm != @now { return }
  if @hosts[id].laptop.played.size == @bars {
    @hosts[id].state = :finished
    return
  }

  @hosts[id].laptop.play_bar()
  @set_alarm(id)
}

fn Stage.trouble_laptop(edit self, id: Size, trouble: LaptopTrouble) {
  if @hosts[id].state == :dead { return }
  match trouble {
    :dies => {
      @hosts[id].state = :dead
      @record_failure(:laptop(id, trouble))
    }
    :dies_mid_send(reach) => @hosts[id].dying_reach = reach  // It hasn't failed until it sends.
    :lags(lag) => {
      @hosts[id].lag = lag
      if lag > 0 { @record_failure(:laptop(id, trouble)) }
    }
    :sets_clock(offset) => {
      @hosts[id].clock_offset = offset
      @set_alarm(id)
      if offset.abs() > @hosts[id].laptop.timing.clock_error {
        @record_failure(:laptop(id, trouble))
      }
    }
  }
}

fn Stage.trouble_link(edit self, id: Size, trouble: LinkTrouble) {
  match trouble {
    :breaks => @wires[id].is_broken = true
    :lags(lag) => @wires[id].lag = lag
  }

  if trouble != :lags(0) { @record_failure(:link(id, trouble)) }
}

fn Stage.record_failure(edit self, take trouble: Trouble) {
  @failures.push(Failure { at: @now, trouble })
}
