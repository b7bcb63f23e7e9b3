// Plays a set on simulated laptops and links. Only this module knows the true time. The seed
// chooses each message's delay, so messages can overtake each other, and a run can be repeated.
part proofs/simulation

import random
import ./agreement { Acceptance, Crossing, Spread, is_refused, may_refuse }
import ./guarantees {
  accounts_for, all_play, has_laptop_failed, has_link_failed, has_mishap, holds_only, is_cued,
  is_damage_of, is_played, played_alike, plays_only,
}
import ./laptop { Change, Laptop, Message, Stamp }
import ./music { Action }
import ./network { Damage, Neighbor, Network, is_slowest_link }
import ./outcome { Attempt, Delivery, Failure, Mishap, Outcome, Reception }
import ./promise {
  every_bar_is_the_same, has_taken, heeds, is_fair_run, is_played_by_all, keeps_time,
  plays_on_its_bar,
}
import ./setlist { Cue, LaptopTrouble, LinkTrouble, Setlist, Span, Trouble }
import ./timing { Micros, Timing }

// Fails with a Partition, before anything is played, if the set can't be made safe.
pub fn play_set(set: Setlist, seed: u64, is_traced: Bool = false) -> Outcome {
  claim if succeeds {
    result.laptops.size == set.names.size
      and result.timing.clock_error == set.clock_error
      and every laptop in result.laptops {
        laptop.timing == result.timing and laptop.opening.value == set.opening
      }
  }

  // Rule 8: the wait allows for no more failed laptops, and no slower link, than the set declares.
  claim if succeeds {
    result.timing.failed_laptops == set.tolerance.laptops
      and is_slowest_link(result.timing.slowest_link, set.links)
  }

  // Rule 5: a set is only played if no tolerated failures could cut it.
  claim if succeeds {
    every damage: Damage {
      if damage.is_within(set.tolerance) {
        Network(set.names.size, set.links).survives(damage, result.timing.slowest_route)
      }
    }
  }

  // Rule 1, of every run whose failures stay within the tolerance.
  claim if succeeds {
    every damage: Damage {
      if is_damage_of(damage, result.failures) and damage.is_within(set.tolerance) {
        played_alike(result.laptops, damage, set.bars)
          and every cue in set.cues { is_played(cue, result.laptops, damage) }
      }
    }
  }

  // Rule 9: whatever fails, a laptop only plays what was cued, with all its steps and its aim.
  claim if succeeds {
    every laptop in result.laptops { plays_only(laptop, set.cues) }
  }

  // Nor is a launch called off by a cancel that nobody cued.
  claim if succeeds {
    every laptop in result.laptops { holds_only(laptop, set.cues) }
  }

  // Rule 12: no trouble cue is lost, and what's said to have happened agrees with the failures.
  claim if succeeds {
    accounts_for(result.mishaps, result.failures, set.clock_error)
      and every cue in set.cues { has_mishap(result.mishaps, cue) }
  }

  links = Network(set.names.size, set.links)
  timing = links.timing(set.clock_error, set.tolerance)
  var stage = Stage {
    network: links,
    timing,
    bars: set.bars,
    is_traced,
    hosts: List.filled_by(set.names.size, id => Host { laptop: Laptop(id, timing, set.opening) }),
    working: Set.of(List.filled_by(set.names.size, id => Size(id))),
    wires: List.filled(set.links.size, Wire {}),
    rng: random.new(seed),
  }

  // Trouble comes first, so that a laptop can die in a send that's cued for the same time.
  cues = set.cues.sorted_by(cue => (cue.at, cue.event is :perform(_, _, _)))
  spec empty = stage
  for index, cue in cues {
    invariant stage.carries_on_from(empty) and every done in cues[..index] { stage.has_cue(done) }
    invariant stage.attempts_only(set.cues)

    stage.cue(cue)
  }

  spec cued = stage
  for id in 0..stage.hosts.size {
    invariant stage.carries_on_from(cued) and stage.attempts_only(set.cues)

    stage.set_alarm(id)
  }

  while not stage.has_ended() {
    // The rules have been followed so far, and each copy or change that's owed is on the agenda.
    invariant stage.is_sound() and stage.has_relayed_all() and stage.has_sent_all()
    invariant stage.attempts_only(set.cues)

    stage.take_turn()
  }

  stage.play_out()
  laptops = stage.hosts.map(host => host.laptop)
  proof ends_agreed(stage, laptops, set.cues)
  proof plays_only_cues(stage, laptops, set.cues)
  stage.trace_unfinished()
  Outcome {
    timing,
    laptops,
    attempts: stage.attempts,
    mishaps: stage.mishaps,
    failures: stage.failures,
    deliveries: stage.deliveries,
  }
}

// A laptop that has finished its last bar still relays for the others.
type State = playing | finished | dead

// A laptop, with what the simulation knows about it.
type Host {
  laptop: Laptop,
  state: State = :playing,
  clock_offset: Micros = 0,
  alarm: Micros = 0,  // Setting the clock moves this, and leaves a stale turn on the agenda.
  lag: Span = 0,
  mid_send_death: MidSendDeath? = none,
}

// The cue that a laptop's next send will set off, and the neighbors that get their copy.
type MidSendDeath { mishap: Size, reach: List<Size> }

type Wire { is_broken: Bool = false, lag: Span = 0 }

type Turn =
  | perform(attempt: Size)
  | trouble(mishap: Size)
  | release(from: Size, Message, skip: Size?)  // what a lagging laptop has held back
  | deliver(from: Size, to: Neighbor, Message)
  | ring_alarm(laptop: Size)

// Turns that are due at the same time go in the order that they were scheduled.
type Scheduled { at: Micros, serial: Size, turn: Turn }

fn is_sooner(a: Scheduled, b: Scheduled) -> Bool { (a.at, a.serial) < (b.at, b.serial) }

type Stage {
  network: Network,
  timing: Timing,
  bars: Size,
  is_traced: Bool,
  hosts: List<Host>,
  working: Set<Size>,  // the laptops that have no failure on record
  wires: List<Wire>,
  rng: random.Rng,
  now: Micros = 0,
  agenda: Heap<Scheduled> = Heap(),
  scheduled_count: Size = 0,
  attempts: List<Attempt> = [],
  mishaps: List<Mishap> = [],
  failures: List<Failure> = [],
  deliveries: List<Delivery> = [],

  // When each laptop sent or accepted each change. Only proofs/simulation.stet reads it.
  taken: ProofOnly<SpecMap<(Size, Stamp), Acceptance>> = proof_only(SpecMap()),
}

fn Stage.clock(self, id: Size) -> Micros { @now + @hosts[id].clock_offset }

fn Stage.cue(edit self, cue: Cue) {
  proved require @is_sound() and @now == 0
  claim @carries_on_from(old self) and @has_cue(cue)

  match cue.event {
    :trouble(trouble, wording) => {
      @schedule(cue.at, :trouble(@mishaps.size))
      @mishaps.push(Mishap { at: cue.at, trouble, wording })
    }
    :perform(laptop, action, aim) => {
      @schedule(cue.at, :perform(@attempts.size))
      @attempts.push(Attempt { at: cue.at, laptop, action, aim })
    }
  }
}

fn Stage.schedule(edit self, at: Micros, take turn: Turn) {
  proved require is_heap(@agenda.items(), is_sooner)
  claim is_heap(@agenda.items(), is_sooner)
  claim every item: Scheduled {
    @agenda.items().has(item)
      == ((old @agenda).items().has(item)
        or item == Scheduled { at, serial: old @scheduled_count, turn: old turn })
  }

  claim identical(self, Stage { ..old self, agenda: @agenda, scheduled_count: @scheduled_count })

  @agenda.push(Scheduled { at, serial: @scheduled_count, turn }, is_sooner)
  @scheduled_count += 1
}

// A failed laptop only keeps the set open if none is working.
fn Stage.has_ended(self) -> Bool {
  proved require @knows_who_works()
  claim if result { @have_working_laptops_finished() }
  claim if @has_working_laptop() and @have_working_laptops_finished() { result }

  if @working.is_empty() { return @hosts.all(host => host.state != :playing) }
  @working.all(id => @hosts[id].state == :finished)
}

// After the set's end, each living laptop that's behind plays the rest with what it holds.
fn Stage.play_out(edit self) {
  proved require @is_sound() and @have_working_laptops_finished()
  claim @carries_on_from(old self) and @have_working_laptops_finished()

  // Rule 14: nothing more fails, or is sent.
  claim identical(self, Stage { ..old self, hosts: @hosts })

  for edit host in @hosts {
    if host.state == :playing { play_until(edit host.laptop, @bars) }
  }
}

fn play_until(edit laptop: Laptop, bars: Size) {
  claim laptop.played.size >= bars and has_only_played(laptop, old laptop)

  while laptop.played.size < bars { laptop.play_bar() }
}

fn Stage.take_turn(edit self) {
  // Rule 14: no cue or copy has its turn once the working laptops have finished.
  proved require not (@has_working_laptop() and @have_working_laptops_finished())
  proved require @is_sound() and @has_relayed_all() and @has_sent_all()
  claim @is_sound() and @has_relayed_all() and @has_sent_all() and @is_same_show(old self)

  next = @agenda.pop(is_sooner) else panic("a laptop that's playing has an alarm set")
  @now = next.at
  match next.turn {
    :perform(attempt) => @perform(attempt)
    :trouble(mishap) => match @mishaps[mishap].trouble {
      :laptop(id, trouble) => @trouble_laptop(mishap, id, trouble)
      :link(id, trouble) => @trouble_link(mishap, id, trouble)
    }
    :release(from, message, skip) => @release(from, message, skip)
    :deliver(from, to, message) => @deliver(from, to, message)
    :ring_alarm(id) => @ring_alarm(id)
  }
}

fn Stage.perform(edit self, attempt: Size) {
  proved require @is_sound() and @attempts.get(attempt)?.at == @now
  claim @carries_on_from(old self) and @is_sent_or_due(attempt)

  id = @attempts[attempt].laptop
  if @hosts[id].state == :dead { return }
  action = @attempts[attempt].action
  aim = @attempts[attempt].aim
  message = @hosts[id].laptop.send(action, @clock(id), aim) catch :bar_played { return }
  @attempts[attempt].stamp = message.change.stamp
  spec sent = Acceptance {
    action,
    aim,
    true_time: @now,
    clock: message.change.stamp.time,
    hops: 0,
    from: id,
  }

  prove not @taken.has((id, message.change.stamp))
  @taken = proof_only(@taken.with_entry((id, message.change.stamp), sent))
  @pass_on(id, message, skip: none)
}

fn Stage.deliver(edit self, from: Size, to: Neighbor, message: Message) {
  proved require @is_sound() and @is_copy_from(from, message)
  claim @carries_on_from(old self) and @has_handed_over(from, to, message.change.stamp)

  reception = @hand_over(from, to, message)
  @trace_copy(from, to, message, reception)
}

fn Stage.trace_copy(edit self, from: Size, to: Neighbor, message: Message, reception: Reception) {
  if not @is_traced { return }
  stamp = message.change.stamp
  age = @clock(to.laptop) - stamp.time
  @deliveries.push(Delivery {
    at: @now,
    from,
    to: to.laptop,
    stamp,
    hops: message.hops,
    age,
    reception,
  })
}

// Accounts for a message that its laptop held back, and never sent.
fn Stage.trace_unsent(edit self, from: Size, message: Message, skip: Size?) {
  reception: Reception = if @hosts[from].state == :dead { :sender_dead } else { :held_back }
  for to in @receivers(from, skip) { @trace_copy(from, to, message, reception) }
}

// Accounts for the copies that are left on the agenda when the set ends.
fn Stage.trace_unfinished(edit self) {
  while @agenda.pop(is_sooner) is some(next) {
    match next.turn {
      :release(from, message, skip) => @trace_unsent(from, message, skip)
      :deliver(from, to, message) => {
        reception: Reception = if @wires[to.link].is_broken { :link_broken } else { :on_its_way }
        @trace_copy(from, to, message, reception)
      }
      :perform(_) | :trouble(_) | :ring_alarm(_) => {}
    }
  }
}

// A link that breaks also loses the messages that are on their way.
fn Stage.hand_over(edit self, from: Size, to: Neighbor, message: Message) -> Reception {
  proved require @is_sound() and @is_copy_from(from, message)
  claim @carries_on_from(old self) and @has_handed_over(from, to, message.change.stamp)

  if @wires[to.link].is_broken { return :link_broken }
  if @hosts[to.laptop].state == :dead { return :receiver_dead }
  relay = @hosts[to.laptop].laptop.receive(message, @clock(to.laptop)) catch refusal {
    proof explain_refusal(self, from, to, message)
    return :refused(refusal)
  }

  spec change = message.change
  spec taken = Acceptance {
    action: change.action,
    aim: change.aim,
    true_time: @now,
    clock: @clock(to.laptop),
    hops: message.hops,
    from,
  }

  prove not @taken.has((to.laptop, change.stamp))
  @taken = proof_only(@taken.with_entry((to.laptop, change.stamp), taken))
  @pass_on(to.laptop, relay, skip: from)
  :accepted
}

// Sends a change that the laptop has just made or accepted, or holds it back if the laptop lags.
fn Stage.pass_on(edit self, from: Size, message: Message, skip: Size?) {
  proved require @is_sound() and @is_copy_from(from, message) and @is_prompt(from, message, skip)
  claim @carries_on_from(old self) and identical(@taken, old @taken)
  claim every to in @network.neighbors[from] { @has_relayed(from, to, message.change.stamp) }

  lag = @hosts[from].lag
  if lag == 0 {
    @broadcast(from, message, skip)
  } else {
    @schedule(@now + lag, :release(from, message, skip))
  }
}

fn Stage.release(edit self, from: Size, message: Message, skip: Size?) {
  proved require @is_sound() and @is_copy_from(from, message) and has_laptop_failed(@failures, from)
  claim @carries_on_from(old self)

  if @hosts[from].state == :dead {
    @trace_unsent(from, message, skip)
  } else {
    @broadcast(from, message, skip)
  }
}

fn Stage.receivers(self, from: Size, skip: Size?) -> List<Neighbor> {
  @network.neighbors[from].filter(neighbor => skip != neighbor.laptop)
}

fn Stage.broadcast(edit self, from: Size, message: Message, skip: Size?) {
  proved require @is_sound() and @is_copy_from(from, message)
  proved require has_laptop_failed(@failures, from) or @is_prompt(from, message, skip)
  claim @carries_on_from(old self) and identical(@taken, old @taken)
  claim every to in @network.neighbors[from] { @has_relayed(from, to, message.change.stamp) }

  var receivers = @receivers(from, skip)
  if @hosts[from].mid_send_death is some(death) {
    receivers.retain(neighbor => death.reach.has(neighbor.laptop))
    @mishaps[death.mishap].has_happened = true
    @hosts[from].state = :dead
    @record_failure(:laptop(from, :dies_mid_send(receivers.map(neighbor => neighbor.laptop))))
  }

  for index, to in receivers {
    invariant @carries_on_from(old self) and identical(@taken, old @taken)
    invariant every done in receivers[..index] { @has_relayed(from, done, message.change.stamp) }

    link = @network.links[to.link]
    delay = @rng.between(link.min_delay, link.max_delay) + @wires[to.link].lag
    spec before = self
    @schedule(@now + delay, :deliver(from, to, message))
    proof schedules_a_copy(before, self, from, to, message, @now + delay)
  }
}

// Wakes the laptop when its own clock reaches its next bar line, or at once if it's past that.
fn Stage.set_alarm(edit self, id: Size) {
  proved require is_heap(@agenda.items(), is_sooner)
  claim if (old self).is_sound() { @carries_on_from(old self) }

  alarm = max(@now, @hosts[id].laptop.next_bar_line - @hosts[id].clock_offset)
  @hosts[id].alarm = alarm
  @schedule(alarm, :ring_alarm(id))
}

fn Stage.ring_alarm(edit self, id: Size) {
  proved require @is_sound()
  claim @carries_on_from(old self)

  if @hosts[id].state != :playing or @hosts[id].alarm != @now { return }
  if @hosts[id].laptop.played.size == @bars {
    @hosts[id].state = :finished
    return
  }

  @hosts[id].laptop.play_bar()
  @set_alarm(id)

  prove has_taken(@spread(), id, @hosts[id].laptop)
  prove @has_sound_hosts()
  prove @has_sound_agenda()  // Without this step, the proof takes a minute.
  prove every item in (old @agenda).items() { @agenda.items().has(item) }
}

fn Stage.trouble_laptop(edit self, mishap: Size, id: Size, trouble: LaptopTrouble) {
  proved require @is_sound() and @is_cued_for_now(mishap, :laptop(id, trouble))
  claim @carries_on_from(old self)

  if @hosts[id].state == :dead { return }
  match trouble {
    :dies => {
      @hosts[id].state = :dead
      @record_failure(:laptop(id, trouble))
    }
    :dies_mid_send(reach) => {
      @hosts[id].mid_send_death = MidSendDeath { mishap, reach }
      return  // Nothing happens until it sends.
    }
    :lags(lag) => {
      @hosts[id].lag = lag
      if lag > 0 { @record_failure(:laptop(id, trouble)) }
    }
    :sets_clock(offset) => {
      @hosts[id].clock_offset = offset
      @set_alarm(id)
      if offset.abs() > @timing.clock_error { @record_failure(:laptop(id, trouble)) }
    }
  }

  @mishaps[mishap].has_happened = true
}

fn Stage.trouble_link(edit self, mishap: Size, id: Size, trouble: LinkTrouble) {
  proved require @is_sound() and @is_cued_for_now(mishap, :link(id, trouble))
  claim @carries_on_from(old self)

  match trouble {
    :breaks => @wires[id].is_broken = true
    :lags(lag) => @wires[id].lag = lag
  }

  if trouble != :lags(0) { @record_failure(:link(id, trouble)) }
  @mishaps[mishap].has_happened = true
}

fn Stage.record_failure(edit self, take trouble: Trouble) {
  if trouble is :laptop(id, _) { @working.swap_remove(id) }
  @failures.push(Failure { at: @now, trouble })
}
