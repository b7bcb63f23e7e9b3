// A change's way from its performer, over the links, to each laptop that accepts and relays it.
part of simulation

fn Stage.perform(edit self, attempt: Size) {
  proved require @is_sound() and @attempts.get(attempt)?.at == @now
  claim @carries_on_from(old self) and @is_sent_or_due(attempt)

  id = @attempts[attempt].laptop
  if @hosts[id].state == :dead { return }
  action = @attempts[attempt].action
  aim = @attempts[attempt].aim
  message = @hosts[id].laptop.send(action, @clock(id), aim) catch :bar_played { return }
  @attempts[attempt].stamp = message.change.stamp
  spec sent = Acceptance {
    action,
    aim,
    true_time: @now,
    clock: message.change.stamp.time,
    hops: 0,
    from: id,
  }

  prove not @taken.has((id, message.change.stamp))
  @taken = proof_only(@taken.with_entry((id, message.change.stamp), sent))
  @pass_on(id, message, skip: none)
}

// Sends a change that the laptop has just made or accepted, or holds it back if the laptop lags.
fn Stage.pass_on(edit self, from: Size, message: Message, skip: Size?) {
  proved require @is_sound() and @is_copy_from(from, message) and @is_prompt(from, message, skip)
  claim @carries_on_from(old self) and identical(@taken, old @taken)
  claim every to in @network.neighbors[from] { @has_relayed(from, to, message.change.stamp) }

  lag = @hosts[from].lag
  if lag == 0 {
    @broadcast(from, message, skip)
  } else {
    @schedule(@now + lag, :release(from, message, skip))
  }
}

fn Stage.release(edit self, from: Size, message: Message, skip: Size?) {
  proved require @is_sound() and @is_copy_from(from, message) and has_laptop_failed(@failures, from)
  claim @carries_on_from(old self)

  if @hosts[from].state == :dead {
    @trace_unsent(from, message, skip)
  } else {
    @broadcast(from, message, skip)
  }
}

fn Stage.broadcast(edit self, from: Size, message: Message, skip: Size?) {
  proved require @is_sound() and @is_copy_from(from, message)
  proved require has_laptop_failed(@failures, from) or @is_prompt(from, message, skip)
  claim @carries_on_from(old self) and identical(@taken, old @taken)
  claim every to in @network.neighbors[from] { @has_relayed(from, to, message.change.stamp) }

  var receivers = @receivers(from, skip)
  if @hosts[from].mid_send_death is some(death) {
    receivers.retain(neighbor => death.reach.has(neighbor.laptop))
    @hosts[from].state = :dead
    @record_trouble(death.mishap, sent_to: receivers.map(neighbor => neighbor.laptop))

    // The failure is this laptop's, which excuses the copies that it didn't send.
    prove has_laptop_failed(@failures, from)
    prove @knows_who_works() and @has_sound_hosts()
    prove @has_sound_mishaps()
  }

  for index, to in receivers {
    invariant @carries_on_from(old self) and identical(@taken, old @taken)
    invariant every done in receivers[..index] { @has_relayed(from, done, message.change.stamp) }

    link = @network.links[to.link]
    delay = @rng.between(link.min_delay, link.max_delay) + @wires[to.link].lag
    spec before = self
    @schedule(@now + delay, :deliver(from, to, message))
    proof schedules_a_copy(before, self, from, to, message, @now + delay)
  }
}

fn Stage.receivers(self, from: Size, skip: Size?) -> List<Neighbor> {
  @network.neighbors[from].filter(neighbor => skip != neighbor.laptop)
}

fn Stage.deliver(edit self, from: Size, to: Neighbor, message: Message) {
  proved require @is_sound() and @is_copy_from(from, message)
  claim @carries_on_from(old self) and @has_handed_over(from, to, message.change.stamp)

  reception = @hand_over(from, to, message)
  @trace_copy(from, to, message, reception)
}

// A link that breaks also loses the messages that are on their way.
fn Stage.hand_over(edit self, from: Size, to: Neighbor, message: Message) -> Reception {
  proved require @is_sound() and @is_copy_from(from, message)
  claim @carries_on_from(old self) and @has_handed_over(from, to, message.change.stamp)

  if @wires[to.link].is_broken { return :link_broken }
  if @hosts[to.laptop].state == :dead { return :receiver_dead }
  relay = @hosts[to.laptop].laptop.receive(message, @clock(to.laptop)) catch refusal {
    proof explain_refusal(self, from, to, message)
    return :refused(refusal)
  }

  spec change = message.change
  spec taken = Acceptance {
    action: change.action,
    aim: change.aim,
    true_time: @now,
    clock: @clock(to.laptop),
    hops: message.hops,
    from,
  }

  prove not @taken.has((to.laptop, change.stamp))
  @taken = proof_only(@taken.with_entry((to.laptop, change.stamp), taken))
  @pass_on(to.laptop, relay, skip: from)
  :accepted
}
