// Why every simulated run follows the rules that promise.stet assumes, and stays within the bounds
// but for the failures that it records.
part of simulation

spec fn Stage.spread(self) -> Spread {
  Spread { timing: @timing, network: @network, now: @now, taken: @taken }
}

// What's true between turns, and of each part of a turn.
spec fn Stage.is_sound(self) -> Bool {
  @spread().follows_the_rules()
    and @has_sound_hosts()
    and @knows_who_works()
    and @has_sound_wires()
    and @has_sound_record()
    and @has_sound_attempts()
    and @takes_only_attempts()
    and @has_sound_mishaps()
    and @has_sound_agenda()
}

spec fn Stage.has_sound_hosts(self) -> Bool {
  @hosts.size == @network.neighbors.size and every id, host in @hosts {
    host.laptop.id == id
      and host.laptop.timing == @timing
      and identical(host.laptop.opening, @hosts[0].laptop.opening)
      and has_taken(@spread(), id, host.laptop)
      and (has_laptop_failed(@failures, id) or @is_working(host))
  }
}

// What's true of a laptop that has no failure on record.
spec fn Stage.is_working(self, host: Host) -> Bool {
  host.state != :dead
    and host.lag == 0
    and @timing.is_good_clock(@now + host.clock_offset, @now)
    and host.laptop.next_bar_line <= host.alarm + host.clock_offset
    and keeps_time(host.laptop, @now)
    and (host.state == :playing
      or (host.laptop.played.size == @bars
        and host.laptop.next_bar_line <= @now + @timing.clock_error))
    and if host.laptop.last_sent is some(last) { last.time <= @now + @timing.clock_error }
}

spec fn Stage.knows_who_works(self) -> Bool {
  every id: Size {
    @working.has(id) == (id < @hosts.size and not has_laptop_failed(@failures, id))
  }
}

spec fn Stage.has_working_laptop(self) -> Bool {
  any id in 0..@hosts.size { not has_laptop_failed(@failures, id) }
}

spec fn Stage.have_working_laptops_finished(self) -> Bool {
  every id, host in @hosts { has_laptop_failed(@failures, id) or host.state == :finished }
}

// Whether it's the same laptop as before, and has sent and accepted nothing since.
spec fn has_only_played(laptop: Laptop, before: Laptop) -> Bool {
  laptop.id == before.id
    and laptop.timing == before.timing
    and identical(laptop.opening, before.opening)
    and laptop.last_sent == before.last_sent
    and every change: Change { laptop.holds(change) == before.holds(change) }
}

spec fn Stage.has_sound_wires(self) -> Bool {
  every id, wire in @wires {
    has_link_failed(@failures, id) or (not wire.is_broken and wire.lag == 0)
  }
}

spec fn Stage.has_sound_record(self) -> Bool {
  every id: Size {
    every stamp: Stamp {
      if @taken.get((id, stamp)) is some(taken) {
        taken.true_time <= @now
          and (has_laptop_failed(@failures, id)
            or @timing.is_good_clock(taken.clock, taken.true_time))
          and (id != stamp.sender
            or (@hosts.get(id)?.laptop.last_sent is some(last) and stamp <= last))
      }
    }
  }
}

spec fn Stage.has_sound_agenda(self) -> Bool {
  is_heap(@agenda.items(), is_sooner)
    and every item in @agenda.items() { @now <= item.at and @is_genuine(item) }
}

spec fn Stage.has_sound_attempts(self) -> Bool {
  every attempt in @attempts {
    if attempt.stamp is some(stamp) {
      stamp.sender == attempt.laptop
        and (has_laptop_failed(@failures, attempt.laptop)
          or @timing.is_good_clock(stamp.time, attempt.at))
        and @taken.get((attempt.laptop, stamp)) is some(sent)
        and sent.action == attempt.action
        and sent.aim == attempt.aim
    }
  }
}

spec fn Stage.takes_only_attempts(self) -> Bool {
  every stamp: Stamp {
    if @taken.get((stamp.sender, stamp)) is some(sent) {
      any attempt in @attempts {
        attempt.laptop == stamp.sender and sent.action == attempt.action and sent.aim == attempt.aim
      }
    }
  }
}

spec fn Stage.attempts_only(self, cues: [Cue]) -> Bool {
  every attempt in @attempts { is_cued(cues, attempt.laptop, attempt.action, attempt.aim) }
}

spec fn Stage.has_sound_mishaps(self) -> Bool {
  accounts_for(@mishaps, @failures, @timing.clock_error) and every id, host in @hosts {
    if host.mid_send_death is some(death) {
      @mishaps.get(death.mishap) is some(mishap)
        and mishap.at <= @now
        and mishap.trouble is :laptop(dying, :dies_mid_send(_))
        and dying == id
    }
  }
}

spec fn Stage.is_genuine(self, item: Scheduled) -> Bool {
  match item.turn {
    :perform(attempt) => @attempts.get(attempt)?.at == item.at
    :release(from, message, _) =>
      @is_copy_from(from, message) and has_laptop_failed(@failures, from)
    :deliver(from, _, message) => @is_copy_from(from, message)
    :trouble(mishap) => @mishaps.get(mishap)?.at == item.at
    :ring_alarm(_) => true
  }
}

// No laptop lies: a copy has the action and the aim that its sender took, and one more hop.
spec fn Stage.is_copy_from(self, from: Size, message: Message) -> Bool {
  @taken.get((from, message.change.stamp)) is some(sent)
    and sent.action == message.change.action
    and sent.aim == message.change.aim
    and sent.hops + 1 == message.hops
}

// Whether `from` took the change just now, and skips only a laptop that has it.
spec fn Stage.is_prompt(self, from: Size, message: Message, skip: Size?) -> Bool {
  @taken.get((from, message.change.stamp))?.true_time == @now
    and if skip is some(id) { @taken.has((id, message.change.stamp)) }
}

spec fn Stage.is_excused(self, from: Size, to: Neighbor) -> Bool {
  has_laptop_failed(@failures, from)
    or has_laptop_failed(@failures, to.laptop)
    or has_link_failed(@failures, to.link)
}

// If `from` has the change, then its copy has crossed the link, or will by the time that it's due.
spec fn Stage.has_relayed(self, from: Size, to: Neighbor, stamp: Stamp) -> Bool {
  sent = @taken.get((from, stamp)) else return true
  @is_excused(from, to) or @spread().has_crossed(stamp, sent, to) or any item in @agenda.items() {
    item.at <= @spread().due(sent, to) and carries(item.turn, from, to, stamp)
  }
}

spec fn carries(turn: Turn, from: Size, to: Neighbor, stamp: Stamp) -> Bool {
  turn is :deliver(sender, receiver, message)
    and sender == from
    and receiver == to
    and message.change.stamp == stamp
}

// Once a copy has been delivered, it has crossed the link, unless it came later than it was due.
spec fn Stage.has_handed_over(self, from: Size, to: Neighbor, stamp: Stamp) -> Bool {
  sent = @taken.get((from, stamp)) else return true
  @is_excused(from, to) or @spread().due(sent, to) < @now or @spread().has_crossed(stamp, sent, to)
}

spec fn Stage.has_relayed_all(self) -> Bool {
  every from, neighbors in @network.neighbors {
    every to in neighbors {
      every stamp: Stamp { @has_relayed(from, to, stamp) }
    }
  }
}

// A working laptop has sent this attempt's change, or it's still on the agenda.
spec fn Stage.is_sent_or_due(self, number: Size) -> Bool {
  attempt = @attempts.get(number) else return true
  attempt.stamp is not none
    or has_laptop_failed(@failures, attempt.laptop)
    or any item in @agenda.items() { item.turn == :perform(number) }
}

spec fn Stage.has_sent_all(self) -> Bool {
  every number: Size { @is_sent_or_due(number) }
}

spec fn Stage.has_cue(self, cue: Cue) -> Bool {
  :perform(laptop, action, aim) = cue.event else return has_mishap(@mishaps, cue)
  any attempt in @attempts {
    attempt.at == cue.at
      and attempt.laptop == laptop
      and attempt.action == action
      and attempt.aim == aim
  }
}

spec fn Stage.is_same_show(self, before: Stage) -> Bool {
  identical(@network, before.network)
    and @timing == before.timing
    and @bars == before.bars
    and @hosts.size == before.hosts.size
    and (@hosts.size == 0 or identical(@hosts[0].laptop.opening, before.hosts[0].laptop.opening))
    and (every number, mishap in before.mishaps {
      @mishaps.get(number) is some(kept)
        and identical(kept, Mishap { ..mishap, has_happened: kept.has_happened })
    })
    and every number, attempt in before.attempts {
      @attempts.get(number) is some(kept)
        and kept.at == attempt.at
        and kept.laptop == attempt.laptop
        and kept.action == attempt.action
        and kept.aim == attempt.aim
    }
}

// What each part of a turn claims: the stage is still sound, and nothing that was owed is dropped.
spec fn Stage.carries_on_from(self, before: Stage) -> Bool {
  @is_sound()
    and @is_same_show(before)
    and @now == before.now
    and @keeps_record(before)
    and (every number: Size {
      if before.is_sent_or_due(number) { @is_sent_or_due(number) }
    })
    and every from, neighbors in @network.neighbors {
      every to in neighbors {
        every stamp: Stamp {
          if before.has_relayed(from, to, stamp) { @has_relayed(from, to, stamp) }
        }
      }
    }
}

spec fn Stage.keeps_record(self, before: Stage) -> Bool {
  every id: Size {
    every stamp: Stamp {
      if before.taken.get((id, stamp)) is some(taken) { @taken.get((id, stamp)) == taken }
    }
  }
}

proof fn schedules_a_copy(
  before: Stage,
  after: Stage,
  from: Size,
  to: Neighbor,
  message: Message,
  at: Int,
) {
  require before.is_sound(), before.is_copy_from(from, message), before.now <= at
  require identical(after, Stage {
    ..before,
    agenda: after.agenda,
    scheduled_count: after.scheduled_count,
  })

  require is_heap(after.agenda.items(), is_sooner)
  require every item: Scheduled {
    after.agenda.items().has(item)
      == (before.agenda.items().has(item)
        or item
          == Scheduled { at, serial: before.scheduled_count, turn: :deliver(from, to, message) })
  }

  claim after.carries_on_from(before)
}

proof fn explain_refusal(stage: Stage, from: Size, to: Neighbor, message: Message) {
  require stage.is_sound(), stage.is_copy_from(from, message), to.laptop < stage.hosts.size

  spec host = stage.hosts[to.laptop]
  spec stamp = message.change.stamp
  spec clock = stage.now + host.clock_offset

  require host.laptop.pending.has(stamp)
    or host.laptop.has_passed(stamp.time)
    or not stage.timing.is_timely(clock - stamp.time, message.hops)

  claim stage.has_handed_over(from, to, stamp)

  if host.laptop.pending.get(stamp) is some(change) {
    prove host.laptop.holds(change)
  } else if not stage.is_excused(from, to) {
    spec crossing = Crossing {
      true_time: stage.now,
      clock,
      last_bar_line: stage.now + stage.timing.clock_error,
    }

    prove is_refused(stage.timing, stamp, message.hops, crossing)
  }
}

// When the set ends, the run is one that promise.stet covers.
proof fn ends_agreed(stage: Stage, laptops: [Laptop], cues: [Cue]) {
  require stage.has_sent_all(), every cue in cues { stage.has_cue(cue) }
  require stage.is_sound(), stage.has_relayed_all(), stage.have_working_laptops_finished()
  require identical(laptops, stage.hosts.map(host => host.laptop))
  require every link in stage.network.links { link.max_delay <= stage.timing.slowest_link }
  claim every damage: Damage {
    if is_damage_of(damage, stage.failures)
        and damage.laptops.size <= stage.timing.failed_laptops
        and stage.network.survives(damage, stage.timing.slowest_route) {
      played_alike(laptops, damage, stage.bars)
        and every cue in cues { is_played(cue, laptops, damage) }
    }
  } by {
    prove stage.spread().has_good_clocks(damage)
    prove stage.spread().has_good_links(damage)
    prove is_fair_run(stage.spread(), damage, laptops)
    prove every cue in cues { is_played(cue, laptops, damage) } by {
      plays_cue(stage, laptops, damage, cue)
    }

    prove every one, ours in laptops {
      every other, theirs in laptops {
        if not damage.laptops.has(one) and not damage.laptops.has(other) {
          ours.played.size == stage.bars and ours.played == theirs.played
        }
      }
    } by {
      every_bar_is_the_same(stage.spread(), damage, laptops, one, other)
    }
  }
}

proof fn plays_cue(stage: Stage, laptops: [Laptop], damage: Damage, cue: Cue) {
  require stage.is_sound(),
    stage.has_sent_all(),
    stage.has_cue(cue),
    stage.have_working_laptops_finished()
  require identical(laptops, stage.hosts.map(host => host.laptop))
  require is_damage_of(damage, stage.failures), is_fair_run(stage.spread(), damage, laptops)
  claim is_played(cue, laptops, damage)

  if cue.event is :perform(id, action, aim)
      and stage.spread().is_working(damage, id)
      and stage.attempts.find_where(
        it => it.at == cue.at and it.laptop == id and it.action == action and it.aim == aim
      ) is some(number) {
    prove stage.is_sent_or_due(number) and stage.is_working(stage.hosts[id])
    if stage.attempts[number].stamp is some(stamp) {
      spec change = Change { stamp, action, aim }
      prove every other, laptop in laptops {
        if not damage.laptops.has(other) {
          plays_on_its_bar(laptop, change) and heeds(laptop, change)
        }
      } by {
        is_played_by_all(stage.spread(), damage, laptops, change, id, other)
      }

      prove all_play(change, laptops, damage)
    }
  }
}

proof fn holds_only_cues(stage: Stage, laptops: [Laptop], cues: [Cue]) {
  require stage.is_sound(), stage.attempts_only(cues)
  require identical(laptops, stage.hosts.map(host => host.laptop))
  claim every laptop in laptops { holds_only(laptop, cues) }

  prove every id, laptop in laptops { has_taken(stage.spread(), id, laptop) }
}
