// What's still to happen, in the order of the true time: cues, copies and bar lines.
part of simulation

type Turn =
  | perform(attempt: Size)
  | trouble(mishap: Size)
  | release(from: Size, Message, skip: Size?)  // what a lagging laptop has held back
  | deliver(from: Size, to: Neighbor, Message)
  | ring_alarm(laptop: Size)

// Turns that are due at the same time go in the order that they were scheduled.
type Scheduled { at: Micros, serial: Size, turn: Turn }

fn is_sooner(a: Scheduled, b: Scheduled) -> Bool { (a.at, a.serial) < (b.at, b.serial) }

fn Stage.take_turn(edit self) {
  // Rule 14: no cue or copy has its turn once the working laptops have finished.
  proved require not (@has_working_laptop() and @have_working_laptops_finished())
  proved require @is_sound() and @has_relayed_all() and @has_sent_all()
  claim @is_sound() and @has_relayed_all() and @has_sent_all() and @is_same_show(old self)

  next = @agenda.pop(is_sooner) else panic("a laptop that's playing has an alarm set")
  @now = next.at
  match next.turn {
    :perform(attempt) => @perform(attempt)
    :trouble(mishap) => @cause_trouble(mishap)
    :release(from, message, skip) => @release(from, message, skip)
    :deliver(from, to, message) => @deliver(from, to, message)
    :ring_alarm(id) => @ring_alarm(id)
  }
}

fn Stage.cue(edit self, cue: Cue) {
  proved require @is_sound() and @now == 0
  claim @carries_on_from(old self) and @has_cue(cue)

  match cue.event {
    :trouble(trouble, wording) => {
      @schedule(cue.at, :trouble(@mishaps.size))
      @mishaps.push(Mishap { at: cue.at, trouble, wording })
    }
    :perform(laptop, action, aim) => {
      @schedule(cue.at, :perform(@attempts.size))
      @attempts.push(Attempt { at: cue.at, laptop, action, aim })
    }
  }
}

fn Stage.schedule(edit self, at: Micros, take turn: Turn) {
  proved require is_heap(@agenda.items(), is_sooner)
  claim is_heap(@agenda.items(), is_sooner)
  claim every item: Scheduled {
    @agenda.items().has(item)
      == ((old @agenda).items().has(item)
        or item == Scheduled { at, serial: old @scheduled_count, turn: old turn })
  }

  claim identical(self, Stage { ..old self, agenda: @agenda, scheduled_count: @scheduled_count })

  @agenda.push(Scheduled { at, serial: @scheduled_count, turn }, is_sooner)
  @scheduled_count += 1
}

// Wakes the laptop when its own clock reaches its next bar line, or at once if it's past that.
fn Stage.set_alarm(edit self, id: Size) {
  proved require is_heap(@agenda.items(), is_sooner)
  claim if (old self).is_sound() { @carries_on_from(old self) }

  alarm = max(@now, @hosts[id].laptop.next_bar_line - @hosts[id].clock_offset)
  @hosts[id].alarm = alarm
  @schedule(alarm, :ring_alarm(id))
}

fn Stage.ring_alarm(edit self, id: Size) {
  proved require @is_sound()
  claim @carries_on_from(old self)

  if @hosts[id].state != :playing or @hosts[id].alarm != @now { return }
  if @hosts[id].laptop.played.size == @bars {
    @hosts[id].state = :finished
    return
  }

  @hosts[id].laptop.play_bar()
  @set_alarm(id)

  prove has_taken(@spread(), id, @hosts[id].laptop)
  prove @has_sound_hosts()
  prove @has_sound_agenda()  // Without this step, the proof takes a minute.
  prove every item in (old @agenda).items() { @agenda.items().has(item) }
}
