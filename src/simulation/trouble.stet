// What a trouble cue does to a laptop or a link, and how it goes on record.
part of simulation

fn Stage.trouble_laptop(edit self, mishap: Size, id: Size, trouble: LaptopTrouble) {
  proved require @is_sound() and @is_cued_for_now(mishap, :laptop(id, trouble))
  claim @carries_on_from(old self)

  if @hosts[id].state == :dead { return }
  match trouble {
    :dies => {
      @hosts[id].state = :dead
      @record_failure(:laptop(id, trouble))
    }
    :dies_mid_send(reach) => {
      @hosts[id].mid_send_death = MidSendDeath { mishap, reach }
      return  // Nothing happens until it sends.
    }
    :lags(lag) => {
      @hosts[id].lag = lag
      if lag > 0 { @record_failure(:laptop(id, trouble)) }
    }
    :sets_clock(offset) => {
      @hosts[id].clock_offset = offset
      @set_alarm(id)
      if offset.abs() > @timing.clock_error { @record_failure(:laptop(id, trouble)) }
    }
  }

  @mishaps[mishap].has_happened = true
}

fn Stage.trouble_link(edit self, mishap: Size, id: Size, trouble: LinkTrouble) {
  proved require @is_sound() and @is_cued_for_now(mishap, :link(id, trouble))
  claim @carries_on_from(old self)

  match trouble {
    :breaks => @wires[id].is_broken = true
    :lags(lag) => @wires[id].lag = lag
  }

  if trouble != :lags(0) { @record_failure(:link(id, trouble)) }
  @mishaps[mishap].has_happened = true
}

fn Stage.record_failure(edit self, take trouble: Trouble) {
  if trouble is :laptop(id, _) { @working.swap_remove(id) }
  @failures.push(Failure { at: @now, trouble })
}
