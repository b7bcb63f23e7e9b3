// What a trouble cue does to a laptop or a link, and how it goes on record.
part of simulation

fn Stage.cause_trouble(edit self, mishap: Size) {
  proved require @is_sound() and @mishaps.get(mishap)?.at == @now
  claim @carries_on_from(old self)

  match @mishaps[mishap].trouble {
    :laptop(id, _) if @hosts[id].state == :dead => return
    :laptop(id, :dies) => @hosts[id].state = :dead
    :laptop(id, :dies_mid_send(reach)) => {
      @hosts[id].mid_send_death = MidSendDeath { mishap, reach }
      return  // Nothing happens until `broadcast` sets it off.
    }
    :laptop(id, :lags(lag)) => @hosts[id].lag = lag
    :laptop(id, :sets_clock(offset)) => {
      @hosts[id].clock_offset = offset
      @set_alarm(id)
    }
    :link(id, :breaks) => @wires[id].is_broken = true
    :link(id, :lags(lag)) => @wires[id].lag = lag
  }

  @record_trouble(mishap)
}

// All trouble that takes effect goes on record here. `sent_to` is for a mid-send death.
fn Stage.record_trouble(edit self, mishap: Size, take sent_to: List<Size> = []) {
  @mishaps[mishap].has_happened = true
  trouble = @mishaps[mishap].trouble
  if not is_failure(trouble, @timing.clock_error) { return }
  if trouble is :laptop(id, _) { @working.swap_remove(id) }
  @failures.push(Failure { at: @now, trouble, sent_to })
}

fn is_failure(trouble: Trouble, clock_error: Micros) -> Bool {
  match trouble {
    :laptop(_, :lags(0)) | :link(_, :lags(0)) => false
    :laptop(_, :sets_clock(offset)) => offset.abs() > clock_error
    else => true
  }
}
