// Notes what became of each copy, if the run is traced. Nothing else in a run depends on it.
part of simulation

fn Stage.trace_copy(edit self, from: Size, to: Neighbor, message: Message, reception: Reception) {
  if not @is_traced { return }
  stamp = message.change.stamp
  age = @clock(to.laptop) - stamp.time
  @deliveries.push(Delivery {
    at: @now,
    from,
    to: to.laptop,
    stamp,
    hops: message.hops,
    age,
    reception,
  })
}

// Accounts for a message that its laptop held back, and never sent.
fn Stage.trace_unsent(edit self, from: Size, message: Message, skip: Size?) {
  reception: Reception = if @hosts[from].state == :dead { :sender_dead } else { :held_back }
  for to in @receivers(from, skip) { @trace_copy(from, to, message, reception) }
}

// Accounts for the copies that are left on the agenda when the set ends.
fn Stage.trace_unfinished(edit self) {
  while @agenda.pop(is_sooner) is some(next) {
    match next.turn {
      :release(from, message, skip) => @trace_unsent(from, message, skip)
      :deliver(from, to, message) => {
        reception: Reception = if @wires[to.link].is_broken { :link_broken } else { :on_its_way }
        @trace_copy(from, to, message, reception)
      }
      :perform(_) | :trouble(_) | :ring_alarm(_) => {}
    }
  }
}
