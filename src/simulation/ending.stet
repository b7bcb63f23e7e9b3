// When a set ends, and what the laptops that are behind do then.
part of simulation

// A failed laptop only keeps the set open if none is working.
fn Stage.has_ended(self) -> Bool {
  proved require @knows_who_works()
  claim if result { @have_working_laptops_finished() }
  claim if @has_working_laptop() and @have_working_laptops_finished() { result }

  if @working.is_empty() { return @hosts.all(host => host.state != :playing) }
  @working.all(id => @hosts[id].state == :finished)
}

// After the set's end, each living laptop that's behind plays the rest with what it holds.
fn Stage.play_out(edit self) {
  proved require @is_sound() and @have_working_laptops_finished()
  claim @carries_on_from(old self) and @have_working_laptops_finished()

  // Rule 14: nothing more fails, or is sent.
  claim identical(self, Stage { ..old self, hosts: @hosts })

  for edit host in @hosts {
    if host.state == :playing { play_until(edit host.laptop, @bars) }
  }
}

fn play_until(edit laptop: Laptop, bars: Size) {
  claim laptop.played.size >= bars and has_only_played(laptop, old laptop)

  while laptop.played.size < bars { laptop.play_bar() }
}
