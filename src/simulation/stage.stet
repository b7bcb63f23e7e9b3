// All that the simulation knows while a set is being played.
part of simulation

type Stage {
  network: Network,
  timing: Timing,
  bars: Size,
  is_traced: Bool,
  hosts: List<Host>,
  working: Set<Size>,  // the laptops that have no failure on record
  wires: List<Wire>,
  rng: random.Rng,
  now: Micros = 0,
  agenda: Heap<Scheduled> = Heap(),
  scheduled_count: Size = 0,
  attempts: List<Attempt> = [],
  mishaps: List<Mishap> = [],
  failures: List<Failure> = [],
  deliveries: List<Delivery> = [],

  // When each laptop sent or accepted each change. Only proofs/simulation.stet reads it.
  taken: ProofOnly<SpecMap<(Size, Stamp), Acceptance>> = proof_only(SpecMap()),
}

// A laptop, with what the simulation knows about it.
type Host {
  laptop: Laptop,
  state: State = :playing,
  clock_offset: Micros = 0,
  alarm: Micros = 0,  // Setting the clock moves this, and leaves a stale turn on the agenda.
  lag: Span = 0,
  mid_send_death: MidSendDeath? = none,
}

// A laptop that has finished its last bar still relays for the others.
type State = playing | finished | dead

// The cue that a laptop's next send will set off, and the neighbors that get their copy.
type MidSendDeath { mishap: Size, reach: List<Size> }

type Wire { is_broken: Bool = false, lag: Span = 0 }

fn Stage.clock(self, id: Size) -> Micros { @now + @hosts[id].clock_offset }
