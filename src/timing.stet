// The deadlines of timed atomic broadcast, as in Cristian, Aghili, Strong and Dolev's protocol for
// timing failures. Every laptop has the same Timing, and judges it by its own clock alone.

// A length of time, or a time since the set began, in microseconds.
pub type Micros = Int

// A declared bound on a delay or a clock. An hour is the most that the route search can add up.
pub type Bound = Micros where 0 <= it <= 3_600_000_000

pub data Timing {
  slowest_link: Bound,
  clock_error: Bound,    // how far a working clock may be from the true time, either way
  failed_laptops: Size,  // how many are tolerated
  slowest_route: Size,   // the longest that relaying can take, after any tolerated failures
}

// How far apart two working clocks may be.
pub fn Timing.skew(self) -> Micros { 2 * @clock_error }

// The longest that one hop can seem to take, from the relay's clock to the receiver's.
pub fn Timing.hop_allowance(self) -> Micros { @slowest_link + @skew() }

// How long after its stamp a change may still be on its way to a working laptop. Failed laptops can
// pass it among themselves for one hop each before a working one has it. That one relays it to
// everyone, and the last to hear may have a clock that's ahead.
pub fn Timing.wait(self) -> Micros {
  claim result == @exact_wait()

  @failed_laptops * @hop_allowance() + @slowest_route + @skew()
}

pub spec fn Timing.exact_wait(self) -> Int {
  @failed_laptops * (@slowest_link + 2 * @clock_error) + @slowest_route + 2 * @clock_error
}

pub type Arrival = early | on_time | late

// Judges a copy that has crossed `hops` links, and whose stamp is `age` behind the receiver's
// clock. Each hop widens the window by as much as a working hop can use up, so that a copy which
// one laptop accepts at the last moment is still on time for its neighbors. With a fixed deadline,
// it wouldn't be.
pub fn Timing.judge(self, age: Micros, hops: Size) -> Arrival {
  claim (result == :on_time) == @is_timely(age, hops)
  claim (result == :early) == (age < -hops * 2 * @clock_error)

  if age < -hops * @skew() { return :early }
  if age > hops * @hop_allowance() { return :late }
  :on_time
}

pub spec fn Timing.is_timely(self, age: Int, hops: Int) -> Bool {
  -hops * 2 * @clock_error <= age <= hops * (@slowest_link + 2 * @clock_error)
}

pub spec fn Timing.is_good_clock(self, clock: Int, true_time: Int) -> Bool {
  true_time - @clock_error <= clock <= true_time + @clock_error
}

// Writes a time as people do, such as 40ms or 1.5s.
pub fn show(time: Micros) -> Text { "{time * 1us}" }
