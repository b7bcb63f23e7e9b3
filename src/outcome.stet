// What a simulated set leaves on record, for the verdict and the report. Each `at` is a true time.
import ./aims { Aim }
import ./laptop { Laptop, Refusal, Stamp }
import ./music { Action }
import ./setlist { Trouble }
import ./timing { Micros, Timing }

pub data Outcome {
  timing: Timing,
  laptops: List<Laptop>,
  attempts: List<Attempt>,
  mishaps: List<Mishap>,  // by time, and then in the file's order
  failures: List<Failure>,
  deliveries: List<Delivery>,  // only if the run was traced
}

// A change that a performer meant to make. It has no stamp if it was never sent.
pub data Attempt { at: Micros, laptop: Size, action: Action, aim: Aim, stamp: Stamp? = none }

// Trouble that was cued. A mid-send death hasn't happened until a send sets it off.
pub data Mishap { at: Micros, trouble: Trouble, wording: Text, has_happened: Bool = false }

// Trouble that took a laptop or a link outside its declared bounds, and when it took effect.
pub data Failure {
  at: Micros,
  trouble: Trouble,          // as it was cued
  sent_to: List<Size> = [],  // who was really sent a copy, if it's a mid-send death
}

// What became of one copy. `at` is when it was due, or the set's end if that came first, and `age`
// is how far its stamp was then behind the receiver's clock.
pub data Delivery {
  at: Micros,
  from: Size,
  to: Size,
  stamp: Stamp,
  hops: Size,
  age: Micros,
  reception: Reception,
}

pub type Reception =
  | accepted
  | refused(Refusal)
  | link_broken
  | receiver_dead
  | sender_dead  // It died while it was holding the copy back.
  | held_back    // when the set ended
  | on_its_way   // when the set ended
