// Which bar a change is for. Bars are numbered from 1.

pub type BarCount = Int where 1 <= it <= 1_000_000
pub type BarNumber = Int where 1 <= it <= 1_000_000
pub type Aim = unaimed | bar(BarNumber) | phrase

// Whether a change with this aim may be played on that bar, so long as it's safe by then.
pub spec fn Aim.allows(self, number: Int, phrase_length: BarCount) -> Bool {
  match self {
    :unaimed => true
    :bar(chosen) => number == chosen
    :phrase => (number - 1) % phrase_length == 0
  }
}

// The bar to play a change on, or none if it has missed.
pub fn Aim.bar_from(self, first_safe_bar: Int, phrase_length: BarCount) -> Int? {
  require first_safe_bar >= 1

  // It's the first that the aim allows, from the first safe bar onward.
  claim if result is some(number) { number >= first_safe_bar and @allows(number, phrase_length) }
  claim every other: Int {
    if other >= first_safe_bar and @allows(other, phrase_length) {
      result is some(number) and number <= other
    }
  }

  match self {
    :unaimed => first_safe_bar
    :bar(chosen) => if chosen >= first_safe_bar { chosen } else { none }
    :phrase => (first_safe_bar - 1).round_up(phrase_length) + 1
  }
}
