// Judges a finished run: what failed, and whether the laptops that kept working agreed.
import ./guarantees { has_laptop_failed, has_link_failed }
import ./laptop { Bar, Laptop }
import ./network { Damage }
import ./outcome { Outcome }
import ./setlist { Setlist }
import ./simulation

pub data Verdict {
  working: List<Size>,  // the laptops that never failed
  damage: Damage,
  first_split_bar: Int?,  // the first bar that the working laptops didn't all play alike
}

pub fn Verdict.new(outcome: Outcome) -> Verdict {
  claim every id: Size {
    result.damage.laptops.has(id) == has_laptop_failed(outcome.failures, id)
      and result.damage.links.has(id) == has_link_failed(outcome.failures, id)
      and result.working.has(id)
        == (id < outcome.laptops.size and not result.damage.laptops.has(id))
  }

  claim is_first_split(result.first_split_bar, outcome.laptops, result.working)

  var laptops = Set<Size>(), links = Set<Size>()
  for failure in outcome.failures {
    match failure.trouble {
      :laptop(id, _) => laptops.add(id)
      :link(id, _) => links.add(id)
    }
  }

  working = List.filled_by(outcome.laptops.size, id => Size(id)).filter(id => not laptops.has(id))
  splits = working.filter_map(id => {
    first_difference(outcome.laptops[working[0]].played, outcome.laptops[id].played)
  })

  first_split_bar = splits.min()

  prove every one in working {
    every other in working {
      agree_before(first_split_bar, outcome.laptops[one].played, outcome.laptops[other].played)
    }
  } by {
    agree_with_a_third(
      first_split_bar,
      outcome.laptops[working[0]].played,
      outcome.laptops[one].played,
      outcome.laptops[other].played,
    )
  }

  Verdict { working, damage: Damage { laptops, links }, first_split_bar }
}

// A set whose failures are reported to be within its tolerance is never reported to have split.
pub proof fn no_split_within_tolerance(set: Setlist, seed: u64, is_traced: Bool) {
  claim if simulation.play_set(set, seed, is_traced) returns outcome {
    if Verdict(outcome) returns verdict {
      if verdict.damage.is_within(set.tolerance) { verdict.first_split_bar is none }
    }
  }
}

// Some two working laptops differ on that bar, and no two differ on an earlier one. If it's none,
// they all played just the same.
pub spec fn is_first_split(number: Int?, laptops: [Laptop], working: [Size]) -> Bool {
  (every one in working {
    every other in working {
      agree_before(number, laptops[one].played, laptops[other].played)
    }
  })
    and (number is none or any one in working {
      any other in working {
        differ_on(number, laptops[one].played, laptops[other].played)
      }
    })
}

pub spec fn agree_before(number: Int?, one: [Bar], other: [Bar]) -> Bool {
  one.size == other.size and every index in 0..one.size {
    (number is some(split) and split <= index + 1) or one[index] == other[index]
  }
}

pub spec fn differ_on(number: Int?, one: [Bar], other: [Bar]) -> Bool {
  number is some(split)
    and 1 <= split <= min(one.size, other.size)
    and one[split - 1] != other[split - 1]
}

// Bars are numbered from 1.
fn first_difference(one: [Bar], other: [Bar]) -> Int? {
  require one.size == other.size  // Every working laptop plays the whole set.
  claim agree_before(result, one, other)
  claim result is none or differ_on(result, one, other)

  for index, bar in one {
    if bar != other[index] { return index + 1 }
  }

  none
}

proof fn agree_with_a_third(number: Int?, third: [Bar], one: [Bar], other: [Bar]) {
  require agree_before(number, third, one), agree_before(number, third, other)
  claim agree_before(number, one, other)
}
