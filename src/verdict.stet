// Judges a finished run: what failed, and whether the laptops that kept working agreed.
import ./laptop { Bar }
import ./network { Tolerance }
import ./simulation { Outcome }

pub data Verdict {
  working: List<Size>,  // the laptops that never failed
  failed_laptops: Size,
  failed_links: Size,
  first_split_bar: Int?,  // the first bar that the working laptops didn't all play alike
}

pub fn Verdict.new(outcome: Outcome) -> Verdict {
  var laptops = Set<Size>(), links = Set<Size>()
  for failure in outcome.failures {
    match failure.trouble {
      :laptop(id, _) => laptops.add(id)
      :link(id, _) => links.add(id)
    }
  }

  working = outcome.laptops.map(laptop => laptop.id).filter(id => not laptops.has(id))
  splits = working.filter_map(id => {
    first_difference(outcome.laptops[working[0]].played, outcome.laptops[id].played)
  })

  Verdict {
    working,
    failed_laptops: laptops.size,
    failed_links: links.size,
    first_split_bar: splits.min(),
  }
}

pub fn Verdict.is_within(self, tolerance: Tolerance) -> Bool {
  @failed_laptops <= tolerance.laptops and @failed_links <= tolerance.links
}

// Bars are numbered from 1.
fn first_difference(one: [Bar], other: [Bar]) -> Int? {
  require one.size == other.size  // Every working laptop plays the whole set.

  for at, bar in one {
    if bar != other[at] { return at + 1 }
  }

  none
}
