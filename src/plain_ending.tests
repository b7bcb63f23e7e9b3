// A plain model of when a set ends. It asks the run only for its failures and its last bar lines.
import ./outcome { Outcome }
import ./run_facts { time_of_death, time_of_failure }
import ./setlist { Setlist }

// When all have finished or failed, if any is working then, or else when all have finished or died.
pub fn time_of_end(set: Setlist, outcome: Outcome) -> Int {
  end = time_all_are_done(set, outcome, id => time_of_failure(outcome, id))
  have_all_failed =
    outcome.laptops.all(it => time_of_failure(outcome, it.id) is some(at) and at <= end)
  if have_all_failed {
    time_all_are_done(set, outcome, id => time_of_death(outcome, id))
  } else {
    end
  }
}

// When every laptop has dropped out, or seen its clock reach the end of its last bar.
fn time_all_are_done(set: Setlist, outcome: Outcome, drops_out: fn(Size) -> Int?) -> Int {
  var end = 0
  for laptop in outcome.laptops {
    var finish = laptop.next_bar_line
    for cue in set.cues.sorted_by(cue => cue.at) {
      :trouble(:laptop(id, :sets_clock(offset)), _) = cue.event else continue
      if id == laptop.id and cue.at <= finish {
        finish = max(cue.at, laptop.next_bar_line - offset)
      }
    }

    end = max(end, min(finish, drops_out(laptop.id) else finish))
  }

  end
}
