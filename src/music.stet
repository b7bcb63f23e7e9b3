// What a laptop sounds like for one bar, and the actions that change it.
import ./aims { BarCount }
import ./timing { Micros }

// The limits here only keep a set's length within the range of Micros.
pub type Bpm = Decimal(3)
pub type Tempo = Bpm where 1 <= it <= 1_000_000
pub type Beats = Int where 1 <= it <= 1_000

pub type Step = play(part: Text, pattern: Text) | hush(part: Text) | set_tempo(Tempo)
pub data Scene { name: Text, steps: List<Step> = [] }

// What one change does. All its copies share what it holds, which keeps messages small.
pub type Action = step(Frozen<Step>) | launch(Frozen<Scene>) | cancel(scene_name: Frozen<Text>)

pub fn Action.single(take step: Step) -> Action { :step(Frozen.of(step)) }

pub spec fn Action.steps(self) -> [Step] {
  match self {
    :step(step) => [step.value]
    :launch(scene) => scene.steps
    :cancel(_) => []
  }
}

pub data Sound {
  tempo: Tempo = 120,
  beats: Beats = 4,                   // in a bar
  phrase_length: BarCount = 4,        // in bars
  patterns: Map<Text, Text> = Map(),  // by part
}

pub fn Sound.apply(edit self, action: Action) {
  claim @results_from(old self, action.steps())

  match action {
    :step(step) => @apply_step(step)
    :launch(scene) => for step in scene.steps { @apply_step(step) }
    :cancel(_) => {}
  }
}

pub fn Sound.apply_step(edit self, step: Step) {
  claim @results_from(old self, [step])

  match step {
    :play(part, pattern) => @patterns[part] = pattern
    :hush(part) => @patterns.retain((name, _) => name != part)
    :set_tempo(tempo) => @tempo = tempo
  }
}

// The last step that sets the tempo wins. With none, it stays as it was.
pub spec fn tempo_after(before: Tempo, steps: [Step]) -> Tempo {
  last = steps.last() else return before
  if last is :set_tempo(tempo) { tempo } else { tempo_after(before, steps[..steps.size - 1]) }
}

// The same for one part's pattern, which is none while the part is silent.
pub spec fn pattern_after(before: Text?, part: Text, steps: [Step]) -> Text? {
  last = steps.last() else return before
  match last {
    :play(name, pattern) if name == part => pattern
    :hush(name) if name == part => none
    else => pattern_after(before, part, steps[..steps.size - 1])
  }
}

// Whether this is how `before` sounds after those steps, in that order.
pub spec fn Sound.results_from(self, before: Sound, steps: [Step]) -> Bool {
  @beats == before.beats
    and @phrase_length == before.phrase_length
    and @tempo == tempo_after(before.tempo, steps)
    and every part: Text {
      @patterns.get(part) == pattern_after(before.patterns.get(part), part, steps)
    }
}

// Two runs of steps, one after the other, sound like one long run.
pub proof fn results_from_both(
  first: Sound,
  earlier: [Step],
  middle: Sound,
  later: [Step],
  last: Sound,
) {
  require middle.results_from(first, earlier), last.results_from(middle, later)
  claim last.results_from(first, earlier + later)

  steps_join(first, earlier, later)
}

proof fn steps_join(first: Sound, earlier: [Step], later: [Step]) {
  decreases later.size
  claim tempo_after(first.tempo, earlier + later)
    == tempo_after(tempo_after(first.tempo, earlier), later)
  claim every part: Text {
    pattern_after(first.patterns.get(part), part, earlier + later)
      == pattern_after(pattern_after(first.patterns.get(part), part, earlier), part, later)
  }

  if later.size > 0 { steps_join(first, earlier, later[..later.size - 1]) }
}

// This is rounded down to a whole microsecond, so that every laptop gets the very same bar lines.
pub fn Sound.bar_length(self) -> Micros {
  claim result > 0

  // Measured in the tempo's units, the bar holds its beats, and a microsecond more wouldn't fit.
  claim result * @tempo.units <= @beats * 60 * 1_000_000 * 1_000 < (result + 1) * @tempo.units

  @beats * 60_000_000_000 / @tempo.units  // A tempo's unit is a thousandth of a beat a minute.
}
