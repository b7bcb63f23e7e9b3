// What a laptop sounds like for one bar, and the actions that change it.
import ./timing { Micros }

// The limits here only keep a set's length within the range of Micros.
pub type Bpm = Decimal(3)
pub type Tempo = Bpm where 1 <= it <= 1_000_000
pub type Beats = Int where 1 <= it <= 1_000

pub type Action = play(part: Text, pattern: Text) | hush(part: Text) | set_tempo(Tempo)

pub data Sound {
  tempo: Tempo = 120,
  beats: Beats = 4,                   // in a bar
  patterns: Map<Text, Text> = Map(),  // by part
}

pub fn Sound.apply(edit self, action: Action) {
  match action {
    :play(part, pattern) => @patterns[part] = pattern
    :hush(part) => @patterns.retain((name, _) => name != part)
    :set_tempo(tempo) => @tempo = tempo
  }
}

// This is rounded down to a whole microsecond, so that every laptop gets the very same bar lines.
pub fn Sound.bar_length(self) -> Micros {
  claim result > 0

  @beats * 60_000_000_000 / @tempo.units  // A tempo's unit is a thousandth of a beat a minute.
}
