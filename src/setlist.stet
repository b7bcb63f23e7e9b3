// Reads the file that describes a set: the laptops and links, the declared bounds, and what happens
// when. README.md gives the format.
import ./aims { Aim, BarCount, BarNumber }
import ./durations
import ./music { Action, Beats, Bpm, Scene, Sound, Step, Tempo }
import ./network { Link, Tolerance }
import ./timing { Bound, Micros }

// These limits only keep every time in a set within the range of Micros.
pub type Span = Micros where 0 <= it <= million_hours
pub type Offset = Micros where -million_hours <= it <= million_hours
const million_hours = 1_000_000 * 3_600_000_000

pub type LaptopTrouble =
  | dies
  | dies_mid_send(reaching: List<Size>)  // in its next send or relay
  | lags(Span)                           // It holds back all that it sends from then on.
  | sets_clock(Offset)                   // from the true time

pub type LinkTrouble = breaks | lags(Span)
pub type Trouble = laptop(Size, LaptopTrouble) | link(Size, LinkTrouble)

pub type Event =
  | perform(laptop: Size, Action, Aim)
  | trouble(Trouble, wording: Text)  // as it was written, but with single spaces

// `at` is the true time, which no laptop knows.
pub data Cue { at: Span, event: Event }

// A laptop's number is its place in `names`.
pub data Setlist {
  names: List<Text> = [],
  links: List<Link> = [],
  clock_error: Bound = 0,
  tolerance: Tolerance = Tolerance {},
  opening: Sound = Sound {},
  bars: BarCount = 8,
  cues: List<Cue> = [],
}

pub data Mistake { message: Text }

pub fn parse(text: Str) -> Setlist {
  var parser = Parser {}
  for index, line in text.trim_prefix("\u{feff}").lines() {
    words = line.words().list()
    if words.is_empty() or words[0].starts_with("#") { continue }
    parser.read_line(line, words) catch e {
      fail Mistake { message: "line {index + 1}: {e.message}" }
    }
  }

  set = take parser.set
  if set.names.is_empty() {
    fail Mistake { message: "there's no line that names the laptops" }
  }

  if set.tolerance.laptops >= set.names.size {
    fail Mistake { message: "the set has to tolerate fewer failed laptops than it has laptops" }
  }

  set
}

type Parser {
  set: Setlist = Setlist {},
  settings_given: Set<Text> = Set(),
  scenes: Map<Text, Frozen<Scene>> = Map(),
  scenes_launched: Set<Text> = Set(),
}

fn Parser.read_line(edit self, line: Str, words: [Str]) {
  match words {
    ["laptops", _, ..] => for name in words[1..] { @add_laptop(name) }
    ["link", a, b, delay] => @add_link(a, b, delay, delay)
    ["link", a, b, least, "to", most] => @add_link(a, b, least, most)
    ["clock", "error", error] => {
      @once("the clock error")
      @set.clock_error = read_bound(error)
    }
    ["tolerate", count, "laptop" | "laptops"] => {
      @once("how many laptops may fail")
      @set.tolerance.laptops = read_failure_count(count)
    }
    ["tolerate", count, "link" | "links"] => {
      @once("how many links may fail")
      @set.tolerance.links = read_failure_count(count)
    }
    ["bars", count] => {
      @once("the number of bars")
      @set.bars = read_bar_count(count)
    }
    ["phrase", count] => {
      @once("the length of a phrase")
      @set.opening.phrase_length = read_bar_count(count)
    }
    ["beats", count] => {
      @once("the number of beats")
      @set.opening.beats = Beats.of(read_int(count)) else fail expected("1 to 1,000 beats", count)
    }
    ["tempo", tempo] => {
      @once("the opening tempo")
      @set.opening.tempo = read_tempo(tempo)
    }
    ["opening", part, _, ..] => {
      @once("the opening pattern for {part}")
      @set.opening.apply_step(:play(part, text_after(line, words[..2])))
    }
    ["scene", name, _, ..] => @add_step(name, text_after(line, words[..2]), words[2..])
    ["at", at, _, ..] => @add_cue(read_span(at), text_after(line, words[..2]), words[2..])
    else => fail not_understood(words)
  }
}

fn Parser.add_cue(edit self, at: Span, text: Str, words: [Str]) {
  (aim, used) = read_aim(words)
  @set.cues.push(Cue {
    at,
    event: @read_event(text_after(text, words[..used]), words[used..], aim),
  })
}

// Also returns how many words the aim takes up. It can't be mistaken for a laptop named on, since
// "bar" and "phrase" aren't things that a laptop does.
fn read_aim(words: [Str]) -> (Aim, Size) {
  match words {
    ["on", "bar", number, _, ..] => (:bar(read_bar_number(number)), 3)
    ["on", "phrase", _, ..] => (:phrase, 2)
    else => (:unaimed, 0)
  }
}

fn Parser.read_event(edit self, text: Str, words: [Str], aim: Aim) -> Event {
  match words {
    [name, "launches", scene] => :perform(@laptop(name), @launch(scene), aim)
    [name, "cancels", scene] => {
      if aim != :unaimed { fail Mistake { message: "a cancel can't have an aim" } }
      :perform(@laptop(name), :cancel(Frozen.of(@scene(scene).name)), aim)
    }
    [name, "plays", _, _, ..] | [name, "hushes", _] | [name, "sets", "tempo", _] => :perform(
      @laptop(name),
      Action.single(read_step(text_after(text, words[..1]), words[1..])),
      aim,
    )
    else => {
      trouble = @read_trouble(words)
      if aim != :unaimed { fail Mistake { message: "trouble can't have an aim" } }
      :trouble(trouble, words.join(" "))
    }
  }
}

fn read_step(text: Str, words: [Str]) -> Step {
  match words {
    ["plays", part, _, ..] => :play(part, text_after(text, words[..2]))
    ["hushes", part] => :hush(part)
    ["sets", "tempo", tempo] => :set_tempo(read_tempo(tempo))
    else => fail expected("a step that plays, hushes or sets the tempo", words.join(" "))
  }
}

fn Parser.add_step(edit self, name: Str, text: Str, words: [Str]) {
  if @scenes_launched.has(name) {
    fail Mistake {
      message: "the scene {name} can't gain a step, since an earlier line launches it",
    }
  }

  step = read_step(text, words)
  edit scene = @scenes.get_or_insert_by(name, () => Frozen.of(Scene { name }))
  scene.edit_value(it => it.steps.push(step))
}

fn Parser.launch(edit self, name: Str) -> Action {
  scene = @scene(name)
  @scenes_launched.add(name)
  :launch(scene)
}

fn Parser.read_trouble(self, words: [Str]) -> Trouble {
  match words {
    [name, "dies"] => :laptop(@laptop(name), :dies)
    [name, "dies", "mid-send"] => :laptop(@laptop(name), :dies_mid_send([]))
    [name, "dies", "mid-send", "reaching", _, ..] => {
      :laptop(@laptop(name), :dies_mid_send(words[4..].map(other => @neighbor(name, other))))
    }
    [name, "lags", lag] => :laptop(@laptop(name), :lags(read_span(lag)))
    [name, "sets", "clock", offset] => :laptop(@laptop(name), :sets_clock(read_offset(offset)))
    ["link", a, b, "breaks"] => :link(@link(a, b), :breaks)
    ["link", a, b, "lags", lag] => :link(@link(a, b), :lags(read_span(lag)))
    else => fail not_understood(words)
  }
}

fn Parser.once(edit self, setting: Str) {
  if not @settings_given.add(setting) { fail Mistake { message: "{setting} was given already" } }
}

fn Parser.add_laptop(edit self, name: Str) {
  // A cue that begins "link plays" or "link sets" is for a laptop named link, and a word that
  // begins with # was probably meant as a comment.
  if name is "plays" | "sets" or name.starts_with("#") {
    fail Mistake { message: "a laptop can't be named \"{name}\"" }
  }

  @once("the name {name}")
  @set.names.push(name)
}

fn Parser.add_link(edit self, one: Str, other: Str, least: Str, most: Str) {
  (a, b) = (@laptop(one), @laptop(other))
  (min_delay, max_delay) = (read_bound(least), read_bound(most))
  if a == b {
    fail Mistake { message: "{one} can't have a link to itself" }
  }

  if min_delay > max_delay { fail Mistake { message: "{least} is longer than {most}" } }
  @once("the link between {@set.names[min(a, b)]} and {@set.names[max(a, b)]}")
  @set.links.push(Link { a, b, min_delay, max_delay })
}

fn Parser.laptop(self, name: Str) -> Size {
  @set.names.find_where(known => known == name)
    else fail expected("a laptop that's named on an earlier line", name)
}

fn Parser.scene(self, name: Str) -> Frozen<Scene> {
  @scenes.get(name) else fail expected("a scene that's named on an earlier line", name)
}

fn Parser.link(self, one: Str, other: Str) -> Size {
  (a, b) = (@laptop(one), @laptop(other))
  @set.links.find_where(link => link.joins(a, b))
    else fail Mistake { message: "no earlier line links {one} and {other}" }
}

fn Parser.neighbor(self, name: Str, other: Str) -> Size {
  _ = @link(name, other)
  @laptop(other)
}

// What follows a text's first words, with the spaces inside it as they were written.
fn text_after(text: Str, first_words: [Str]) -> Str {
  from text

  var rest = text
  for word in first_words { rest = rest.trim_start().trim_prefix(word) }
  rest.trim()
}

fn read_int(word: Str) -> Int { word.to_int() else fail expected("a whole number", word) }

fn read_bar_count(word: Str) -> BarCount {
  BarCount.of(read_int(word)) else fail expected("1 to 1,000,000 bars", word)
}

fn read_bar_number(word: Str) -> BarNumber {
  BarNumber.of(read_int(word)) else fail expected("a bar from 1 to 1,000,000", word)
}

fn read_failure_count(word: Str) -> Size {
  Size.of(read_int(word)) else fail expected("a number of failures", word)
}

fn read_tempo(word: Str) -> Tempo {
  bpm = Bpm.read(word) else fail expected("a tempo with up to three decimal places", word)
  Tempo.of(bpm) else fail expected("a tempo from 1 to 1,000,000", word)
}

fn read_micros(word: Str) -> Micros {
  durations.parse(word) catch flaw {
    match flaw {
      :malformed => fail expected("a time such as 40ms or 1.5s", word)
      :too_fine => fail expected("a whole number of microseconds", word)
    }
  }
}

fn read_bound(word: Str) -> Bound {
  Bound.of(read_micros(word)) else fail expected("a bound from 0s to 1h", word)
}

fn read_span(word: Str) -> Span {
  Span.of(read_micros(word)) else fail expected("a time from 0s to 1,000,000 hours", word)
}

fn read_offset(word: Str) -> Offset {
  Offset.of(read_micros(word)) else fail expected("an offset of at most 1,000,000 hours", word)
}

fn expected(what: Str, found: Str) -> Mistake {
  Mistake { message: "expected {what}, but found \"{found}\"" }
}

fn not_understood(words: [Str]) -> Mistake {
  Mistake { message: "can't make sense of \"{words.join(" ")}\"" }
}
