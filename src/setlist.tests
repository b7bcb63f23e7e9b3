import big { Integer }
import random

test "reads every kind of line" {
  set = parse("""
    # A comment, and then a blank line.

    laptops ada bo
    laptops cy
    link ada bo 5ms to 40ms
    link cy  bo 1.5ms
    clock error 2ms
    tolerate 1 laptop
    tolerate 2 links
    bars 12
    beats 3
    tempo 92.5
    opening drums bd ~ sn
    at 1.5s bo plays bass c2 # gain 0.8
    at 2s ada hushes drums
    at 1m cy sets tempo 140
    """)

  expect set == Setlist {
    names: ["ada", "bo", "cy"],
    links: [
      Link { a: 0, b: 1, min_delay: 5_000, max_delay: 40_000 },
      Link { a: 2, b: 1, min_delay: 1_500, max_delay: 1_500 },
    ],
    clock_error: 2_000,
    tolerance: Tolerance { laptops: 1, links: 2 },
    opening: Sound { tempo: 92.5, beats: 3, patterns: Map.of_pairs([("drums", "bd ~ sn")]) },
    bars: 12,
    cues: [
      Cue {
        at: 1_500_000,
        event: :perform(1, Action.single(:play("bass", "c2 # gain 0.8")), :unaimed),
      },
      Cue { at: 2_000_000, event: :perform(0, Action.single(:hush("drums")), :unaimed) },
      Cue { at: 60_000_000, event: :perform(2, Action.single(:set_tempo(140)), :unaimed) },
    ],
  }
}

test "reads every kind of trouble" {
  set = parse("""
    laptops ada bo cy
    link ada bo 1ms
    link ada cy 1ms
    at 0s bo dies
    at 0s bo dies mid-send
    at 0s ada dies mid-send reaching cy bo
    at 0s cy lags 2ms
    at 0s cy sets clock +3ms
    at 0s cy sets clock -3ms
    at 0s link cy ada breaks
    at 0s link ada bo lags 1s
    """)

  expect set.cues.map(cue => cue.event) == [
    :trouble(:laptop(1, :dies), "bo dies"),
    :trouble(:laptop(1, :dies_mid_send([])), "bo dies mid-send"),
    :trouble(:laptop(0, :dies_mid_send([2, 1])), "ada dies mid-send reaching cy bo"),
    :trouble(:laptop(2, :lags(2_000)), "cy lags 2ms"),
    :trouble(:laptop(2, :sets_clock(3_000)), "cy sets clock +3ms"),
    :trouble(:laptop(2, :sets_clock(-3_000)), "cy sets clock -3ms"),
    :trouble(:link(1, :breaks), "link cy ada breaks"),
    :trouble(:link(0, :lags(1_000_000)), "link ada bo lags 1s"),
  ]
}

fn launch(laptop: Size, name: Str, take steps: List<Step>, aim: Aim = :unaimed) -> Event {
  :perform(laptop, :launch(Frozen.of(Scene { name, steps })), aim)
}

test "a scene of any name gathers its steps in order, and any laptop can launch it again" {
  name = each("drop", "ada", "plays", "sets", "scene", "launches", "#1")
  set = parse("""
    scene {name} hushes pads
    laptops ada bo
    scene verse plays bass g1
    scene {name} plays bass c2  c2
    scene {name} sets tempo 140
    at 1s ada launches {name}
    scene verse hushes drums
    at 2s bo launches {name}
    at 3s bo launches verse
    """)

  steps: List<Step> = [:hush("pads"), :play("bass", "c2  c2"), :set_tempo(140)]
  expect set.cues.map(cue => cue.event) == [
    launch(0, name, steps),
    launch(1, name, steps),
    launch(1, "verse", [:play("bass", "g1"), :hush("drums")]),
  ]
}

test "a scene has to be named before the line that launches it" {
  expect complaint("at 9s ada launches drop\nscene drop hushes pads")
    == `expected a scene that's named on an earlier line, but found "drop"`
}

test "a cancel needs a scene that's been named, which can still gain steps" {
  expect complaint("at 9s ada cancels drop\nscene drop hushes pads")
    == `expected a scene that's named on an earlier line, but found "drop"`

  set = parse("""
    laptops ada bo
    scene drop hushes pads
    at 2s bo cancels drop
    scene drop hushes bass
    at 1s ada launches drop
    """)

  expect set.cues.map(cue => cue.event) == [
    :perform(1, :cancel(Frozen.of("drop")), :unaimed),
    launch(0, "drop", [:hush("pads"), :hush("bass")]),
  ]
}

test "a cancel can't have an aim" {
  aim = each("bar 3", "phrase")
  expect parse(
    "laptops ada\nscene drop hushes pads\nat 1s on {aim} ada cancels drop"
  ) fails Mistake { message: "line 3: a cancel can't have an aim" }
}

test "a step can only play, hush or set the tempo" {
  step = each(
    "dies",
    "dies mid-send",
    "lags 1ms",
    "sets clock 0s",
    "link ada bo breaks",
    "launches drop",
    "cancels drop",
    "ada hushes pads",
    "on phrase hushes pads",
    "plays bass",
  )

  expect complaint("scene drop {step}")
    == "expected a step that plays, hushes or sets the tempo, but found \"{step}\""
}

test "any change may have an aim" {
  (written, aim): (Str, Aim) =
    each(("", :unaimed), ("on  bar\t17", :bar(17)), ("on phrase", :phrase))
  set = parse("""
    laptops ada on
    scene drop hushes pads
    at 1s {written} ada launches drop
    at 1s {written} on plays bass on  bar 3
    at 1s {written} on hushes phrase
    at 1s {written} ada sets tempo 140
    phrase 3
    """)

  expect set.opening.phrase_length == 3
  expect set.cues.map(cue => cue.event) == [
    launch(0, "drop", [:hush("pads")], aim),
    :perform(1, Action.single(:play("bass", "on  bar 3")), aim),
    :perform(1, Action.single(:hush("phrase")), aim),
    :perform(0, Action.single(:set_tempo(140)), aim),
  ]
}

test "an aim comes once, between a change's time and its laptop" {
  cue = each(
    "on phrase",
    "on bar 3",
    "on bar ada hushes pads",
    "on bar 3 on phrase ada hushes pads",
    "on phrase on bar 3 ada hushes pads",
    "ada on phrase hushes pads",
    "ada hushes pads on phrase",
  )

  expect parse("laptops ada on bar phrase\nat 1s {cue}") fails Mistake { .. }
}

test "no trouble can have an aim" {
  trouble = each(
    "ada dies",
    "ada dies mid-send",
    "ada dies mid-send reaching bo",
    "ada lags 0s",
    "ada sets clock 0s",
    "link ada bo breaks",
    "link ada bo lags 0s",
  )

  expect complaint("at 1s on {each("bar 3", "phrase")} {trouble}") == "trouble can't have an aim"
}

// What a pattern can be made of: any text, blanks, and the words that come before it on its line.
type Piece = text(Text) | space | tab | word | name

test "a pattern is the rest of its line, as it was written" (pieces: List<Piece>) {
  written = pieces
    .map(piece => match piece {
      :text(text) => text.replace("\n", "")
      :space => " "
      :tab => "\t"
      :word => "plays"
      :name => "play"
    })
    .join("")

  if written.trim().is_empty() { return }
  set = parse("laptops play\n opening\tplays  {written}\nat  1s play plays\tplays {written}\r\n")
  expect set.opening.patterns.get("plays") == written.trim()
  expect set.cues == [
    Cue {
      at: 1_000_000,
      event: :perform(0, Action.single(:play("plays", written.trim())), :unaimed),
    },
  ]

  launched = parse("laptops play\nscene  plays plays\tplays {written}\nat 1s play launches plays")
  expect launched.cues[0].event == launch(0, "plays", [:play("plays", written.trim())])
}

expect complaint("at 0s link bo cy breaks") == "no earlier line links bo and cy"
expect complaint("at 0s bo dies mid-send reaching cy") == "no earlier line links bo and cy"

expect parse("\u{feff}laptops ada\r\n") == Setlist { names: ["ada"] }
expect parse("") fails Mistake { message: "there's no line that names the laptops" }
expect parse("laptops ada bo\ntolerate 2 laptops") fails Mistake { .. }

// The complaint about a line that follows three good ones.
fn complaint(line: Str) -> Text {
  _ = parse("laptops ada bo cy\nlink ada bo 1ms\nbars 4\n{line}") catch e {
    return e.message.trim_prefix("line 4: ")
  }

  "none"
}

test complaint {
  "dance"                  => `can't make sense of "dance"`
  "at 1s ada plays drums"  => `can't make sense of "ada plays drums"`
  "laptops bo"             => "the name bo was given already"
  "bars 5"                 => "the number of bars was given already"
  "link bo ada 2ms"        => "the link between ada and bo was given already"
  "link cy cy 2ms"         => "cy can't have a link to itself"
  "link bo cy 2ms to 1ms"  => "2ms is longer than 1ms"
  "link bo dee 2ms"        => `expected a laptop that's named on an earlier line, but found "dee"`
  "link bo cy 40"          => `expected a time such as 40ms or 1.5s, but found "40"`
  "clock error -1ms"       => `expected a bound from 0s to 1h, but found "-1ms"`
  "tolerate -1 links"      => `expected a number of failures, but found "-1"`
  "beats four"             => `expected a whole number, but found "four"`
  "beats 0"                => `expected 1 to 1,000 beats, but found "0"`
  "tempo 0"                => `expected a tempo from 1 to 1,000,000, but found "0"`
  "at -1s ada hushes bass" => `expected a time from 0s to 1,000,000 hours, but found "-1s"`
}

test "a setting can only be given once" {
  (line, setting) = each(
    ("clock error 1ms", "the clock error"),
    ("tolerate 1 laptop", "how many laptops may fail"),
    ("tolerate 1 link", "how many links may fail"),
    ("beats 3", "the number of beats"),
    ("phrase 4", "the length of a phrase"),
    ("tempo 90", "the opening tempo"),
    ("opening drums bd", "the opening pattern for drums"),
  )

  expect parse("laptops ada bo\n{line}\n{line}") fails Mistake {
    message: "line 3: {setting} was given already",
  }
}

test "each limit is accepted, and the next value past it is refused" {
  (line, limit, past) = each(
    ("bars", "1", "0"),
    ("bars", "1000000", "1000001"),
    ("phrase", "1", "0"),
    ("phrase", "1000000", "1000001"),
    ("at 0s on bar", "1 ada hushes a", "0 ada hushes a"),
    ("at 0s on bar", "1000000 ada hushes a", "1000001 ada hushes a"),
    ("beats", "1", "0"),
    ("beats", "1000", "1001"),
    ("tempo", "1", "0.999"),
    ("tempo", "1000000", "1000000.001"),
    ("tempo", "1.001", "1.0001"),
    ("clock error", "1h", "3600000001us"),
    ("link ada bo", "1h", "3600000001us"),
    ("at 0s ada lags", "1000000h", "3600000000000001us"),
    ("at 0s ada sets clock", "+1000000h", "+3600000000000001us"),
    ("at 0s ada sets clock", "-1000000h", "-3600000000000001us"),
    ("tolerate", "1 laptop", "2 laptops"),
  )

  expect parse("laptops ada bo\n{line} {limit}") succeeds
  expect parse("laptops ada bo\n{line} {past}") fails Mistake { .. }
}

fn too_fine(word: Str) -> Text {
  "expected a whole number of microseconds, but found \"{word}\""
}

// `micros` is none if the word isn't a whole number of them.
fn check_time(word: Str, micros: Int?) {
  text = "laptops ada\nat 0s ada sets clock {word}"
  if micros is some(offset) {
    expect parse(text).cues
      == [Cue { at: 0, event: :trouble(:laptop(0, :sets_clock(offset)), "ada sets clock {word}") }]
  } else {
    expect parse(text) fails Mistake { message: "line 2: {too_fine(word)}" }
  }
}

const second = 1_000_000_000  // in nanoseconds
const hour = 3_600 * second

// Each way to write a time: what comes first, and its units with their lengths.
const spellings: List<(Text, List<(Text, Int)>)> = [
  ("", [("y", 365 * 24 * hour), ("w", 7 * 24 * hour), ("d", 24 * hour)]),
  ("", [("h", hour), ("m", 60 * second), ("s", second)]),
  ("", [("ms", 1_000_000), ("us", 1_000), ("ns", 1)]),
  ("", [("hours", hour), ("min", 60 * second), ("µs", 1_000)]),
  ("PT", [("H", hour), ("M", 60 * second), ("S", second)]),
]

test "a time is read exactly, or else it isn't a whole number of microseconds" (seed: u64) {
  var rng = random.new(seed)
  (prefix, units) = spellings[each(0..spellings.size)]
  sign = each("", "+", "-")

  // The model adds the terms up in nanoseconds, to 40 decimal places.
  var word = "{sign}{prefix}", total = Integer.from_int(0)
  first = rng.below(units.size)
  for (unit, length) in units[first..rng.between(first + 1, units.size)] {
    whole = rng.below(100) * if unit == "ns" { 250 } else { 1 }
    filler = if rng.chance(0.8) { "0" } else { "9" }
    ending = ["", "000", "1", "5", "25", "6250"][rng.below(6)]
    fraction = filler.repeat(rng.below(rng.between(1, 25))) + ending
    word.add("{whole}.{fraction}{unit}")
    digits = Integer.parse_decimal("{whole}{fraction.pad_end(40, '0')}") else panic("it's digits")
    total = total.add(digits.mul_int(if sign == "-" { -length } else { length }))
  }

  micros = total.div_rem_floor(Integer.from_int(10).pow(43)) else panic("that isn't 0")
  check_time(word, if micros.remainder.is_zero() { micros.quotient.to_int() } else { none })
}

test "a time is judged by its exact total, however it's written" {
  check_time("1000ns", 1)
  check_time("1.9000000s", 1_900_000)
  check_time("-0", 0)
  check_time(".5s", 500_000)
  check_time("P1DT1M", 86_460_000_000)
  check_time("P1W", 604_800_000_000)
  check_time("999999.9999999975h", 3_599_999_999_999_991)
  check_time("0.5us500ns", 1)
  check_time("0.0005us999.5ns", 1)
  check_time("-0.0005us999.5ns", -1)
  check_time("{"0".repeat(100)}1.{"0".repeat(100)}s", 1_000_000)

  for word in ["0.9us", "1.9us", "-0.5us", "999ns", "1000.5ns", "1.0000000001s", "1s1ns"] {
    check_time(word, none)
  }

  check_time("1.{"0".repeat(100)}1s", none)
}

test "every time in a set has to be whole" {
  line = each(
    "link bo cy _",
    "link bo cy _ to 2s",
    "link bo cy 0s to _",
    "clock error _",
    "at _ ada dies",
    "at 0s ada lags _",
    "at 0s ada sets clock _",
    "at 0s link ada bo lags _",
  )

  word = each("0.9us", "1.0000000001s", "-0.0000000001s")
  expect complaint(line.replace("_", word)) == too_fine(word)
  expect complaint(line.replace("_", "1000ns")) == "none"
}

// Every kind of line, for three laptops of any names.
fn every_line(a: Str, b: Str, c: Str) -> Text {
  """
    laptops {a} {b} {c}
    # comment
    link {a} {b} 1ms
    link {b} {c} 1ms to 1ms
    clock error 1ms
    tolerate 1 laptop
    tolerate 1 links
    bars 1
    beats 1
    phrase 1
    tempo 1
    opening plays sets #
    scene breaks plays sets #
    scene breaks hushes plays
    scene breaks sets tempo 1
    at 1ms {a} launches breaks
    at 1ms {a} cancels breaks
    at 1ms on bar 1 {a} launches breaks
    at 1ms on bar 1 {a} plays on phrase
    at 1ms on phrase {a} plays bar 1
    at 1ms on phrase {a} hushes on
    at 1ms on phrase {a} sets tempo 1
    at 1ms {a} plays sets breaks
    at 1ms {a} plays # lags 1ms
    at 1ms {a} hushes plays
    at 1ms {a} sets tempo 1
    at 1ms {a} sets clock 1ms
    at 1ms {a} dies
    at 1ms {a} dies mid-send
    at 1ms {a} dies mid-send reaching {b}
    at 1ms {a} lags 1ms
    at 1ms link {a} {b} breaks
    at 1ms link {a} {b} lags 1ms
    """
}

// This leaves out the wording of trouble, which has the laptops' names in it.
fn meaning_of(text: Str) -> Setlist {
  var set = parse(text)
  for edit cue in set.cues {
    if edit cue.event is :trouble(_, wording) { wording.clear() }
  }

  set
}

test "a set means the same whatever its laptops are named, unless a name is refused" {
  plain = every_line("ada", "bo", "cy")
  expected = meaning_of(plain)

  // The names are all the words of the format, and some that are nearly refused.
  words = Set.of("{plain} #1 c# Plays play setsu".words().map(word => "{word}")).keys()
  a = words[each(0..words.size)]
  for b in words {
    if b == a { continue }
    c: Text = if a == "link" or b == "link" { "dee" } else { "link" }
    names: List<Text> = [a, b, c]
    match names.first_where(name => name is "plays" | "sets" | "#" | "#1") {
      some(name) => expect parse(every_line(a, b, c)) fails Mistake {
        message: "line 1: a laptop can't be named \"{name}\"",
      }
      none => expect meaning_of(every_line(a, b, c)) == Setlist { ..expected, names }
    }
  }
}
