// `terms_of` relies on the library to refuse what isn't numbers and units, such as 1s0 or 1.1.1s.
test "any short word means what it does to the library" {
  pieces: List<Str> = ["", "0", "1", ".", "-", "s", "m", "P", "T", "D", "M"]
  var words: List<Text> = [""]
  for _ in 0..5 {
    words = words.flat_map(word => pieces.map(piece => word + piece))
  }

  for word in words {
    match time.parse_duration(word) {
      some(duration) => expect parse(word) == duration.micros()
      none => expect parse(word) fails :malformed
    }
  }
}
