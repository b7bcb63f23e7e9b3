// Where a change goes if its first safe bar is 1, 2 and so on up to 6.
fn bars(aim: Aim, phrase_length: BarCount = 4) -> List<Int?> {
  List.filled_by(6, index => aim.bar_from(index + 1, phrase_length))
}

expect bars(:unaimed) == [1, 2, 3, 4, 5, 6]
expect bars(:bar(3)) == [3, 3, 3, none, none, none]
expect bars(:phrase) == [1, 5, 5, 5, 5, 9]
expect bars(:phrase, 3) == [1, 4, 4, 4, 7, 7]
expect bars(:phrase, 1) == bars(:unaimed)
