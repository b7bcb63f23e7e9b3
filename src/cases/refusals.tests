// Sets that are refused, each with its message. setlist.tests has the rest of the format.
import server/scenarios
import ../main { chain, pads_and_drop, pair, play, play_file, refused, run_tool }

test "refuses a set that can't be read, or can't be made safe" with scenarios {
  expect run_tool("x") == refused(`"x": no such file or folder`)
  expect play_file([0xff]) == refused("the set isn't UTF-8 text")
  expect play("laptops ada\nsolo") == refused(`line 2: can't make sense of "solo"`)
  expect play("laptops ada bo") == refused("no bar is safe, since ada has no route to bo")
  expect play("""
    laptops ada bo cy
    link ada bo 1ms
    link bo cy 1ms
    link cy ada 1ms
    tolerate 1 laptop
    tolerate 1 link
    """)
    == refused("no bar is safe, since without cy and the link ada-bo, ada has no route to bo")
}

test "refuses a time that's finer than a microsecond" with scenarios {
  expect play("laptops ada\nclock error 0.9us\nat 1s ada sets clock -0.9us\n")
    == refused(`line 2: expected a whole number of microseconds, but found "0.9us"`)
}

test "refuses a laptop's name that could be misread" with scenarios {
  (name, set) = each(
    (
      "plays",
      "laptops link plays bo\nlink plays bo 10ms\nlink link bo 10ms\nat 1s link plays bo breaks\n",
    ),
    ("sets", "laptops link sets clock\nlink sets clock 10ms\nat 1s link sets clock breaks\n"),
    ("#", "laptops ada # solo\n"),
  )

  expect play(set) == refused("line 1: a laptop can't be named \"{name}\"")
}

test "refuses a step for a scene that's been launched" with scenarios {
  set = """
    laptops ada
    scene drop plays bass c2
    at 3s ada launches drop
    scene drop plays drums bd
    """

  expect play(set)
    == refused("line 4: the scene drop can't gain a step, since an earlier line launches it")
}

test "refuses trouble that has an aim" with scenarios {
  set = "laptops ada\nat 1s on bar 3 ada sets tempo 140\nat 1s on bar 3 ada sets clock 0s\n"
  expect play(set) == refused("line 3: trouble can't have an aim")
}

test "refuses a cancel of a scene that hasn't been named" with scenarios {
  set = """
    {pair}
    {pads_and_drop}
    at 1s ada cancels dorp
    """

  expect play(set)
    == refused(`line 7: expected a scene that's named on an earlier line, but found "dorp"`)
}

test "refuses a cancel that has an aim" with scenarios {
  set = """
    {pair}
    {pads_and_drop}
    at 1s on bar 5 ada launches drop
    at 3s bo cancels drop
    at 5s on bar 5 bo cancels drop
    """

  expect play(set) == refused("line 9: a cancel can't have an aim")
}

test "refuses a chain that one failed laptop could cut" with scenarios {
  set = """
    {chain}
    tolerate 1 laptop
    at 1s ada plays drums bd
    """

  expect play(set) == refused("no bar is safe, since without bo, ada has no route to cy")
}

test "refuses a link that's given twice" with scenarios {
  set = """
    {pair}
    link bo ada 10ms
    """

  expect play(set) == refused("line 3: the link between ada and bo was given already")
}
