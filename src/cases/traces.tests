// What --trace lists, and what --seed changes.
import server/scenarios
import ../main { example, play }

test "a trace shows what became of each copy" with scenarios {
  run = play(
    set: """
      laptops ada bo cy
      link ada bo 10ms
      link bo cy 10ms
      link cy ada 10ms
      at 1s ada plays drums a
      at 2s ada lags 1ms
      at 2s link cy ada breaks
      at 2s ada plays drums b
      at 3s cy dies
      at 3s bo sets clock +1s
      at 3s bo plays drums c
      """,
    options: "--trace",
  )

  expect run.stdout.contains("""
    Messages:
      time    change  from  to   hops  age     deadline  result
      1.01s   #1      ada   bo   1     10ms    10ms      accepted
      1.01s   #1      ada   cy   1     10ms    10ms      accepted
      1.02s   #1      bo    cy   2     20ms    20ms      had it already
      1.02s   #1      cy    bo   2     20ms    20ms      had it already
      2.011s  #2      ada   bo   1     11ms    10ms      refused: too late
      2.011s  #2      ada   cy   1     11ms    10ms      lost: the link is broken
      3.01s   #3      bo    ada  1     -990ms  10ms      refused: stamped in the future
      3.01s   #3      bo    cy   1     -990ms  10ms      lost: the receiver is dead

    """)
}

test "a trace shows a copy that came after its bar had begun" with scenarios {
  run = play(
    set: """
      laptops ada bo
      link ada bo 10ms
      at 1s bo sets clock +2s
      at 1.1s bo sets clock +0s
      at 1.5s ada plays drums a
      """,
    options: "--trace",
  )

  expect run.stdout.contains(
    "  1.51s  #1      ada   bo  1     10ms  10ms      refused: its bar has begun\n"
  )
}

test "a trace shows the copies that never arrived" with scenarios {
  run = play(
    set: """
      laptops ada bo cy
      link ada bo 10ms
      link ada cy 10ms
      bars 2
      at 0s link ada bo lags 1m
      at 0s link ada cy lags 1m
      at 1s ada plays drums a
      at 2s link ada cy breaks
      at 2s bo lags 1s
      at 2s bo plays drums b
      at 2.5s bo dies
      at 3s cy lags 1m
      at 3s cy plays drums c
      """,
    options: "--trace",
  )

  expect run.stdout.contains("""
    Messages:
      time  change  from  to   hops  age  deadline  result
      3s    #2      bo    ada  1     1s   10ms      lost: the sender died before it left
      4s    #1      ada   bo   1     3s   10ms      still on its way when the set ended
      4s    #1      ada   cy   1     3s   10ms      lost: the link is broken
      4s    #3      cy    ada  1     1s   10ms      still held back when the set ended

    """)
}

test "the seed chooses the delays, and the same seed repeats a run" with scenarios {
  set = example("mid-send")
  expect play(set, "--trace --seed 2") == play(set, "--trace --seed 2")
  expect play(set, "--trace --seed 2") != play(set, "--trace --seed 3")
}
