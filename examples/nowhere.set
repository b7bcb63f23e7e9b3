# Ada's laptop hangs, and its change leaves 200ms late. That's still before the bar line, but it's
# past the deadline for one hop, so everyone else refuses it.
laptops ada bo cy
link ada bo 5ms to 40ms
link bo cy 5ms to 40ms
link cy ada 5ms to 40ms
clock error 5ms
tolerate 1 laptop

bars 4
opening drums bd ~ sn ~

at 1s ada lags 200ms
at 1.5s ada plays drums cp cp cp cp
at 3s bo plays bass c2 eb2
