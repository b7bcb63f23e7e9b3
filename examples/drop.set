# Ada aims a drop at bar 5, and dies with one copy sent. Bo has sped up, so cy's fill misses bar 3.
laptops ada bo cy
link ada bo 5ms to 40ms
link ada cy 5ms to 40ms
link bo cy 5ms to 40ms
tolerate 1 laptop

bars 12
opening pads c e g

scene drop hushes pads
scene drop plays bass c2 c2
scene drop sets tempo 150

at 1s bo sets tempo 160
at 3s ada dies mid-send reaching bo
at 3s on bar 5 ada launches drop
at 3.45s on bar 3 cy plays drums sn sn sn
at 7s on phrase cy plays drums bd sn
