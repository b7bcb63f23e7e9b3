# Nothing fails. Bo speeds up just before cy sends a change, which pulls bar 3 in from 4s to 3.5s.
laptops ada bo cy
link ada bo 5ms to 40ms
link bo cy 5ms to 60ms
clock error 5ms

bars 6
tempo 120
opening drums bd ~ sn ~

at 1.85s bo sets tempo 160
at 3.4s cy plays bass c2 c2 eb2
at 3.4s ada plays bass g1
at 7s ada hushes drums
