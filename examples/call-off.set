# The room isn't ready, so bo moves ada's drop from bar 5 to bar 9. Cy's cancel is too late to stop it.
laptops ada bo cy
link ada bo 5ms to 40ms
link bo cy 5ms to 40ms

bars 12
opening pads c e g

scene drop hushes pads
scene drop plays bass c2 c2
scene drop sets tempo 150

at 3s on bar 5 ada launches drop
at 5s bo cancels drop
at 5s on bar 9 bo launches drop
at 9s cy plays pads d f a
at 15.95s cy cancels drop
