# Ada dies while sending new drums, and only bo gets a copy. Then bo's link to cy breaks.
laptops ada bo cy dee
link ada bo 5ms to 40ms
link ada cy 5ms to 40ms
link ada dee 5ms to 30ms
link bo cy 5ms to 20ms
link bo dee 5ms to 40ms
link cy dee 5ms to 30ms
clock error 5ms
tolerate 1 laptop
tolerate 1 link

bars 8
tempo 120
opening drums bd ~ sn ~

at 0s bo sets clock -4ms
at 0s cy sets clock +5ms
at 1.2s dee plays bass c2 eb2
at 3.9s ada plays drums bd bd sn cp
at 3.9s ada dies mid-send reaching bo
at 3.91s link bo cy breaks
at 7s cy sets tempo 150
at 9.5s bo hushes bass
