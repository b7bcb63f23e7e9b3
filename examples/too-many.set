# Two links break in a ring that only tolerates one, so the promise is off, and the laptops split.
laptops ada bo cy dee
link ada bo 5ms to 20ms
link bo cy 5ms to 20ms
link cy dee 5ms to 20ms
link dee ada 5ms to 20ms
clock error 2ms
tolerate 1 link

bars 4
opening drums bd ~ sn ~

at 0.5s link bo cy breaks
at 1s bo plays bass c2 eb2
at 2.5s link dee ada breaks
at 3s ada sets tempo 90
