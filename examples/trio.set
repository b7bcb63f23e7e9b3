# Ada changes the drums just before bar 3, and dies with only bo's copy sent.
laptops ada bo cy
link ada bo 5ms to 40ms
link ada cy 5ms to 40ms
link bo cy 5ms to 40ms
clock error 5ms
tolerate 1 laptop
opening drums bd ~ sn ~

at 1s cy plays bass c2 eb2
at 3.95s ada dies mid-send reaching bo
at 3.95s ada plays drums bd bd sn cp
