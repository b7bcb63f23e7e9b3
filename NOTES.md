# Notes

## Open questions about the spec
- **Are tempo changes live, or known beforehand?** The spec doesn't say. Here they're live: one is broadcast like any other change, so it can move a bar line while another change is on its way.
- **Which failures count?** Here a laptop may die (even mid-send), send late or have a wrong clock, and a link may break or be slow. No laptop lies about a stamp or a hop count.
- **What does "clock error" measure?** Here it's how far a working clock may be from the true time, so two clocks may differ by twice that.

## Rules that must always hold
1. While delays, clocks and failures stay within the declared bounds, every working laptop plays my change on the same bar, or none does, even if my laptop dies mid-send.
2. If my laptop keeps working, my change is played, once, on the first safe bar, whatever happens to the tempo meanwhile.
3. Changes that share a bar go in the same order on every laptop, however they arrived.
4. A bar that's been played is never revised.
5. A laptop takes a change only if it arrives by the deadline for its hop count.
6. We're never told that a set is safe when the failures that we tolerate could cut us off from each other.
