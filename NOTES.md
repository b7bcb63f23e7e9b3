# Notes

## Open questions about the spec
None.

## Rules that must always hold
1. While delays, clocks and failures stay within the declared bounds, every working laptop plays my change once, on its own bar, or none plays it anywhere, even if my laptop dies mid-send. Its own bar is the one that it's aimed at, or its first safe bar if it has no aim, whatever happens to the tempo meanwhile. If my laptop keeps working, and that bar is safe and in the set, they all play it, unless it's a launch that's called off. A cancel has nothing to play.
2. Changes that share a bar go in the same order on every laptop, however they arrived.
3. A bar that's been played is never revised.
4. A laptop takes a change only if it arrives by the deadline for its hop count. Its aim makes no difference to whether it's taken.
5. We're never told that a set is safe when the failures that we tolerate could cut us off from each other.
6. A set exits with 0 only if its failures stayed within its tolerance, and every working laptop played the same bars.
7. A time or a cue in my set means just what I wrote, or the set is refused.
8. My change is never put off by a wait that's longer than the formula gives.
9. A scene is played whole, on one bar, or not at all, whatever fails.
10. A launch that's called off leaves no mark on the music: the patterns, tempo and bar lines are as if it had never been made. But its sending isn't undone, and nor is a cancel's, even one that calls nothing off. Either may set off a mid-send death, which is a failure like any other. Either may shift the seed's later delays. And the sender's later stamps don't go back before either's, even if its clock does.
11. A cancel calls off nothing but earlier launches of its own scene.
12. Every trouble cue either takes effect or is listed as never having happened, and never both.
13. A cancel that was sent shows `-` only if no working laptop played an earlier launch of its scene from the cancel's stamp onward.
14. Once all the working laptops have finished, if there are any, nothing later changes who failed or the exit code. So if the only working laptop that hasn't finished fails, and others are working, the set ends with that failure, and the file's later cues for the same instant don't happen.

## Other rules
- A laptop or a link that has failed once counts as failed for the whole set, even if its lag ends or its clock is put right. The promise doesn't cover what it plays, and it's left out of the comparison, however late it failed.
- A laptop that's to die mid-send counts as working until it sends or relays something. If it lags, it dies when the copies leave.
- Trouble that changes nothing, such as `lags 0s` or breaking a broken link, still counts as having happened. So does trouble for a link whose laptops are dead.
- A set whose failures exceed its tolerance is still played, and the report says so.
- Cues use the true time. At the same instant, trouble comes before changes, and otherwise cues go in the file's order.
- Clocks are right until a cue sets them, and they don't drift in between. A clock that jumps ahead plays the skipped bars at once, and one that jumps back holds the current bar.
- A laptop's stamps never go backward, even if its clock does.
- A change whose first safe bar its sender has already begun isn't sent, even if it's aimed at a later bar. That takes a failed clock.
- In a trace, a copy that hadn't arrived when the set ended has the time of that end. One whose sender died holding it has the time when it would have left, if that's sooner.
- In a trace, "its bar has begun" means a change's first safe bar, whatever its aim, and "had it already" is only said until that bar begins.
- A change that's aimed at a phrase never misses. If no phrase begins from its first safe bar to the set's last, it has "no bar left".
- A scene may share its name with a laptop or a part, and needn't be launched. A step can't launch a scene, or have an aim.
- A scene can gain steps after a line that cancels it, so long as no earlier line launches it.
- A launch whose bar comes before a cancel's first safe bar is played, even by a laptop that has the cancel by then, since another may not have it (rule 1).
- A pattern is the rest of its line, without the blanks around it, so a `#` in it isn't a comment. The report shows a tab in it as a space.
- A time is judged by its exact total, so `0.5us500ns` is whole.
- So that arithmetic can't overflow, a link's delay and the clock error are at most an hour, and other times at most 1,000,000 hours. A set has 1 to 1,000,000 bars of 1 to 1,000 beats, and a tempo is from 1 to 1,000,000, with up to three decimal places.
- A setting, a name or a link that's given twice is refused, and so is a set that tolerates the failure of all its laptops.
