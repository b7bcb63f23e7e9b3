# Reviews

The owner has settled questions 1 to 8. The program has changed for 5, 7 and 8, and NOTES.md and README.md give the others as limits.

## 2027-01-07, at 9034552
**No bug found.** Four known limits could hurt a user, and are below for the owner to decide.

### What I tried
- 30,000 random sets against a separate model of the rules, with 1 to 5 laptops, fixed link delays, scenes, aims, cancels, every kind of trouble, many ties, and laptops named after the format's words. The exit code, the wait, each change's stamp and `played`, every laptop's bars and the number of accepted copies all matched. About 7,300 of the sets were refused as unsafe, and 570 split.
- About 70 spellings of a time, including ISO 8601 and the limits. Each was read exactly, or refused.
- A byte order mark, CR LF, bare CR, bytes that aren't UTF-8, a no-break space, an empty set, a folder, a full or closed output, and the report piped back in.
- The largest times together, and a million bars with 200,000 changes on one bar or 200,000 clock jumps. Each took about a second or less. Only unlikely sets were slower: a star of 1,000 laptops (23 s), a scene that hushes 50,000 parts (11 s), and 100,000 changes over a link of an hour (12 s).

### For the owner to decide
The first three are exceptions to rule 13, that a called-off launch leaves no mark. In each, the working laptops still agree. Each set begins with these lines:

    laptops ada bo
    scene drop hushes pads

**1. A called-off launch can move another change, though nothing fails.** NOTES.md allows this.

    link ada bo 40ms
    clock error 5ms
    at 0s ada sets clock 5ms
    at 1.946s on bar 5 ada launches drop
    at 1.947s ada sets clock -5ms
    at 1.948s ada sets tempo 60
    at 3s bo cancels drop

The tempo change takes the launch's stamp, 1.951s, and is played on bar 3. Without the launch, it's stamped 1.943s and played on bar 2, so the later bar lines differ. Is that acceptable?

**2. A called-off launch, or a cancel that calls nothing off, can set off a mid-send death.** NOTES.md allows this too.

    link ada bo 40ms
    at 0s ada dies mid-send
    at 1s bo cancels drop

This exits with 4, and with 0 without the cancel, though the ticket says that such a cancel "doesn't affect the exit code". In the same way, ada can die relaying a launch that's then called off, so that a change she'd have sent later is `never sent`. Is that acceptable?

**3. With the same seed, a called-off launch changes the delays of later messages.** NOTES.md doesn't mention this one.

    link ada bo 5ms to 40ms
    tolerate 1 laptop
    at 1s on bar 5 bo launches drop
    at 2s bo cancels drop
    at 3s ada lags 20ms
    at 3s ada sets tempo 60

With `--seed 3`, the tempo change is played on bar 3. Without the launch and the cancel, it goes `nowhere`. With `--seed 4`, it's the other way round. Both answers are fair for a lagging laptop, so I don't count it as a bug, but someone who compares the two runs will see a mark. Should NOTES.md list it as an exception?

**4. The route search can take minutes, with no output.** README.md warns of this. With every two laptops linked, and the link from number `a` to a lower `b` taking `5 + (37a + 61b) % 75` ms, 20 laptops that tolerate 9 laptops and 9 links took 49 s. I stopped 24 that tolerate 11 and 11 after four minutes. Should it say that it's still searching?

## 2027-01-07, a second review, at b0b9ab9
**No bug found.** Four more known limits could hurt a user, and are below for the owner to decide.

### What I tried
I looked where the first review didn't.
- 20,000 random sets of 3 to 8 laptops, with delays that vary, delays of 0s and a different seed for each. In the 8,686 that were refused as unsafe, the failures named were within the tolerance, and did cut the two laptops off. In the rest, the wait matched a search of every combination of failures.
- The traces of those sets, about 1.4 million rows with all ten results. Each copy's time, hop count and result fitted the cues, and none was missing or repeated. Every laptop's bars, the `played` column and the exit code followed from the trace and the Failures table. `--trace` changed nothing else in the report.
- That older sets keep their output and speed. About 8,000 of the sets had no cancel, and gave the same output and exit code at 3f9cd90. About 4,000 had no scene or aim either, and did so at a3065dc too. Two long sets took about the same time in all three.
- 80 networks of 10 to 24 laptops, fully linked or in two rooms, most at or just past the most that they can tolerate. Each took under 3 s, but for the 20 laptops of limit 4. A four-hour set with 16 laptops and 10,000 changes took 1 s, or 3 s and 1.6 GB with `--trace`.
- 75 spellings of a tempo or a count, control and invisible characters in parts and patterns, wide names, and odd command lines.
- A set read through a link or a pipe, one pasted twice, and each example cut short at every byte. None crashed.

### For the owner to decide
Each follows the ticket or NOTES.md, and the working laptops never split. Each set begins with these lines:

    laptops ada bo
    link ada bo 40ms

**5. A cancel that comes too late looks like one that worked, so moving a launch can play it twice.**

    tolerate 1 laptop
    scene drop hushes pads
    at 1s on bar 3 ada launches drop
    at 3.93s ada cancels drop
    at 3.93s on bar 7 ada launches drop

Both laptops have the cancel by 3.97s, before bar 3 begins at 4s, but it isn't safe until 4.01s. The drop is played on bars 3 and 7, the cancel's `played` is `-`, and the exit code is 0. Should the report say that the cancel was too late?

**6. A cancel can call off a launch that was cued after it, though nothing fails.**

    clock error 50ms
    scene drop hushes pads
    at 0s bo sets clock 50ms
    at 0s ada sets clock -50ms
    at 3s bo cancels drop
    at 3.09s on bar 7 ada launches drop

The launch is #2, and is `cancelled by #1`, since its stamp is the earlier one. So "cancel and at once launch again" is only sure to work from one laptop. Should README.md say that another has to wait more than twice the clock error?

**7. Trouble that's cued after the set's end is dropped without a word, and a tempo change moves that end.**

    at 1s ada sets tempo 240
    at 10s bo dies
    at 10s ada hushes pads

The set now ends at 9s, so it says "Nothing failed" and exits with 0. Without the tempo change, it exits with 4. The hush is listed as `never sent`, but the death isn't listed at all, so a script that's meant to try a death passes without one. Should the report list trouble that never happened?

**8. A failed laptop's slow clock keeps the set open, so trouble after the working laptops have finished still counts.**

    tolerate 1 laptop
    at 1s ada sets clock -10s
    at 20s bo dies

bo finishes its last bar at 16s, yet the report says "No laptop kept working", and the exit code is 4. If ada dies at 1s instead, bo's death doesn't happen, and it's 0. Should the set end when the working laptops finish?
