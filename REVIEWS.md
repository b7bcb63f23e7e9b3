# Reviews

## 2027-01-07, at 9034552
**No bug found.** Four known limits could hurt a user, and are below for the owner to decide.

### What I tried
- 30,000 random sets against a separate model of the rules, with 1 to 5 laptops, fixed link delays, scenes, aims, cancels, every kind of trouble, many ties, and laptops named after the format's words. The exit code, the wait, each change's stamp and `played`, every laptop's bars and the number of accepted copies all matched. About 7,300 of the sets were refused as unsafe, and 570 split.
- About 70 spellings of a time, including ISO 8601 and the limits. Each was read exactly, or refused.
- A byte order mark, CR LF, bare CR, bytes that aren't UTF-8, a no-break space, an empty set, a folder, a full or closed output, and the report piped back in.
- The largest times together, and a million bars with 200,000 changes on one bar or 200,000 clock jumps. Each took about a second or less. Only unlikely sets were slower: a star of 1,000 laptops (23 s), a scene that hushes 50,000 parts (11 s), and 100,000 changes over a link of an hour (12 s).

### For the owner to decide
The first three are exceptions to rule 13, that a called-off launch leaves no mark. In each, the working laptops still agree. Each set begins with these lines:

    laptops ada bo
    scene drop hushes pads

**1. A called-off launch can move another change, though nothing fails.** NOTES.md allows this.

    link ada bo 40ms
    clock error 5ms
    at 0s ada sets clock 5ms
    at 1.946s on bar 5 ada launches drop
    at 1.947s ada sets clock -5ms
    at 1.948s ada sets tempo 60
    at 3s bo cancels drop

The tempo change takes the launch's stamp, 1.951s, and is played on bar 3. Without the launch, it's stamped 1.943s and played on bar 2, so the later bar lines differ. Is that acceptable?

**2. A called-off launch, or a cancel that calls nothing off, can set off a mid-send death.** NOTES.md allows this too.

    link ada bo 40ms
    at 0s ada dies mid-send
    at 1s bo cancels drop

This exits with 4, and with 0 without the cancel, though the ticket says that such a cancel "doesn't affect the exit code". In the same way, ada can die relaying a launch that's then called off, so that a change she'd have sent later is `never sent`. Is that acceptable?

**3. With the same seed, a called-off launch changes the delays of later messages.** NOTES.md doesn't mention this one.

    link ada bo 5ms to 40ms
    tolerate 1 laptop
    at 1s on bar 5 bo launches drop
    at 2s bo cancels drop
    at 3s ada lags 20ms
    at 3s ada sets tempo 60

With `--seed 3`, the tempo change is played on bar 3. Without the launch and the cancel, it goes `nowhere`. With `--seed 4`, it's the other way round. Both answers are fair for a lagging laptop, so I don't count it as a bug, but someone who compares the two runs will see a mark. Should NOTES.md list it as an exception?

**4. The route search can take minutes, with no output.** README.md warns of this. With every two laptops linked, and the link from number `a` to a lower `b` taking `5 + (37a + 61b) % 75` ms, 20 laptops that tolerate 9 laptops and 9 links took 49 s. I stopped 24 that tolerate 11 and 11 after four minutes. Should it say that it's still searching?
