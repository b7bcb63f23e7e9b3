# Everyone Changes on the Bar

When several people live-code music on their own laptops, a change of pattern has to land on the same bar for all of them. This project has the rules by which the laptops do that without waiting for acknowledgments. Every working laptop plays a change on the same bar, or none plays it, even if its sender dies halfway through sending it.

The command `onthebar` tries those rules on a simulated network. You give it a *set*, which is a text file that lists the laptops, their links, the changes that people make and the things that go wrong. It prints what each laptop played. It makes no sound, and uses no real network.

## Running a set
This set is in [examples/trio.set](examples/trio.set):

    # Ada changes the drums just before bar 3, and dies with only bo's copy sent.
    laptops ada bo cy
    link ada bo 5ms to 40ms
    link ada cy 5ms to 40ms
    link bo cy 5ms to 40ms
    clock error 5ms
    tolerate 1 laptop
    opening drums bd ~ sn ~

    at 1s cy plays bass c2 eb2
    at 3.95s ada dies mid-send reaching bo
    at 3.95s ada plays drums bd bd sn cp

Build the program, which takes a few minutes the first time, and play the set:

    stet release -o out/onthebar
    out/onthebar examples/trio.set

It prints this report:

    A change is safe 100ms after its stamp:
      50ms  for 1 failed laptop to pass it on
      40ms  for the slowest route after any tolerated failures
      10ms  for the difference between two clocks

    Changes:
      #  from  stamp  safe after  played    change
      1  cy    1s     1.1s        on bar 2  bass: c2 eb2
      2  ada   3.95s  4.05s       on bar 4  drums: bd bd sn cp

    Failures:
      3.95s  ada died mid-send, with a copy on its way to bo

    bo and cy played:
      bars  start  tempo  changes  patterns
      1     0s     120    -        drums: bd ~ sn ~
      2-3   2s     120    #1       drums: bd ~ sn ~ | bass: c2 eb2
      4-8   6s     120    #2       drums: bd bd sn cp | bass: c2 eb2

    ada, which failed, played:
      bars  start  tempo  changes  patterns
      1     0s     120    -        drums: bd ~ sn ~
      2     2s     120    #1       drums: bd ~ sn ~ | bass: c2 eb2

    1 laptop and 0 links failed, which is within what the set tolerates.
    Every working laptop played the same 8 bars.

Add `--trace` to list every message and what became of it, or `--seed 7` to choose other delays. The same seed always gives the same run. A set of `-` is read from standard input.

## Reading the report
The report begins with the *wait*, which is the longest that a change may need to reach every working laptop. A laptop is *working* if it has no failure anywhere in the report.

`Changes` numbers the changes. A change's *stamp* is the time on its sender's clock, and its *first safe bar* is the first that begins after the stamp plus the wait. Ada's drums were only safe after 4.05s, so they were too late for bar 3, which began at 4s. Bo passed them on to cy, and both played them on bar 4.

`Failures` lists the trouble that took a laptop or a link outside the bounds that the set declares. Then come the bars that were played. Working laptops that played alike share a table, and each failed laptop has its own. A new row begins at each bar that has a change. The last two lines say whether the failures stayed within what the set tolerates, and whether the working laptops agreed.

The `played` column gives the first of these answers that applies. If the working laptops differ, it says which of them each answer is for.

| Answer | Meaning |
|-|-|
| `never sent` | The set had ended, or the laptop was dead, or its clock had gone back so far that the first safe bar had already begun |
| `didn't stop #1` | This is a cancel, but a working laptop played an earlier launch of its scene, on a bar that starts at or after the cancel's stamp. It names the earliest such launch, whether the cancel was late or lost, and even if it called off others |
| `-` | This is any other cancel, or no laptop kept working |
| `on bar 4` | The change was played on that bar |
| `cancelled by #2` | This launch was called off, and that's the earliest cancel that did so. A launch that wouldn't have been played anyway gets one of the answers below |
| `missed` | The bar that it was aimed at began too soon. A miss isn't a failure |
| `no bar left` | Its bar would come after the set's last |
| `nowhere` | The laptop never accepted a copy |

A report may also have a section called `Never happened`. It lists each trouble cue that took no effect: one that came after the set's end, one for a laptop that was already dead, and a mid-send death that was never set off, or that a later one replaced. That doesn't affect the exit code.

The exit code is the first of these that applies:

| Code | Meaning |
|-|-|
| 2 | The set is invalid, or can't be made safe |
| 3 | Output was lost |
| 1 | The working laptops split |
| 4 | More failed than the set tolerates, so the promise doesn't cover it |
| 0 | The failures stayed within the tolerance, and every working laptop played the same bars |

## Writing a set
Only `laptops` is required. Name a laptop, a link or a scene before you use it. A line that begins with `#` is a comment. A line that begins with `at` is a *cue*, either for a change or for trouble.

A time has to be a whole number of microseconds, so `1000ns` and `1.9000000s` are accepted, and `0.9us` is refused.

| Line | Meaning |
|-|-|
| `laptops ada bo cy` | Who plays. A name can't be `plays` or `sets`, or begin with `#` |
| `link ada bo 5ms to 40ms` | A two-way link, and its delay. With one time, the delay is exact |
| `clock error 5ms` | How far a working clock may be from the true time (0s by default) |
| `tolerate 1 laptop` | How many laptops may fail in the whole set (0) |
| `tolerate 2 links` | How many links may fail as well (0) |
| `bars 16`, `beats 3`, `tempo 92.5` | The set's length (8), the beats in a bar (4) and the opening tempo (120) |
| `phrase 8` | The bars in a phrase, from 1 to 1,000,000 (4). The first phrase begins on bar 1 |
| `opening drums bd ~ sn ~` | A part's pattern in bar 1 |
| `at 3s ada plays drums bd bd sn` | A change. The pattern is any text |
| `at 3s ada hushes drums` | A change that silences a part |
| `at 3s ada sets tempo 140` | A change of tempo |
| `scene drop hushes pads` | Adds a step to a scene, whose name is any word: `plays`, `hushes` or `sets tempo`, as in a cue. All its steps have to come before any line that launches it |
| `at 3s ada launches drop` | A change that applies all of a scene's steps |
| `at 5s bo cancels drop` | A change that calls off the scene's earlier launches that are still waiting, whoever made them. It can't have an aim, or be a scene's step |
| `at 3s on bar 17 ada launches drop` | Aims any other change at a bar, from 1 to 1,000,000. Unless that bar begins after the stamp plus the wait, the change has missed, and is never played |
| `at 3s on phrase ada hushes drums` | Aims such a change at the first bar that begins a phrase, from its first safe bar onward. The cues below are trouble, and can't have an aim |
| `at 3s ada sets clock -4ms` | Puts its clock that far from the true time. Beyond the clock error, that's a failure |
| `at 3s ada dies` | It stops for good |
| `at 3s ada dies mid-send reaching bo` | It dies in its next send or relay, and only the neighbors named after `reaching`, if any, get a copy |
| `at 3s ada lags 200ms` | It holds back all that it sends from then on for that long, and loses what it's holding if it dies |
| `at 3s link ada bo breaks` | The link loses everything, even what's on its way |
| `at 3s link ada bo lags 1s` | The link takes that much longer |

There are more sets in [examples](examples), and their reports are in [test/expected](test/expected).

| Example | What happens |
|-|-|
| [mid-send.set](examples/mid-send.set) | The sender dies with one copy sent, a link breaks, and the rest still change together |
| [nowhere.set](examples/nowhere.set) | A change leaves too late, and no working laptop plays it |
| [tempo.set](examples/tempo.set) | A tempo change moves a bar line, and two changes share a bar |
| [drop.set](examples/drop.set) | A scene waits for its bar though its sender dies, and a tempo change makes another change miss |
| [call-off.set](examples/call-off.set) | A launch is called off and made again for a later bar, and a second cancel comes too late |
| [too-many.set](examples/too-many.set) | More links break than were tolerated, and the working laptops split |

## How it works
The sender stamps a change by its own clock, and each laptop relays it once. With `skew` as twice the clock error, a copy that has crossed `h` links is accepted only if the receiver's clock is from `h × skew` before the stamp to `h × (slowest link + skew)` after it.

    wait = tolerated laptops × (slowest link + skew) + slowest route + skew

The slowest route is the longest that the quickest route between two working laptops can take, after any tolerated failures. If those could cut the network in two, the set is refused, with an example.

Tempo changes are broadcast like any other, so the working laptops agree on the bar lines too, even if one moves while another change is on its way. Changes that share a bar go by stamp, then by the sender's place in the list of laptops, and then in the order that they were made. The last one wins. On this page, *earlier* and *later* changes go by that order. Clocks differ, so it isn't always the order of their cues, or of their numbers in the report.

An unaimed change is played on its first safe bar. An aimed one is sent, relayed and accepted in just the same way, and then waits for the bar that it's aimed at, without holding up any other. Either way, that's the change's *own bar*. One that has missed has none.

A scene's launch is one change and one message. Its steps apply together, at its place among the bar's changes, in the order written.

A cancel is sent like any change, and takes effect as its first safe bar begins. It *calls off* each earlier launch of its scene that's waiting for that bar or a later one. So it has to be stamped more than the wait before the launch's bar. Neither the cancel nor such a launch is listed among a bar's changes. Order goes by stamps, so to launch again from another laptop, you must wait more than twice the clock error after the cancel.

The set ends as soon as every laptop that's still working has finished its last bar. A cue at the very instant when the last of them finishes still happens, but no later one does, and no more copies leave or arrive. A living, failed laptop that's behind then plays out its bars with the changes that it holds. If no laptop is working, the set ends when every living one has finished.

The search for the slowest route is exact, so its time can grow exponentially with the tolerated failures, and nothing is printed until it ends. 32 fully linked laptops that tolerate 8 laptops and 4 links take a second or two. But if their links' delays all differ, tolerating 8 and 8 can take 45 seconds, and 20 such laptops that tolerate 9 and 9 can take over three minutes. 100 in a ring, each linked to its four nearest, that tolerate 2 laptops and 1 link take about half a minute.

## What's proved, and what's only tested
The proofs are about runs that finish. That no run crashes or hangs is only tested. Below, a laptop *holds* each change that it has sent or accepted.

### We all play the same bars
For every set whose failures stay within its tolerance, and every seed, these are proved:
- Every working laptop plays the whole set, with the same bar lines, the same changes in the same order, and the same sound. So even a failed laptop's change is played on the same bar by all of them, or by none.
- If your laptop keeps working, your change is stamped within the clock error of its cue. Every working laptop plays it on its own bar, if the set has that bar, and on no other. But a cancel, or a launch that's called off, is played on no bar.
- If your laptop keeps working, then from the first safe bar of your cancel, no working laptop plays an earlier launch of that scene.

The last two don't cover a cue that's after the set's end, or within the clock error of it.

All three rest on a proof for any network, simulated or not. It assumes that no laptop lies about a change, its stamp or its hop count, and that working clocks and links keep to their bounds. It allows no time for relaying, so on real laptops a link's bound has to include that. The simulation is proved to meet those assumptions.

It's only tested that each cue makes just one change of its own, and that a laptop's cues for the same instant are made in the file's order, so that you can cancel and at once launch again. The tests compare whole sets with a plain model, on random sets with scenes, aims and cancels, and at the worst-case timings.

### My laptop keeps the rules, whatever fails
These are proved of each laptop:
- It never revises a bar that it has played.
- It accepts a copy exactly when the copy is new, is within the window for its hop count, and its first safe bar hasn't begun. The aim makes no difference.
- It plays a change that it holds on that change's own bar, if it gets that far, and on no other. It never plays a change that has missed, a cancel, or a launch that's called off by a cancel that it holds.
- It only plays changes that were cued, with all their steps and their aim. So it plays a launch whole, on one bar, or not at all. But if more fails than the set tolerates, two laptops may play a launch on different bars, or just one may play it.
- Changes that share a bar go in the order given above. A bar sounds like the one before it, except for all the steps of its changes, of which the last for each part, and for the tempo, wins.
- Each bar is as long as its beats take at its own tempo, rounded down to a microsecond.
- Two laptops that began alike, and hold the same changes, have played the same bars as far as both have got, however those changes arrived.

### A cancel calls off just what it should
It's proved that only a cancel that was cued calls anything off, and that it calls off nothing but earlier launches of its own scene.

It's proved that a launch that's called off leaves no mark on a laptop's music, and nor does a cancel that calls nothing off. That's so long as the laptop holds the same other changes, with the same stamps, as it would have without it. But sending either one can alter those other changes. A laptop may die mid-send in it, it may delay the sender's next stamp if its clock is then set back, and the seed gives later messages other delays. That a whole set sounds the same without its cancels and the launches that they called off is only tested, on sets with no trouble cues. With trouble, even a clock that's set within the clock error, it can sound different.

The search behind `didn't stop` is proved to name a launch exactly when one of the laptops that it's given played an earlier launch of that scene from the cancel's stamp onward, and to name the earliest. That the report gives it the right laptops, and prints its answer, is only tested.

### The wait is long enough, and no longer
It's proved that if a set is played, then after any failures that it tolerates, every two working laptops still have a route that takes no longer than the slowest route in the wait. The library's search that proposes each route isn't proved, so its routes are checked on every call, and a wrong one would stop the program. It's also proved that every laptop waits just what the formula gives, from that slowest route and from the set's own tolerated laptops, slowest link and clock error.

It's only tested that the slowest route is no longer than it has to be, and that a set is refused as unsafe only if it really can be cut. The tests try every combination of failures on up to 13 laptops, and known answers on up to 40.

### I can trust the verdict
These are proved:
- A set that's played exits with 0 only if the failures on record are within its tolerance, and every working laptop played the same bars.
- The verdict counts just the laptops and links that have a failure on record. It finds a split exactly when two working laptops played differently, and names the first such bar. It never finds one in a set whose failures are within its tolerance.
- Every trouble cue has a record of whether it happened. Each failure comes from trouble beyond the bounds that's recorded as having happened, and all such trouble has a failure to show for it.
- The set doesn't end until every working laptop has finished. Once they have, if there are any, no cue or copy has its turn, and playing out the remaining bars adds no failure.

These are only tested:
- A good set does exit with 0, and each other set gets the right code.
- Trouble does what its cue says. That includes when each copy leaves and arrives, who gets one in a mid-send death, and that a lagging laptop loses its unsent copies only if it dies. The proofs only show that a laptop or a link with no failure on record kept to its bounds.
- `Never happened` lists each cue that took no effect once, and no other. The proof doesn't cover trouble within the bounds, or which of two like cues happened.
- A cue at the instant of the set's end still happens, a failed laptop plays out its bars, and a set with no working laptop ends when it should.

### My set means what I wrote, and the report says what happened
Reading a set is only tested. Times are compared with exact arithmetic, and every kind of line is read with laptops that are named after the format's own words.

The report's text is only tested too. That includes that the wait's three parts are right and add up to it, whether a change is said to have missed or been cancelled, and by which cancel, and that a trace has each copy once.

## Working on the code
A change has to pass `stet prove --thorough`, and then `stet test --thorough --scripts`. [NOTES.md](NOTES.md) has the rules that the comments cite by number.

| To find | Look in src/ at |
|-|-|
| The protocol | laptop.stet, and then timing.stet, aims.stet, cancels.stet and music.stet |
| The slowest route | network.stet |
| The simulation | simulation.stet, whose `play_set` has the claims about a whole set, and its parts in simulation/. outcome.stet has what it returns, and guarantees.stet has the terms of its claims |
| The command | main.stet, which uses setlist.stet to read a set, and verdict.stet, unstopped.stet and report.stet to describe it |
| Why the laptops agree | promise.stet, which joins agreement.stet and history.stet. Other modules keep their lemmas in proofs/ |
| The tests of one module | The .tests file of the same name |
| The tests of whole sets | cases/, which has a file for each subject. The plain models are plain_*.tests |

The scripts in [test](test) run the built program, including on the largest sets.
