# Everyone Changes on the Bar

Live-coding laptops switch patterns on the same bar, or not at all, with no acknowledgments, even if the sender dies mid-send. `onthebar` simulates a set on such laptops, and prints what each one played.

    stet release -o out/onthebar
    out/onthebar examples/mid-send.set
    out/onthebar examples/nowhere.set --trace --seed 7

`--trace` lists every message and what became of it, and `--seed` chooses other delays. A set of `-` is read from standard input. The exit code is the first of these that applies:

| Code | Meaning |
|-|-|
| 2 | The set is invalid, or can't be made safe |
| 3 | Output was lost |
| 1 | The working laptops split |
| 4 | More failed than the set tolerates, so the promise doesn't cover it |
| 0 | The failures stayed within the tolerance, and every working laptop played the same bars |

| Example | What happens |
|-|-|
| [mid-send.set](examples/mid-send.set) | The sender dies with one copy sent, a link breaks, and the rest still change together |
| [nowhere.set](examples/nowhere.set) | A change leaves too late, and no working laptop plays it |
| [tempo.set](examples/tempo.set) | A tempo change moves a bar line, and two changes share a bar |
| [drop.set](examples/drop.set) | A scene waits for its bar though its sender dies, and a tempo change makes another change miss |
| [call-off.set](examples/call-off.set) | A launch is called off and made again for a later bar, and a second cancel comes too late |
| [too-many.set](examples/too-many.set) | More links break than were tolerated, and the band splits |

Their output is in [test/expected](test/expected).

## How it works
The sender stamps a change by its own clock, and each laptop relays it once. With `skew` as twice the clock error, a copy that has crossed `h` links is accepted only if the receiver's clock is from `h × skew` before the stamp to `h × (slowest link + skew)` after it.

    wait = tolerated laptops × (slowest link + skew) + slowest route + skew

The slowest route is the longest that the quickest route between two working laptops can take, after any tolerated failures. If those could cut the network in two, the set is refused, with an example.

A change's first safe bar is the first that begins after its stamp plus the wait. Tempo changes are broadcast in the same way, so all agree on the bar lines too. Changes that share a bar go by stamp, then by the sender's place in the list of laptops, and then in the order that they were made. The last one wins.

A scene's launch is one change and one message. Its steps apply together, at its place among the bar's changes, in the order written.

An unaimed change is played on its first safe bar. An aimed one is sent, relayed and accepted in just the same way, and then waits for its bar, without holding up any other. If a working laptop didn't play it, the report goes by that laptop's bar lines: `no bar left` if the bar comes after the set's last, or else `missed` if it began too soon, or else `nowhere`. A miss isn't a failure.

A cancel is sent like any change, and takes effect as its first safe bar begins. It calls off each launch of its scene that comes before it in the usual order, and is waiting for that bar or a later one. So it has to be stamped more than the wait before the launch's bar. The report says `cancelled by #2` of such a launch, naming the earliest cancel that calls it off, but one that missed, went nowhere or has no bar left still says so. Neither is listed among a bar's changes. Order goes by stamps, so to launch again from another laptop, you must wait more than twice the clock error after the cancel.

A cancel's own `played` is `didn't stop #1` if a working laptop played an earlier launch of its scene on a bar that starts at or after the cancel's stamp. That names the earliest such launch, whether the cancel was late or lost, and even if it called off others. Any other cancel shows `-`, or `never sent`.

The set ends as soon as every laptop that's still working has finished its last bar. A cue at that very instant still happens, but no later one does, and no more copies leave or arrive. A living, failed laptop that's behind then plays out its bars with the changes that it holds. If no laptop is working, the set ends when every living one has finished.

The report lists under `Never happened` each trouble cue that took no effect: one that came after the set's end, one for a laptop that was already dead, and a mid-send death that was never set off, or that a later one replaced. That doesn't affect the exit code.

## Writing a set
Only `laptops` is required. Name a laptop, a link or a scene before you use it. A line that begins with `#` is a comment.

A time has to be a whole number of microseconds, so `1000ns` and `1.9000000s` are accepted, and `0.9us` is refused.

| Line | Meaning |
|-|-|
| `laptops ada bo cy` | Who plays. A name can't be `plays` or `sets`, or begin with `#` |
| `link ada bo 5ms to 40ms` | A two-way link, and its delay. With one time, the delay is exact |
| `clock error 5ms` | How far a working clock may be from the true time (0s by default) |
| `tolerate 1 laptop` | How many laptops may fail in the whole set (0) |
| `tolerate 2 links` | How many links may fail as well (0) |
| `bars 16`, `beats 3`, `tempo 92.5` | The set's length (8), the beats in a bar (4) and the opening tempo (120) |
| `phrase 8` | The bars in a phrase, from 1 to 1,000,000 (4). The first phrase begins on bar 1 |
| `opening drums bd ~ sn ~` | A part's pattern in bar 1 |
| `at 3s ada plays drums bd bd sn` | A change. The pattern is any text |
| `at 3s ada hushes drums` | A change that silences a part |
| `at 3s ada sets tempo 140` | A change of tempo |
| `scene drop hushes pads` | Adds a step to a scene, whose name is any word: `plays`, `hushes` or `sets tempo`, as in a cue. All its steps have to come before any line that launches it |
| `at 3s ada launches drop` | A change that applies all of a scene's steps |
| `at 5s bo cancels drop` | A change that calls off the scene's earlier launches that are still waiting, whoever made them. It can't have an aim, or be a scene's step |
| `at 3s on bar 17 ada launches drop` | Aims any other change at a bar, from 1 to 1,000,000. Unless that bar begins after the stamp plus the wait, the change has missed, and is never played |
| `at 3s on phrase ada hushes drums` | Aims such a change at the first bar that begins a phrase, from its first safe bar onward. The cues below are trouble, and can't have an aim |
| `at 3s ada sets clock -4ms` | Puts its clock that far from the true time. Beyond the clock error, that's a failure |
| `at 3s ada dies` | It stops for good |
| `at 3s ada dies mid-send reaching bo` | It dies in its next send or relay, and only the neighbors named after `reaching`, if any, get a copy |
| `at 3s ada lags 200ms` | It holds back all that it sends from then on for that long, and loses what it's holding if it dies |
| `at 3s link ada bo breaks` | The link loses everything, even what's on its way |
| `at 3s link ada bo lags 1s` | The link takes that much longer |

## What's proved, and what's tested
The proofs are about runs that finish. That none crashes or hangs is only tested. In what follows:
- A *working* laptop is one with no failure in the report.
- A laptop *holds* each change that it has sent or accepted.
- *Earlier* and *later* changes go by stamp, then by sender, and then in the order made. Clocks differ, so that isn't always the order of their cues.
- A change's *own bar* is the one that it's aimed at, or its first safe bar if it has no aim. One that has missed has none.
- A launch is *called off* on a laptop that holds a later cancel of its scene, if the cancel is safe by the launch's own bar.

**Proved of every simulated set,** with any seed, if its failures stay within its tolerance (`play_set` in src/simulation.stet):
- Every working laptop plays the whole set, and they all play the same bars: the same bar lines, the same changes in the same order, and the same sound. So even a failed laptop's change is played on the same bar by all of them, or by none.
- A working laptop's change is stamped within the clock error of its cue. Every working laptop plays it on its own bar, if the set has that bar, and on no other. But a cancel, or a launch that's called off, is played on no bar.
- From the first safe bar of a working laptop's cancel, no working laptop plays an earlier launch of that scene.

The last two don't cover a cue that's after the set's end, or within the clock error of it.

All three rest on a proof for any network, simulated or not (src/agreement.stet and src/promise.stet). It assumes that no laptop lies, and that working clocks and links keep to their bounds. It allows no time for relaying, so on real laptops a link's bound has to include that. The simulation is proved to meet those assumptions.

**Proved of every simulated set, whatever fails:** a laptop only plays changes that were cued, with all their steps and their aim, and only a cancel that was cued calls a launch off. So each laptop plays a launch whole, on one bar, or not at all. But if more fails than the set tolerates, two laptops may play it on different bars, or just one may play it.

**Proved of trouble** (`play_set`), whatever fails: every trouble cue has a record of whether it happened. Each failure comes from trouble beyond the bounds that's recorded as having happened, and all such trouble has a failure to show for it.

**Proved of the set's end** (src/simulation.stet): it doesn't come until every working laptop has finished. Once they have, if there are any, no cue or copy has its turn, and playing out the remaining bars adds no failure.

**Proved of what a cancel didn't stop** (src/unstopped.stet): a launch is named exactly when one of the given laptops played an earlier launch of that scene from the cancel's stamp onward, and it's the earliest. That the report gives it the right laptops, and prints its answer, is only tested.

**Proved of each laptop's code** (src/laptop.stet), whatever messages and clock readings it gets:
- It accepts a copy exactly when the copy is new, is within the window for its hop count, and its first safe bar hasn't begun. Its aim makes no difference.
- A change that it holds is played on its own bar, if the laptop gets that far, and on no other. So one that has missed is never played. Nor is a cancel, or a launch that's called off.
- A cancel calls off nothing but earlier launches of its own scene.
- Each bar is as long as its beats take at its own tempo, rounded down to a microsecond.
- Changes that share a bar go by stamp, by sender, and then in the order that they were made. A bar sounds like the one before it, except for all the steps of its changes, in order. The last for each part, and for the tempo, wins.
- Two laptops that began alike, and hold the same changes, have played the same bars, however those changes arrived.
- A launch that's called off leaves no mark, so long as the laptop holds the same other changes, with the same stamps, as it would have without it. Nor does a cancel that calls nothing off. But sending either one can alter those other changes: a laptop may die mid-send in it, it may delay the sender's next stamp if its clock is then set back, and the seed gives later messages other delays.
- Sending, receiving and playing never revise a bar that's been played.

**Proved of the route search** (src/network.stet): if a set is played, then after any failures that it tolerates, every two working laptops still have a route that takes no longer than the slowest route in the wait. The library's search that proposes each route isn't proved, so its routes are checked on every call, and a wrong one would stop the program.

**Proved of the verdict** (src/verdict.stet): it counts just the laptops and links that have a failure on record. It finds a split exactly when two working laptops played differently, and names the first such bar. It never finds one in a set whose failures are within its tolerance.

**Proved of the wait** (src/timing.stet and `play_set`): every laptop waits just what the formula gives, from the set's own tolerated laptops, slowest link and clock error, and from the slowest route that was worked out. That this route isn't too long is only tested.

**Proved of the exit code** (src/main.stet): a set that's played exits with 0 only if the failures on record are within its tolerance, and every working laptop played the same bars.

**Only tested:**
- That a set is refused as unsafe only if it really can be cut, and that the slowest route is no longer than it has to be, so that no change is put off for nothing. It's tested against every combination of failures on up to 13 laptops, and against known answers on up to 40.
- That trouble does what its cue says. That includes when each copy leaves and arrives, and that a lagging laptop loses its unsent copies only if it dies. The proofs only show that a laptop or a link with no failure on record kept to its bounds.
- That `Never happened` lists each cue that took no effect once, and no other. The proof doesn't cover trouble within the bounds, or which of two like cues happened.
- That a cue at the instant of the set's end still happens, that a failed laptop plays out its bars, and when a set with no working laptop ends.
- That each cue makes just one change of its own, and that a laptop's cues for the same instant are made in the file's order, so that you can cancel and at once launch again. Whole sets are compared with a plain model, on random sets with scenes, aims and cancels, and at the worst-case timings.
- That a whole set sounds the same if you delete its cancels and the launches that they called off. That's tested on sets with no trouble cues. With trouble, even a clock that's set within the clock error, it can sound different.
- Reading a set. Times are compared with exact arithmetic, and every kind of line is read with laptops that are named after the format's own words.
- The report's text, including that the wait's three parts are right and add up to it, whether a change is said to have missed or been cancelled, and by which cancel, and that a trace has each copy once.
- That a good set does exit with 0, and which code each other set gets.

The route search is exact, so its time can grow exponentially with the tolerated failures. 32 fully linked laptops that tolerate 8 laptops and 4 links take a second or two. But if their links' delays all differ, tolerating 8 and 8 can take 45 seconds, and 20 such laptops that tolerate 9 and 9 can take over three minutes. 100 in a ring, each linked to its four nearest, that tolerate 2 laptops and 1 link take about half a minute.
