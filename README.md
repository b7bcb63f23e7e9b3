# Everyone Changes on the Bar

Live-coding laptops switch patterns on the same bar, or not at all, with no acknowledgments, even if the sender dies mid-send. `onthebar` simulates a set on such laptops, and prints what each one played.

    stet release -o out/onthebar
    out/onthebar examples/mid-send.set
    out/onthebar examples/nowhere.set --trace --seed 7

`--trace` lists every message and what became of it, and `--seed` chooses other delays. A set of `-` is read from standard input. The exit code is 0 if the working laptops agreed, 1 if they split, 2 if the set is invalid or can't be made safe, and 3 if output was lost.

| Example | What happens |
|-|-|
| [mid-send.set](examples/mid-send.set) | The sender dies with one copy sent, a link breaks, and the rest still change together |
| [nowhere.set](examples/nowhere.set) | A change leaves too late, and no working laptop plays it |
| [tempo.set](examples/tempo.set) | A tempo change moves a bar line, and two changes share a bar |
| [too-many.set](examples/too-many.set) | More links break than were tolerated, and the band splits |

Their output is in [test/expected](test/expected).

## How it works
The sender stamps a change by its own clock, and each laptop relays it once. With `skew` as twice the clock error, a copy that has crossed `h` links is accepted only if the receiver's clock is from `h × skew` before the stamp to `h × (slowest link + skew)` after it.

    wait = tolerated laptops × (slowest link + skew) + slowest route + skew

The slowest route is the longest that the quickest route between two working laptops can take, after any tolerated failures. If those could cut the network in two, the set is refused, with an example.

A change's first safe bar is the first that begins after its stamp plus the wait. Tempo changes are broadcast in the same way, so all agree on the bar lines too. Changes that share a bar go by stamp, then by the sender's place in the list of laptops, and then in the order that they were made. The last one wins.

## Writing a set
Only `laptops` is required. Name a laptop or a link before you use it. A line that begins with `#` is a comment.

| Line | Meaning |
|-|-|
| `laptops ada bo cy` | Who plays |
| `link ada bo 5ms to 40ms` | A two-way link, and its delay. With one time, the delay is exact |
| `clock error 5ms` | How far a working clock may be from the true time (0s by default) |
| `tolerate 1 laptop` | How many laptops may fail in the whole set (0) |
| `tolerate 2 links` | How many links may fail as well (0) |
| `bars 16`, `beats 3`, `tempo 92.5` | The set's length (8), the beats in a bar (4) and the opening tempo (120) |
| `opening drums bd ~ sn ~` | A part's pattern in bar 1 |
| `at 3s ada plays drums bd bd sn` | A change. The pattern is any text |
| `at 3s ada hushes drums` | A change that silences a part |
| `at 3s ada sets tempo 140` | A change of tempo |
| `at 3s ada sets clock -4ms` | Puts its clock that far from the true time. Beyond the clock error, that's a failure |
| `at 3s ada dies` | It stops for good |
| `at 3s ada dies mid-send reaching bo` | It dies in its next send or relay, and only the neighbors named after `reaching`, if any, get a copy |
| `at 3s ada lags 200ms` | All that it sends from then on is that late |
| `at 3s link ada bo breaks` | The link loses everything, even what's on its way |
| `at 3s link ada bo lags 1s` | The link takes that much longer |

## What's proved, and what's tested
**Proved of each laptop's code** (src/laptop.stet), whatever messages and clock readings it gets:
- It accepts a copy exactly when the copy is new, is within the window for its hop count, and its bar hasn't begun.
- A change that it has sent or accepted stays until its first safe bar, and is played on that bar and no other, with each bar as long as its own tempo makes it.
- Changes that share a bar are in the order of their stamps. Two laptops that are in step and hold the same safe changes play the same next bar, however those arrived.
- Sending, receiving and playing never revise a bar that's been played.

**Proved of the protocol** (src/agreement.stet), on any network within the declared bounds: if one working laptop takes a change, every working laptop has it before its first safe bar. That proof is about a model of how a change spreads, with the same deadlines and wait as the code, and it takes the slowest route as given.

**Only tested:**
- Finding the slowest route, or a partition, against trying every combination of failures on small networks.
- That whole simulated sets keep the promise, against a plain model, on random sets and at the worst-case timings.
- How long a bar is at each tempo, what a change does to the sound, reading a set, and the report.

The route search is exact, so its time can grow exponentially with the tolerated failures. 32 fully linked laptops that tolerate 8 laptops and 4 links take about a second. 100 in a ring, each linked to its four nearest, that tolerate 2 laptops and 1 link take about half a minute.
