# Reviews

## 2027-01-08, at ebbb412
One bug, which is in speed. No wrong answer, lost message or panic was found.

### What was tried
- About 9,000 random sessions through a built caller, against a brute-force model written for this review. They had rules of 1 to 8 slots, channels of 0 to 4 fields, many ties, values and times at an Int's ends, corrections, withdrawals, overdue channels, faults, pauses and limits on tries. Every firing, expiry, stop, next moment and shortfall agreed, apart from those that a limit left undecided or unknown. `survey` always agreed with `waiting`.
- The same changes made by `correct`, and by withdrawing and posting again, with 2,000 to 300,000 duties and as many drivers.
- Surveys of 2,000 duties under a rule with 8, 16 or 32 slots, and one with 32 slots and nearly 10,000 parts. The slowest took 7 s, which is within what README.md says.
- README.md's three examples, in a new project after `stet add`. Each prints what's shown.

Bug 1 and the first question both use the rule from the ticket on corrections. It waits for a duty (number, route, ends), and then a driver (badge, route, until) with the same route, whose until is at least the duty's ends.

### Bug 1: after many corrections, one run takes minutes
**Input.** With n = 300,000, no limit on tries, and i from 0 to n - 1:
1. Post each driver (i, i / 30, 1100), and then each duty (i, i / 30, 1200). So a route has 30 of each, and none suit. Run.
2. Correct each driver to (i, i / 30, 1000).
3. Run.

**Right answer.** The last run is idle with no firings, in well under a second. README.md says that "at worst, an arrival or a corrected message is tried against every waiting message that shares its key", which is 30 here, and it gives times for a million waiting duties. The first run searches the same messages from scratch in 65 ms.

**What it did.** It was idle with no firings, after **176 s**. The time grows at least with the square of n, though a route never has more messages.

| n | The first run | The run after correcting | The run after withdrawing and posting instead |
|-:|-:|-:|-:|
| 2,000 | under 1 ms | 5 ms | |
| 10,000 | 1 ms | 144 ms | |
| 30,000 | 5 ms | 1.6 s | |
| 100,000 | 11 ms | 13 s | 33 ms |
| 300,000 | 65 ms | 176 s | 178 ms |

- The corrections needn't come in a batch. With n = 100,000 and a run after each, they take 14 ms in all. But post nine more drivers who suit nobody, and the next run takes 13 s.
- A limit on tries doesn't keep it short. With n = 100,000 and `max_tries: 1_000_000`, the run took 3.5 s to give up, where README.md's other searches with that limit take about 30 ms.

### For the owner to decide
README.md or NOTES.md allows each of these, but each could hurt a user.

1. **With a limit on tries, corrections can stop dispatch for as long as they keep coming.** Should a run after a correction have to get further than the one before?
   - Use `max_tries: 100_000`, which README.md says suits a depot. For i from 0 to 4,999, post driver (i, i mod 250, 1100) and duty (i, i mod 250, 1200), and run. Every run is idle.
   - In minute 1, correct the first nine drivers' until to 1000. In each later minute, correct just the first in the same way. In every minute, also post a duty and a driver on route 9999 who suit each other, and call `run_to(minute)` once.
   - **All 200 runs were undecided, nothing departed, and the clock stayed at 0.** With withdrawing and posting in place of correcting, all 200 departed on time. They also did if each undecided run was repeated at once.
   - A rule for a crew of two stalls in the same way with just 2,000 duties and 2,000 drivers on 20 routes, and nine corrections a minute.
   - NOTES.md says that a run after a correction may be undecided, but not that this can last. README.md's advice is to withdraw or correct the message that's stuck, and here none is.
2. **With no labels, yesterday's ticket can rewrite today's driver.** Post (77, 12, 1400) on one machine and (41, 12, 1400) on another. On the second, correcting the first's ticket to (77, 35, 900) gave true, and driver 41 was overwritten. README.md warns only of withdrawing. Should a machine have to be given a label?
3. **One fault stops the whole depot's clock.** A driver's until was the largest Int, meaning "no end", and a routine added 30 to it. Runs to 20 and to 40 both faulted at time 0. A sound driver behind it wasn't taken, and an unrelated duty that ended at 10 didn't expire. The report does name the message. Should other work go on?
4. **With no limit on tries, which is the default, a small rule can block a run.** README.md's convoy, with 100 buses and three drivers, took 28 s to say idle. The cure is a limit, which leads to question 1.

## 2027-01-08, a second look, at 54e5dfd
Three more bugs, all in speed. No wrong answer, lost message or panic was found. The code hasn't changed since the review above, so its bug and questions are still open, and the numbers here carry on from them. The times are from a built caller, on a shared machine.

### What was tried
- 885 random sessions against a new model, aimed at long queues: 812 ended with over 24 messages on one channel. They had rules of up to 10 slots, routines with nested branches and timed sends, corrections, withdrawals and overdue channels, but no limit on tries. All 24,000 firings and 237,000 shortfalls agreed, including the text of what's missing.
- Rules nested nearly to the limit in five ways, and one nested three million deep, in `main` and in tasks, with and without `--dev`. None crashed. A JavaScript build wasn't tried.
- 10,000 rules on 3 and on 1,000 channels, 500,000 keys chosen to collide, a million messages with random times, and surveys of 2,000 duties that each lack a random set of 31 partners. None took over 3 s.
- The same messages in another order, the same calls on a new machine and a used one, and the same calls with one more rule that can't fire. Those found the bugs.

### Bug 2: a seven-slot rule that can't fire makes corrections take minutes
**Input.** The channels are duty (number, route, ends), driver (badge, route, until) and special (number).
- "Crew", with priority 1, waits for a duty and two drivers. Each has the duty's route, and an until that's at least its ends.
- "Special", with priority 0, waits for a special and six drivers, with no conditions. No special is ever posted.

With n = 10,000, no limit on tries, i from 0 to n - 1, and a run after every call:
1. Post each driver (i, i mod 20, 1100), and then each duty (i, i mod 20, 1200). None suit.
2. Correct each driver to (i, i mod 20, 1000).

**Right answer.** Every run is idle, and step 2 takes well under a second, as it does if "Special" waits for five drivers. The ticket and rule 21 in NOTES.md say that corrections are quick with thousands waiting. README.md says that a rule which waits on an empty channel "costs nothing until a message arrives there". It warns of a crew's corrections only in a batch, but these come one at a time, and "Crew" has just three slots.

**What it did.** Every run was idle, but step 2 took **268 s**.

| n | "Special" has 6 slots | It has 7 | It has 7, and step 2 withdraws and posts |
|-:|-:|-:|-:|
| 2,000 | 2 ms | 2.4 s | |
| 5,000 | 7 ms | 33 s | 1.4 s |
| 10,000 | 40 ms | 268 s | 15 s |

- With the ticket's rule for one driver in place of "Crew", and n = 5,000, it's 6 ms with six slots and 2 s with seven.
- **With a limit on tries, dispatch stops.** Do step 1 with n = 2,000 and `max_tries: 100_000`. Then in each minute m from 1 to 200, correct driver m as in step 2, post a duty and two drivers on route 9999 who suit it, and call `run_to(m)` once. With six slots, all 200 departed. With seven, all 200 runs were undecided, nothing departed, and the clock stayed at 0. That's question 1 above, but with only one correction between runs.

### Bug 3: one run takes minutes if each pair is posted in one order
**Input.** There's one channel, driver (duty, grade). The rule waits for two drivers with the same duty, where the first's grade is above the second's. For i from 0 to n - 1, post (i, 1), and then also (i, 2) unless i is a multiple of 3. Then run once. There are no corrections or times.

**Right answer.** With n = 600,000, which is a million messages, it fires 400,000 times in under a second. It takes 0.4 s if each pair is posted as (i, 2) and then (i, 1). No key has over two messages, and README.md gives 0.7 µs a departure for three million posts and one run.

**What it did.** It fired 400,000 times, in **154 s**. With `max_tries: 1_000`, it took 149 s and didn't give up.

| n | 3,000 | 30,000 | 100,000 | 300,000 | 600,000 |
|-|-:|-:|-:|-:|-:|
| The run | 4 ms | 0.3 s | 3 s | 32 s | 154 s |

It also happens where each slot has its own channel, so README.md's bound on the messages that share a key applies in full. A rule takes a duty (from, to) and a driver (place) whose place is the duty's from, and sends a driver (to). For i from 0 to 449,999, post duty (3i + 1, 3i + 2), duty (3i, 3i + 1), and driver (3i) unless i is a multiple of 3. One run fires 600,000 times in **127 s**. With each two duties swapped, it takes 0.65 s.

### Bug 4: on a used machine, correcting a key is 60 times slower than README.md says
**Input.** A rule waits for a duty, and a bus (fleet, checked) whose checked equals 1. There are no duties or runs.
1. Post 300,000 buses (i, 0), and withdraw them all in random order, as if that were yesterday.
2. Post them again, and correct each to (i, 1), in random order.

**Right answer.** The corrections take seconds at most. On a new machine, withdrawing and posting each instead takes 0.15 s in all. README.md does say that such a correction walks along the messages with the new key, but that it takes 0.13 ms among 500,000. It also says to keep a machine.

**What it did.** They took **497 s**, or 37 s without step 1. Among 500,000 checked buses, one such correction took 8 ms on average after a step like 1, and 0.3 ms on a new machine. With 2,000 buses, they all take 2 ms, so the ticket's sizes are fine.

### For the owner to decide
5. **A message that's posted before the clock is brought up to date can depart in the past.** A duty runs from 300 until 310, and the last run was to 305. At 400, a driver signs in, and the caller posts that and calls `run_to(400)`. The duty departed with that driver at 305, and never expired. That follows the rules, but README.md doesn't tell a live caller to run to the present first, or to give `from:`. Should it?
6. **Labels don't protect a copy.** After `trial = copy machine`, to try something out, driver 77 was posted to the copy and driver 42 to the original. Their tickets were equal, and withdrawing 77's from the original removed 42, though the machine had a label. Likewise, a channel declared on a copy of a rulebook was taken for the next one on the original, so a bus was listed as a spare driver. README.md warns of equal labels, but a copy can't be given another. Should it be possible?

## Since then
Bugs 1 to 4 and question 1 have been mended, and README.md gives the costs that remain. The owner settled questions 2 to 6 as the program stands.
