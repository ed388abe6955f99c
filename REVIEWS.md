# Reviews

## 2027-01-08, at ebbb412
One bug, which is in speed. No wrong answer, lost message or panic was found.

### What was tried
- About 9,000 random sessions through a built caller, against a brute-force model written for this review. They had rules of 1 to 8 slots, channels of 0 to 4 fields, many ties, values and times at an Int's ends, corrections, withdrawals, overdue channels, faults, pauses and limits on tries. Every firing, expiry, stop, next moment and shortfall agreed, apart from those that a limit left undecided or unknown. `survey` always agreed with `waiting`.
- The same changes made by `correct`, and by withdrawing and posting again, with 2,000 to 300,000 duties and as many drivers.
- Surveys of 2,000 duties under a rule with 8, 16 or 32 slots, and one with 32 slots and nearly 10,000 parts. The slowest took 7 s, which is within what README.md says.
- README.md's three examples, in a new project after `stet add`. Each prints what's shown.

Bug 1 and the first question both use the rule from the ticket on corrections. It waits for a duty (number, route, ends), and then a driver (badge, route, until) with the same route, whose until is at least the duty's ends.

### Bug 1: after many corrections, one run takes minutes
**Input.** With n = 300,000, no limit on tries, and i from 0 to n - 1:
1. Post each driver (i, i / 30, 1100), and then each duty (i, i / 30, 1200). So a route has 30 of each, and none suit. Run.
2. Correct each driver to (i, i / 30, 1000).
3. Run.

**Right answer.** The last run is idle with no firings, in well under a second. README.md says that "at worst, an arrival or a corrected message is tried against every waiting message that shares its key", which is 30 here, and it gives times for a million waiting duties. The first run searches the same messages from scratch in 65 ms.

**What it did.** It was idle with no firings, after **176 s**. The time grows at least with the square of n, though a route never has more messages.

| n | The first run | The run after correcting | The run after withdrawing and posting instead |
|-:|-:|-:|-:|
| 2,000 | under 1 ms | 5 ms | |
| 10,000 | 1 ms | 144 ms | |
| 30,000 | 5 ms | 1.6 s | |
| 100,000 | 11 ms | 13 s | 33 ms |
| 300,000 | 65 ms | 176 s | 178 ms |

- The corrections needn't come in a batch. With n = 100,000 and a run after each, they take 14 ms in all. But post nine more drivers who suit nobody, and the next run takes 13 s.
- A limit on tries doesn't keep it short. With n = 100,000 and `max_tries: 1_000_000`, the run took 3.5 s to give up, where README.md's other searches with that limit take about 30 ms.

### For the owner to decide
README.md or NOTES.md allows each of these, but each could hurt a user.

1. **With a limit on tries, corrections can stop dispatch for as long as they keep coming.** Should a run after a correction have to get further than the one before?
   - Use `max_tries: 100_000`, which README.md says suits a depot. For i from 0 to 4,999, post driver (i, i mod 250, 1100) and duty (i, i mod 250, 1200), and run. Every run is idle.
   - In minute 1, correct the first nine drivers' until to 1000. In each later minute, correct just the first in the same way. In every minute, also post a duty and a driver on route 9999 who suit each other, and call `run_to(minute)` once.
   - **All 200 runs were undecided, nothing departed, and the clock stayed at 0.** With withdrawing and posting in place of correcting, all 200 departed on time. They also did if each undecided run was repeated at once.
   - A rule for a crew of two stalls in the same way with just 2,000 duties and 2,000 drivers on 20 routes, and nine corrections a minute.
   - NOTES.md says that a run after a correction may be undecided, but not that this can last. README.md's advice is to withdraw or correct the message that's stuck, and here none is.
2. **With no labels, yesterday's ticket can rewrite today's driver.** Post (77, 12, 1400) on one machine and (41, 12, 1400) on another. On the second, correcting the first's ticket to (77, 35, 900) gave true, and driver 41 was overwritten. README.md warns only of withdrawing. Should a machine have to be given a label?
3. **One fault stops the whole depot's clock.** A driver's until was the largest Int, meaning "no end", and a routine added 30 to it. Runs to 20 and to 40 both faulted at time 0. A sound driver behind it wasn't taken, and an unrelated duty that ended at 10 didn't expire. The report does name the message. Should other work go on?
4. **With no limit on tries, which is the default, a small rule can block a run.** README.md's convoy, with 100 buses and three drivers, took 28 s to say idle. The cure is a limit, which leads to question 1.
