# joins

This package decides what can leave a bus depot. A departure needs a signed-in driver, a checked bus and a duty that suits both, and these turn up in any order. You write rules that say what has to come together, and post a message as each thing turns up. A run then tells you which departures to make, and you can ask what each waiting duty still lacks.

Nobody is sent out twice, or with a partner that doesn't suit. A rule takes all of its messages or none, and a run never says that it's idle while a departure could be made. Rules of this kind are called *join patterns*.

## A first morning
Add the package to a Stet project with `stet add PATH depot/joins`, where PATH is this folder. It uses no files, network or real clock. Save this program as morning.stet, and run it with `stet run morning.stet`.

```stet
import depot/joins { Machine, Rule, Rulebook }

fn main() {
  var book = Rulebook.new()
  duties = book.channel("duty", ["number", "route", "decks", "ends"])
  drivers = book.channel("driver", ["badge", "route", "until"])
  buses = book.channel("bus", ["fleet", "decks"])
  depart = book.action("depart", ["duty", "driver", "bus"])

  var rule = Rule.new("departure", priority: 1)
  duty = rule.wait_for(duties)  // The message that the others have to suit goes first.
  driver = rule.wait_for(drivers)
  bus = rule.wait_for(buses)
  rule.only_if(driver.field("route").equals(duty.field("route")))
  rule.only_if(driver.field("until").at_least(duty.field("ends")))
  rule.only_if(bus.field("decks").equals(duty.field("decks")))
  rule.act(depart, [duty.field("number"), driver.field("badge"), bus.field("fleet")])
  book.add(rule)

  var machine = Machine.new(book)
  machine.post(buses, [501, 2])
  machine.post(duties, [1, 12, 2, 1300])
  machine.post(duties, [2, 35, 1, 1400])
  machine.post(drivers, [41, 12, 1330])

  report = machine.run()
  for action in report.actions() { Console.print("depart {action.values}") }
  if report.stop != :idle { Log.line("dispatch stopped early") }

  for waiting in machine.survey(duties).messages() {
    for shortfall in waiting.shortfalls() {
      for missing in shortfall.missing() {
        Console.print("duty {waiting.fields[0]} lacks a suitable {missing}")
      }
    }
  }
}
```
```text
depart [1, 41, 501]
duty 2 lacks a suitable driver with route 35
duty 2 lacks a suitable bus with decks 1
```

A *channel* holds one kind of message, and every field is an Int. Each `wait_for` gives the rule a *slot* for one message. When all its slots can be filled, the rule *fires*: it takes those messages, and its *routine* hands you actions or sends more messages.

Keep the word "suitable" when you show what's missing. The text names only the values that have to be equal, so a driver with route 35 may be waiting who can't stay late enough. `missing.details()` gives the channel's name and those values as data.

demo/main.stet has two fuller mornings, with competing rules and a timetable. Run it with `stet run demo/main.stet`.

## Building rules
| Call | What it does |
|-|-|
| `rule.wait_for(channel)` | Adds a slot. Two slots on one channel get different messages. |
| `rule.only_if(condition)` | Adds a condition that the messages have to meet. |
| `rule.act(kind, values)` | Has the routine hand an action to you. |
| `rule.send(channel, values)` | Has the routine post a message, which rules can take in the same run. |
| `rule.branch(condition, then, otherwise)` | Has the routine choose between two lists of `:act(…)`, `:send(…)`, `:send_timed(…)` and `:branch(…)`. |
| `book.add(rule)` | Checks the rule, and fails with a `BuildError` for a mistake such as a misspelled field. |

A value is `slot.field(name)` or `:constant(n)`, or is made from those by `plus`, `minus`, `times`, `min`, `max` and `masked_by`. Arithmetic is exact, and a rule is refused if it could need more than 128 bits, as a product of three fields could. A field or the time counts as any Int, whatever the conditions say, so narrow it with `masked_by`, or with `min` and `max`.

A condition compares two values by `equals`, `differs_from`, `below`, `above`, `at_most`, `at_least` or `has_bits`. You can combine conditions with `:all_of([…])`, `:any_of([…])` and `:opposite(…)`.

A rule can have up to 32 slots and 10,000 parts, and a larger one is refused with `:too_many_slots` or `:too_many_parts`. Each use of a field, constant, `:now`, operation, condition or statement is a part. So comparing two fields takes three parts, or four with `differs_from` and five with `has_bits`.

## Running them
| Call | What it does |
|-|-|
| `machine.post(channel, fields)` | Adds a message, and returns its ticket. Nothing fires yet. |
| `machine.withdraw(ticket)` | Takes a message back, or returns false if it has gone. |
| `machine.correct(ticket, fields)` | Gives a message new fields, or returns false if it has gone. |
| `machine.is_waiting(ticket)`, `is_held(ticket)`, `fields(ticket)` | Look at one message. |
| `machine.run()`, `run(max_firings)` | Fires rules, and reports what each firing took, did and sent. The clock stays put. |
| `machine.run_to(time)`, `run_to(time, max_firings)` | Does the same, and moves the clock on as far as that time. |
| `machine.now()`, `next_moment()` | Give the clock's time, and that of the next start or expiry. |
| `machine.survey(channel)` | Goes through the waiting messages, with the slots that each rule can't fill for them. It borrows the machine, so read it before the next change. |
| `machine.waiting(channel)` | Copies all of that into lists that you can keep. With many rules, it's far slower. |

The highest priority fires first, and a tie goes to the rule that was added first. The rule takes the oldest message for its first slot that has a complete match, then the oldest for its second, and so on. A message that no rule waits for changes no run. It stays until it's withdrawn or expires, and lacks nothing.

Always look at `report.stop`, since a run stops in one of four ways:
- It's `:idle` if no rule has a complete match.
- It's `:paused` if it reached `max_firings` with a match still waiting. Give that limit if your rules send each other messages in a circle, or the run may never end.
- It's `:faulted(fault)` if a routine worked out a value or a time that doesn't fit an Int. That routine took nothing and did nothing. Withdraw or correct one of `fault.messages`, and run again.
- It's `:undecided(rule)` if that rule's search went over the machine's limit on tries, which is described below.

### Corrections
You can correct any held or waiting message, as often as you like, by giving a new value for each of its fields. It keeps its ticket, its channel, its times and its place in the queue, and one that's held stays held. Nothing fires until the next run. To change its times, withdraw it and post it again.

If the ticket is foreign or its message has gone, `correct` gives false, whatever the values are. Otherwise, the wrong number of values fails with `:wrong_field_count`, as it does in a post.

### The clock
Each machine has a clock, which is an Int in any unit that you like. It starts at 0, and only `run_to` moves it. A post or a send may give its message a start (`from`), an end (`until`) or both.

```stet
import depot/joins { Machine, Rule, Rulebook }

fn main() {
  var book = Rulebook.new()
  duties = book.channel("duty", ["number", "ends"])
  late_duties = book.channel("late duty", ["number", "ends"])
  drivers = book.channel("driver", ["badge"])
  depart = book.action("depart", ["duty", "driver", "time"])
  book.set_overdue(duties, late_duties)

  var rule = Rule.new("departure")
  duty = rule.wait_for(duties)
  driver = rule.wait_for(drivers)
  rule.act(depart, [duty.field("number"), driver.field("badge"), :now])
  rule.send(drivers, [driver.field("badge")], from: duty.field("ends").plus(:constant(30)))
  book.add(rule)

  var machine = Machine.new(book)
  machine.post(duties, [1, 800], from: 450, until: 460)
  machine.post(duties, [2, 700], from: 310, until: 320)
  machine.post(drivers, [41])

  report = machine.run_to(500)
  for action in report.actions() { Console.print("depart {action.values}") }
  for expiry in report.expiries { Console.print("{expiry.fields} expired at {expiry.time}") }
  if report.stop != :idle { Log.line("dispatch stopped early, at {machine.now()}") }
  if machine.next_moment() is some(time) { Console.print("run again at {time}") }
}
```
```text
depart [2, 41, 310]
[1, 800] expired at 460
run again at 730
```

Until its start, a message is *held*. No rule takes it, and a survey neither lists it nor counts it as a partner, but you can read, correct or withdraw it. When it starts, it joins the end of its queue, and keeps its ticket. If it has no start, or that has come, it waits from the clock's time, however far behind that is. **So run to the present before you post.**

At its end, a message *expires*, and `report.expiries` lists it with its ticket, its fields and the time. One that's posted or sent when its end has already come is held, and a run expires it before anything more fires. Starts and expiries don't count toward `max_firings`.

After `book.set_overdue(channel, overdue)`, each message that expires on `channel` is posted again on `overdue`, with no times. The call fails if either channel is foreign, if they're the same or differ in their number of fields, or if `channel` already has an overdue channel. Make it before `Machine.new`.

Whenever no rule has a match, `run_to` moves the clock to the next start or expiry, and it ends idle at the time given. If it stops in any other way, the clock stays where it had got to, so **nothing later starts or expires while a fault or an undecided search is in the way.** A time before the clock's fails with `:before_clock`.

A routine may use `:now` in its values, branches and times, but a rule whose `only_if` uses it is refused with `:time_in_condition`. Inside a branch, a send with times is `:send_timed(channel, values, from, until)`, where either time may be `none`.

### Labels
Use a channel or an action only with the rulebook that declared it, and a ticket only with its own machine. To have a mix-up noticed, give each its own label, as in `Rulebook.new(label: 1)` and `Machine.new(book, label: 20270108)`.

A ticket is *foreign* if its machine's label differs, or its rulebook's does. It isn't waiting or held, has no fields and equals none of this machine's tickets, and withdrawing or correcting it gives false. A channel or an action is foreign if its rulebook's label differs. A rule that uses one fails with `:foreign_handle`. A post to such a channel fails with `:foreign_channel`, and asking about it lists nothing.

**Where labels are equal, a mix-up may go unnoticed,** so that yesterday's ticket withdraws or corrects one of today's messages. A label that isn't given is 0, and a copy of a machine or a rulebook keeps its label.

## Speed and the limit on tries
A depot's load is small. A large operator's morning, with 40 rules and about 2,000 each of duties, drivers and buses, takes 5 ms. The times here are from one core of a shared machine, and vary by a third.

| Work | Time |
|-|-:|
| That morning, with a `survey` of the duties after every 100 posts | 13 ms |
| The same with `waiting`, which takes 16 MB in place of 3 MB | 120 ms |
| `Machine.new` for its 40 rules | 1 ms |
| One departure and its three posts under one rule, with up to a million duties in 550 MB | 0.7 to 3.5 µs |
| Posting, starting and expiring 100,000 duties, however far the clock moves | 60 ms |
| One correction among 10,000 to 500,000 messages, on average | 0.2 to 2.2 µs |

Keep a machine, and don't make one for each post. Held messages don't slow a run, and a rule that waits on an empty channel costs only the upkeep of its indexes. Among 500,000 messages, an occasional correction can take 17 ms, and correcting a channel's messages can double the memory of its indexes.

### What's slow
Put the message that the others have to suit in the first slot, and link the others to it with `equals`. Up to two such fields are a slot's *key*. If each partner has its own channel and only has to suit the first slot, then at worst a message is tried against those that share its key. These cases cost more:
- **Partners that have to suit each other** may be tried in every combination. With no limit on tries, a convoy of four buses and their drivers, with 100 buses and just three drivers waiting, holds up a run for 30 s. A rule that has the duty last and no keys can take 17 s with 1,000 of each message.
- **A batch,** which is over eight posts and corrections before a run, may have every duty searched again if it brings more partners than there are duties. Under a rule for a crew of two, a batch with two or more drivers on one route has each duty there try all of that route's drivers.
- **A very large rule** is slow to plan. With 10,000 parts, `Machine.new` can take a second. With over six slots, each survey plans as it goes, which takes 0.1 s for 32 slots, or up to 10 s if they have 10,000 parts too.

### Setting a limit
By default, a search never gives up. With `Machine.new(book, max_tries: 100_000)`, it gives up after that many *tries*, which takes about 3 ms, or longer if its conditions are long. That limit suits a depot, since the large operator never needs over 3,000, but allow a few tries for each message that can be waiting. A try is testing one waiting message for one slot. Messages that a key rules out aren't tried, and the first look at a new or corrected partner may not count.

In a run, each rule gets the whole limit, and gets it again after each firing. If a search gives up, the run stops `:undecided`. Its earlier firings stand, and no worse rule fires. So dispatch may be held up until you withdraw or correct the message that's stuck, or post what it needs.

After a batch, a later run carries on from the duty where this one stopped, but more batches can keep it from catching up. Under the crew rule, ten routes that each have 100 duties and 100 drivers who don't suit are too many for the limit above. If each minute brings such a batch, one run a minute is always undecided. Run again at once, run after every few calls, or raise the limit.

In a survey, each shortfall can take one search for each slot, so asking about many stuck messages can still take seconds. If a search gives up, `shortfall.is_unknown()` is true, and the other shortfalls are answered as usual. Its `missing` then has one stand-in that prints as "unknown", so ask `is_unknown()` before you use a missing slot or channel.

## What's proved
These hold for any rules, messages and corrections, with or without a limit on tries. They say what's true when a call returns.

**What fires.** A firing takes a different waiting message for each of its rule's slots, from that slot's channel, and takes no others. They meet all of the rule's conditions, and are its oldest combination. No rule with a higher priority had a match, and nor did an earlier one with the same priority. The bitmask that dismisses rules keeps their order, and drops none that has a waiting message on each of its channels. `report.actions()` has each firing's actions, in order.

**Why a run stops.** Unless it's undecided, a run is idle exactly when no rule has a match, and paused exactly when it reaches `max_firings` with a match waiting. It never fires more often than that. It faults only for the winning match, when a value or a time doesn't fit an Int, and those messages stay waiting. It's undecided only if there's a limit on tries, and no better rule has a match. Nothing promises that a later run gets further.

**No message is lost or used twice.** A post is accepted exactly when the machine has its channel and it has the right number of fields. The message then has those fields. One that's posted or sent stays held or waiting, with the same times, until it's withdrawn, or a report shows it as taken or expired. Only a correction changes its fields. It's never reported twice, and never comes back. `waiting` lists just a channel's waiting messages, oldest first, with their fields.

**Corrections and labels.** `correct` gives true, gives false and fails just as described above, and changes nothing but that one message's fields. A post or a correction that's refused changes nothing. A foreign ticket reads and changes nothing, and `waiting` lists nothing for a foreign channel.

**The clock.** It starts at 0, never goes back, and moves only in `run_to`, when no rule has a match. The next moment is never before it. A run never passes the time given, and is idle only at that time. `run_to` is refused exactly for an earlier time, and then changes nothing.

**Starts and ends.** At each firing and after each run, every message that has reached its end is gone, and of the rest, just those that have reached their start are waiting. Nothing expires early. A message that was there before the run is reported with its fields, at its end, or at once if that had already come. An expiry makes an overdue message, with the same fields and no times, exactly when its channel has an overdue channel.

**Building rules.** The calls that build a rule build what their names say. `book.channel` and `book.action` declare just the fields given, and refuse just a name that's used twice. `book.add` refuses a rule that has over 32 slots or waits on a foreign channel, and `book.set_overdue` refuses just the cases above. If either refuses, the book is as it was. A machine has all the rules that its book had accepted. Their conditions never depend on the time, and the bytecode of a condition or a routine always ends.

## What's only tested
The tests compare random rules, and the large operator's, with a model that tries every combination and every minute. They check these things, which aren't proved:
- No call crashes, and every search ends. Indexes and sums are still checked as the program runs, so a bug there would panic.
- What a message is said to lack is right or else unknown, and `survey` agrees with `waiting`.
- A routine makes the actions and sends that its statements say, with the right values and times.
- At each moment, expiries come before starts, each in the order of posting or sending, and `next_moment` gives the next one. A message that's sent during a run expires on time, and is reported with its fields.
- With no limit on tries, running to a time in one go or in many steps gives the same firings and expiries.
- `book.add` refuses the other faulty rules and accepts the rest, and an accepted rule's arithmetic fits 128 bits.
- A search gives up just if it needs more tries than the limit, and a rule that waits on an empty channel costs the others none.
- Runs are as quick as they're meant to be. In particular, a run after corrections takes at most about twice the tries that it would after withdrawing and posting again.

## Working on the package
joins.stet lists what's public, and NOTES.md has the rules that must always hold. Start reading at runtime/machine.stet, which has the calls, and runtime/promises.stet, which says what's proved of a run. Each file's first lines say how its part works.

| Folder | What's there | How to run it |
|-|-|-|
| runtime/ | The code and its claims, with each module's tests beside it | `stet prove` and `stet test` |
| tests/ | Tests of the whole package, the model, and shared helpers such as depots.stet | `stet test` |
| test/ | Scripts, which are built as programs to check real time and the largest inputs | `stet test --scripts` |
| bench/ | The loads behind most of the times above | `stet build bench/main.stet -o tmp/bench`, and then `tmp/bench 1000` |

For the large operator's mornings, build bench/operator/main.stet in the same way, and give it the arguments `survey 300`.
