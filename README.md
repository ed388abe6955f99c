# joins

A small bytecode runtime for join patterns. A rule waits for several messages, such as a duty, a driver and a bus, and its routine starts only when a set that suits each other has arrived, in any order. A run returns the actions that were taken, and you can ask what each waiting message still lacks. Messages can be corrected where they stand, and can start and expire by the machine's clock.

Add it to a Stet project with `stet add PATH depot/joins`. It uses no ports.

```stet
import depot/joins { Machine, Rule, Rulebook }

fn main() {
  var book = Rulebook.new()
  duties = book.channel("duty", ["number", "route", "decks", "ends"])
  drivers = book.channel("driver", ["badge", "route", "until"])
  buses = book.channel("bus", ["fleet", "decks"])
  depart = book.action("depart", ["duty", "driver", "bus"])

  var rule = Rule.new("departure", priority: 1)
  duty = rule.wait_for(duties)  // The message that the others have to suit goes first.
  driver = rule.wait_for(drivers)
  bus = rule.wait_for(buses)
  rule.only_if(driver.field("route").equals(duty.field("route")))
  rule.only_if(driver.field("until").at_least(duty.field("ends")))
  rule.only_if(bus.field("decks").equals(duty.field("decks")))
  rule.act(depart, [duty.field("number"), driver.field("badge"), bus.field("fleet")])
  book.add(rule)

  var machine = Machine.new(book)
  machine.post(buses, [501, 2])
  machine.post(duties, [1, 12, 2, 1300])
  machine.post(duties, [2, 35, 1, 1400])
  machine.post(drivers, [41, 12, 1330])

  report = machine.run()
  for action in report.actions() { Console.print("depart {action.values}") }
  if report.stop != :idle { Log.line("dispatch stopped early") }

  for waiting in machine.survey(duties).messages() {
    for shortfall in waiting.shortfalls() {
      for missing in shortfall.missing() {
        Console.print("duty {waiting.fields[0]} lacks a suitable {missing}")
      }
    }
  }
}
```
```text
depart [1, 41, 501]
duty 2 lacks a suitable driver with route 35
duty 2 lacks a suitable bus with decks 1
```

Keep the word "suitable". A missing message's text names only the values that it has to equal, so a driver with route 35 may be waiting who can't stay late enough.

demo/main.stet is a whole morning, with competing rules and routines that send messages, and then another that's run by the clock. Build it with `stet build demo/main.stet -o tmp/demo`, and run `tmp/demo`.

## Building rules
Every field is an Int. `book.add(rule)` checks the rule and compiles it, and fails with a `BuildError` for a mistake such as a misspelled field.

| Call | What it does |
|-|-|
| `rule.wait_for(channel)` | Adds a slot for one message. Two slots on one channel get different messages. |
| `rule.only_if(condition)` | Adds a condition that the messages have to meet. |
| `rule.act(kind, values)` | Has the routine hand an action to you. |
| `rule.send(channel, values)` | Has the routine post a message, which rules can take in the same run. It may add `from:` and `until:`. |
| `rule.branch(condition, then, otherwise)` | Has the routine choose between two lists of `:act(…)`, `:send(…)`, `:send_timed(…)` and `:branch(…)`. |

- A value is `slot.field(name)` or `:constant(n)`, or in a routine `:now`, or is made from those by `plus`, `minus`, `times`, `min`, `max` and `masked_by`. Arithmetic is exact, and a rule is refused if it could need more than 128 bits, as a product of three fields could. Each use of a field or the time counts as any Int, whatever the rule's conditions say, so narrow it with `masked_by`, or with `min` and `max`.
- A condition is made from two values by `equals`, `differs_from`, `below`, `above`, `at_most`, `at_least` or `has_bits`, or from other conditions by `:all_of([…])`, `:any_of([…])` or `:opposite(…)`.
- A rule can have up to 32 slots and 10,000 parts. A larger one is refused with `:too_many_slots` or `:too_many_parts`. A part is each field, constant, `:now`, operation, condition and statement, each time that it's used and however it's nested. So `a.equals(b)` on two fields or constants has three parts. `differs_from` has four, since it's an `:opposite`, and `has_bits` has five, since it uses its argument twice and masks it.

## Running them
| Call | What it does |
|-|-|
| `machine.post(channel, fields)` | Adds a message, and returns its ticket. Nothing fires yet. It may add `from:` and `until:`. |
| `machine.withdraw(ticket)` | Takes a message back, held or waiting. Returns false if it had already gone. |
| `machine.correct(ticket, fields)` | Gives a held or waiting message new fields, and keeps its place. Returns false if it had already gone. |
| `machine.is_waiting(ticket)`, `machine.is_held(ticket)`, `machine.fields(ticket)` | Look at one message. |
| `machine.run()`, `machine.run(max_firings)` | Fires rules, and reports what each firing took, did and sent, and why the run stopped. The clock stays put. |
| `machine.run_to(time)`, `machine.run_to(time, max_firings)` | The same, but moves the clock on as far as that time. |
| `machine.now()`, `machine.next_moment()` | Read the clock, and the next time at which a message starts or expires, if there is one. |
| `machine.survey(channel)` | Goes through the waiting messages, with the slots that each rule still can't fill for them. `missing.details()` adds the channel's name and the wanted values. It borrows the machine, so read it before the next post, correction or run. |
| `machine.waiting(channel)` | Copies all of that into lists that you can keep or compare. With many rules, it's far slower than a survey. |

The highest priority fires first, and a tie goes to the rule that was added first. The rule takes the oldest message for its first slot that has a complete match, then the oldest for its second, and so on.

You can post or send to any of the machine's channels, whether or not a rule waits there, and a rulebook may have no rules. A message that no rule waits for stays until it's withdrawn or expires, and is listed with no shortfalls. It doesn't change what fires, or why a run stops.

A run stops in one of four ways:
- `:idle`: no rule has a complete match.
- `:paused`: it reached `max_firings` with a match still waiting. Give a limit if your rules send each other messages in a circle, or the run may never end.
- `:faulted(fault)`: a routine worked out a value, a start or an end that doesn't fit an Int. It took nothing and did nothing. Withdraw or correct one of `fault.messages`, and run again.
- `:undecided(rule)`: that rule's search went over the machine's limit on tries, and no better rule has a match. The earlier firings stand. The search took nothing, and no worse rule fired in its place. Each later run searches again, so worse rules may be held up until you withdraw or correct the message that's stuck, or post what it needs.

### Correcting a message
When details change, give `machine.correct` the message's ticket and a new value for each of its fields.

```stet
import depot/joins { Machine, Rule, Rulebook }

fn main() {
  var book = Rulebook.new()
  duties = book.channel("duty", ["number", "route"])
  drivers = book.channel("driver", ["badge", "route"])
  depart = book.action("depart", ["duty", "driver"])

  var rule = Rule.new("departure")
  duty = rule.wait_for(duties)
  driver = rule.wait_for(drivers)
  rule.only_if(driver.field("route").equals(duty.field("route")))
  rule.act(depart, [duty.field("number"), driver.field("badge")])
  book.add(rule)

  var machine = Machine.new(book)
  first = machine.post(drivers, [14, 12])  // The badge should have been 41.
  machine.post(drivers, [42, 12])
  if not machine.correct(first, [41, 12]) { Log.line("that driver has already gone") }

  machine.post(duties, [1, 12])
  report = machine.run()
  for action in report.actions() { Console.print("depart {action.values}") }
  if report.stop != :idle { Log.line("dispatch stopped early") }
}
```
```text
depart [1, 41]
```

- It works on any held or waiting message, whether it was posted, sent by a routine or made overdue, as often as you like, and gives true. Nothing fires until the next run, and the clock stays put.
- The message keeps its ticket, its channel, its age, its start and its end, and one that's held stays held. To change its times, withdraw it and post it again.
- From then on, the new values are its fields: for matching, when you look it up or list it, in a routine's values, and in its expiry and overdue message.
- If the ticket is foreign, or its message has gone, it gives false, whatever the values are. Otherwise, the wrong number of values fails with `:wrong_field_count`, as a post does. Neither changes anything.

### The clock
Each machine has a clock, which is an Int in any unit that you like. It starts at 0, and only `run_to` moves it. A post or a send may give its message a start (`from`), an end (`until`) or both.

```stet
import depot/joins { Machine, Rule, Rulebook }

fn main() {
  var book = Rulebook.new()
  duties = book.channel("duty", ["number", "ends"])
  late_duties = book.channel("late duty", ["number", "ends"])
  drivers = book.channel("driver", ["badge"])
  depart = book.action("depart", ["duty", "driver", "time"])
  book.set_overdue(duties, late_duties)

  var rule = Rule.new("departure")
  duty = rule.wait_for(duties)
  driver = rule.wait_for(drivers)
  rule.act(depart, [duty.field("number"), driver.field("badge"), :now])
  rule.send(drivers, [driver.field("badge")], from: duty.field("ends").plus(:constant(30)))
  book.add(rule)

  var machine = Machine.new(book)
  machine.post(duties, [1, 800], from: 450, until: 460)
  machine.post(duties, [2, 700], from: 310, until: 320)
  machine.post(drivers, [41])

  report = machine.run_to(500)
  for action in report.actions() { Console.print("depart {action.values}") }
  for expiry in report.expiries { Console.print("{expiry.fields} expired at {expiry.time}") }
  if report.stop != :idle { Log.line("dispatch stopped early, at {machine.now()}") }
  if machine.next_moment() is some(time) { Console.print("run again at {time}") }
}
```
```text
depart [2, 41, 310]
[1, 800] expired at 460
run again at 730
```

- **Starts.** Until the clock reaches its start, a message is *held*. No rule takes it, and asking what messages lack neither lists it nor counts it as a partner. You can still read its fields and withdraw it. When it starts, it joins the end of its queue, and keeps its ticket. If it has no start, or that has already come, it waits at once, from the clock's time, however far behind that is. So run to the present before you post.
- **Ends.** When the clock reaches its end, a message *expires*, whether held or waiting, and is gone. One that's posted or sent when its end has already come is held, and a run expires it before anything more fires.
- **Overdue channels.** After `book.set_overdue(channel, overdue)`, when a message on `channel` expires, a new one with the same fields and no times joins `overdue`. Rules can take it in the same run. The call fails, and changes nothing, if either channel is foreign (`:foreign_handle`), if they're the same (`:overdue_is_itself`) or differ in their number of fields (`:wrong_value_count`), or if the channel already has one (`:overdue_already_set`). Call it before `Machine.new`.
- **Running to a time.** Whenever no rule has a match, `run_to` moves the clock to the next moment, if that's no later than the time given. At each moment, expiries come first, then starts, each in the order of posting or sending. Then rules fire. It ends `:idle`, with the clock at the time given. If it stops in any other way, the clock stays where it had got to, and a later run carries on. So nothing later starts or expires while a fault or an undecided search is in the way. A time before the clock's fails with `:before_clock`, and changes nothing.
- **The report.** Each firing has its `time`. `report.expiries` lists the expiries in order, each with its `ticket`, its `fields`, the clock's `time`, and the ticket of any `overdue` message. Starts and expiries don't count toward `max_firings`.
- **The time in routines.** A routine's values, branches, starts and ends may use `:now`, as in `Expr.now.plus(:constant(600))`. Inside a branch, a send with times is `:send_timed(channel, values, from, until)`, where either time may be `none`. A rule whose `only_if` uses the time is refused with `:time_in_condition`.

### A limit on tries
No search is quick for every rule. With `Machine.new(book, max_tries: 1_000_000)`, a search gives up if it needs more tries than that. With no limit, it never does.
- A *try* is testing one waiting message for one slot, given the messages in the slots that were filled before it. Messages that a key or a bitmask rules out aren't tried, and the first look at a new or corrected partner, alone or with each duty, may not count.
- In a run, one *search* looks for one rule's next match, among all the waiting messages. Each rule gets the whole limit, and gets it again after each firing.
- A run after corrections takes about as many tries as it would after withdrawing those messages and posting them again. A rule that waits on an empty channel costs the others none.
- In a survey or `waiting`, one search finds out whether one message's partners can fill one more slot together, so a shortfall takes at most one for each slot. Whether a slot can be filled alone takes one pass through a queue, which is always finished.
- If one of those searches gives up, `shortfall.is_unknown()` is true, and the other shortfalls are answered as usual. So that it doesn't read as lacking nothing, its `missing` has one stand-in, which prints as "unknown". That has no real slot or channel, so ask `is_unknown()` before you use them.

A limit of 100,000 suits a depot. The large operator below never needs over 3,000, and a search gives up after about 3 ms, or longer if its conditions are long. Allow for at least a few tries for each message that can be waiting. A survey can give up once for each shortfall, so with a limit of 1,000,000, asking what a stuck convoy's duty lacks takes 30 ms, but asking about its 100 buses takes 14 s.

A batch, which is over eight posts and corrections before a run, can need more. Under a rule for a crew of two, if a batch has two or more drivers on one route, each duty there tries all of that route's drivers again. So with 100 of each to a route, and none that suit, ten such routes are too many for a limit of 100,000. A later run carries on from where that one stopped, but if each minute brings such a batch, one run a minute never catches up. Run again at once, run after every few calls, or raise the limit.

### Labels
Use a channel or an action only with the rulebook that declared it, and a ticket only with its own machine. To have a mix-up noticed, give each its own label, as in `Rulebook.new(label: 1)` and `Machine.new(book, label: 20270108)`. A label is any Int, and one that isn't given is 0.
- A ticket is foreign if its machine's label differs, or its rulebook's does. It isn't waiting or held, has no fields, equals none of this machine's tickets, and withdrawing or correcting it gives false.
- A channel or an action from a rulebook with another label is treated as one that this rulebook doesn't have. A rule that uses it fails with `:foreign_handle`, a post to it fails with `:foreign_channel`, and asking about it lists nothing.

Where labels are equal, a mix-up may still go unnoticed. If neither machine has a label, a ticket from yesterday's can withdraw or correct another message from today's. A copy of a machine or a rulebook keeps its label.

## How it works, and how fast
- A bitmask of the nonempty queues dismisses a rule that waits on an empty one. However many slots it has, the rule then costs nothing until a message arrives there, except that any keys which only it uses are still kept up to date (runtime/agenda.stet).
- Equalities become lookups in keyed queues, on up to two fields of each slot (runtime/stages.stet, runtime/plans.stet).
- Routines and other conditions are compiled to register bytecode (runtime/bytecode.stet). A search tests the commonest conditions directly: `has_bits`, and `below`, `above`, `at_most` or `at_least` between fields and constants, where a field may have a constant added or subtracted (runtime/sieves.stet).
- After a few posts, the search starts from each new message, and skips a rule unless its other slots have messages with the right keys (runtime/arrivals.stet). After a batch, it sweeps through the first slot's messages in order of age (runtime/matcher.stet). A rule with over six slots always does, which makes no difference to the other rules. Either way, a duty remembers a long run of partners that it has turned down (runtime/memos.stet).
- A held message has its place in memory, but is in no index, so no search meets it (runtime/queues.stet). Starts and ends are kept in order, and the clock jumps from one to the next (runtime/timetable.stet).
- A corrected message moves to its place in the bucket for its new key (runtime/indexes.stet), and each search treats it as a new one, alone or in a batch. Each queue lists its corrected messages by key, so a duty that had turned one down tries just that one again, and remembers the rest (runtime/revisions.stet).
- Finding a place in the middle of a bucket takes a walk, for a corrected message or for a search whose last message has left. A long walk leaves signposts, so later ones are short (runtime/signposts.stet).
- A survey asks each distinct question once, however many rules share it, and for a whole bucket of messages at a time (runtime/questions.stet, runtime/answers.stet).

All of these times are from one core of a shared machine, and vary by a third from run to run.

`stet build bench/operator/main.stet -o tmp/operator` builds a large operator's mornings, and `tmp/operator survey 300` replays 300 of them. Each has 40 rules, 2,000 duties, 2,100 drivers and 2,100 buses. After every 100 posts, it reads every slot that every waiting duty lacks.

| Asking what duties lack | A morning | Peak memory |
|-|-:|-:|
| By `survey` | 13 ms | 2.8 MB |
| By `waiting` | 120 ms | 16 MB |
| Not at all (`nothing`) | 4.7 ms | 2.8 MB |

`Machine.new` plans the searches, which takes about a millisecond for those 40 rules. So keep a machine, and don't make one for each post. With 10,000 parts in one rule, it can take a second. A survey plans as it goes for a rule with over six slots. That takes 0.1 s for 32 slots on one channel, and up to 10 s if they also have 10,000 parts.

`stet build bench/main.stet -o tmp/bench` builds some loads with one rule, and `tmp/bench 1000` runs each with a million duties. These times are for one whole departure, with its three posts. The largest load peaks at about 550 MB.

| Load | Time |
|-|-:|
| Mornings of 500 duties in random order, with a run after each post | 0.7 µs |
| The same, with 1,000 more rules that wait on empty channels | 0.7 µs |
| Three million posts, and then one run | 0.7 µs |
| A million waiting duties, whose partners come newest first | 1.2 µs |
| 100 duties and 100 drivers that never suit each other are in the way | 3.5 µs |

Moving the clock far costs nothing in itself. Posting 100,000 duties that are held for ages, and then starting and expiring them all, takes 60 ms in one run or in 100,000 (test/timetable.stet). A run is no slower with a million messages held, though a survey of their channel takes 0.2 ms longer.

Correcting each of 2,000 waiting drivers, with a run after each, takes 1 ms in all. Posting 100,000 drivers and as many duties, 30 of each to a route, and then correcting every driver before one run takes 0.15 s (test/corrections.stet). These are the average times for one correction, in random order, however many rules wait on empty channels:

| Messages on the channel | It keeps its key | It joins the others under a new key |
|-|-:|-:|
| 10,000 | 0.2 µs | 0.5 µs |
| 500,000, on a new machine | 0.5 µs | 1.4 µs |
| 500,000, on a used one | 0.5 µs | 2.2 µs |

The first walk into a long bucket has no signposts, and among 500,000 it takes 3 ms, or 17 ms on a used machine. Once a channel's messages have been corrected, its indexes can take twice the memory.

The order of posting makes little difference to a run in which each key has few messages. Posting 250,000 in pairs and then running takes about 0.2 s, whichever of each pair comes first (test/orders.stet).

At worst, an arrival or a corrected message is tried against every waiting message that shares its key, and so is each message in a survey. That's if each partner has a channel of its own, and only has to suit the first slot. Two partners from one channel, such as a crew of two drivers, are scanned again for each duty. So for such a rule, a batch with several new or corrected partners on one key can cost as much as searching that key from scratch. Under any rule, a batch that posts more partners than there are waiting duties, counting each once for each slot that it could fill, may have every duty searched again.

Where partners also have to suit each other, as when the duty comes last, a search may try every combination of them, and only `max_tries` stops it. With a limit of 1,000,000, each of these runs is undecided in about 30 ms. With none, they take this long, and a survey can take longer:

| Load | Time |
|-|-:|
| The rule waits for a driver, a bus and then a duty, with no equalities. 1,000 of each are waiting, and no bus suits. | 17 s |
| A duty needs four buses, each with a driver who's licensed for it. 100 buses and three drivers are waiting. | 30 s |

## What's proved, and what's tested
These are proved for any rules and messages, after single posts and corrections or batches of them, and with or without a limit on tries. They say what holds when a call returns. That it returns at all, without crashing, is only tested, and no speed is proved.

**What fires**
- A firing takes a different waiting message for each of its rule's slots, from that slot's channel, and takes no others.
- Those messages meet all of the rule's conditions.
- No rule with a higher priority had a match at that moment, and nor did an earlier one with the same priority. The firing took its rule's oldest combination.
- The bitmask never dismisses a rule that's still to be tried and has a waiting message on each of its channels, and it keeps the rules in order.
- `report.actions()` has each of its firings' actions, in order.

**Why a run stops**
- A run that isn't undecided says `:idle` exactly when no rule has a complete match, and `:paused` exactly when it reaches `max_firings` with a match waiting. No run fires more times than that.
- A run says `:faulted` only for the winning match, when a value that its routine would act on or send, or a start or an end, doesn't fit an Int. Such a match never fires, and its messages stay waiting.
- A run says `:undecided` only if the machine has a limit on tries, and no rule that's better than the one it names has a match. Nothing promises that a later run gets further. With a limit, run after run may be undecided while a match waits, as can happen if batches that need more tries than the limit keep coming between them.

**Messages**
- A post is accepted exactly when its channel exists and has the rulebook's label, and it has the right number of fields. The message then has those fields and times. A post that's refused changes nothing.
- No message is lost. One that was posted or sent stays held or waiting, with the same times, until it's withdrawn, or a report shows that it was taken or expired. Only a correction changes its fields.
- No message is reported twice, as taken or as expired, and one that was taken, withdrawn or expired never comes back. A queue's own check that a message is waiting, before it removes it, never fails.
- A correction gives true exactly when its message is held or waiting and it has the right number of values, and the message then has those fields. It keeps its ticket, its times and its place, and is held just if it was before. No other message changes, and nor does the clock.
- A correction gives false exactly when its message is neither held nor waiting. One that gives false or is refused changes nothing.
- A ticket with another machine's label, or another rulebook's, isn't waiting or held, has no fields, and withdraws and corrects nothing. `waiting` lists nothing for a channel with another label.
- `waiting` lists just the channel's waiting messages, oldest first, with their fields.

**The clock**
- The clock starts at 0, never goes back, and moves only in `run_to`, when no rule has a match. The next moment is never before the clock.
- A run never passes the time given, and is idle only at that time. `run_to` is refused exactly for a time before the clock's, and then changes nothing.
- No rule takes a message before its start, or at or after its end. At each firing and after each run, every message that has reached its end is gone. Of the rest, those that have reached their start are waiting, and the others are held.
- Nothing expires before its end. A message that was there before the run is reported with its fields, at its end, or at once if that had already come.
- An expiry makes an overdue message exactly when its channel has an overdue channel. The new message joins that channel, with the same fields and no times.

**Building rules**
- The calls that build a rule, such as `only_if`, `at_least` and `has_bits`, build what their names say. `book.channel` and `book.action` declare just the fields that they're given, and refuse just a name that's used twice. A machine has all the rules that its book had accepted.
- `book.add` refuses a rule that has over 32 slots, or waits on a channel with another label. A refusal leaves the book as it was. Whether messages meet an accepted rule's conditions never depends on the time.
- `book.set_overdue` refuses exactly the cases listed under "Overdue channels", and a refusal leaves the book as it was.
- The bytecode of a condition or a routine always ends.

The main claims are on `Rulebook.add` and `Machine.correct`, and in `is_run`, which `Machine.run` and `Machine.run_to` both claim. runtime/semantics.stet says what a condition means, and runtime/matches.stet says what a match is and which one wins.

**Only tested**

The proofs stop short of these. The tests compare random rules and the large operator's with a model that tries every combination and every minute, and a busy day with independent books.
- What `survey` and `waiting` say that each message lacks is right or else unknown, and a survey lists the same messages as `waiting`.
- A search gives up just if it needs more tries than the limit.
- A routine that fires makes the actions and sends that its statements say, with the right values and times.
- At each moment, expiries come first, then starts, each in the order of posting or sending. A message that's sent during a run expires no later than it should, and is reported with its fields. `next_moment` gives the next start or expiry.
- With no limit on tries, running to a time in one go or in many steps gives the same firings and expiries.
- `book.add` refuses a rule that has a mistake, uses the time in a condition, has over 10,000 parts, or sends or acts with another label. It accepts the others. An accepted rule's arithmetic fits the registers.
- `book.add`, `Machine.new`, `correct`, `run`, `run_to`, `survey` and `waiting` never crash, and a search always ends. Indexes and sums are still checked at run time, so a bug there would panic. The random rulebooks have channels with 0 to 8 fields, channels that no rule waits on, and sometimes no rules.
- The bitmask, the keys and what a duty remembers save the tries that they're meant to, in a run and in a survey, even after corrections, and held messages cost a run no tries.
- A run after corrections takes at most twice the tries that it would after withdrawing and posting again, and 50 more, for drawn backlogs of duties, drivers and buses (runtime/machine.tests). Under the advised limit, dispatch goes on while drivers are corrected (test/dispatch.stet).
- Adding a rule that waits on an empty channel changes no run's report or its tries, with or without a limit.
- Few tries need not mean little time, so scripts time the built program. Correcting 40,000 messages takes under ten times as long as withdrawing and posting them (test/reposting.stet), and one run over 60,000 keys takes under ten times as long as over a few hundred at a time (test/splitting.stet).
