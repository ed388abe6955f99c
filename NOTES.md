# Notes

## Open questions about the spec
None.

## Rules that must always hold
1. A rule takes all of its messages or none, and its routine's actions happen only if it took them.
2. No message is lost or used twice: each is held, waiting, withdrawn, or reported once as taken or expired.
3. Nobody is sent out with a partner that doesn't suit: the messages that a rule takes meet all of its conditions.
4. When rules compete, the highest priority wins, and takes its oldest suitable combination.
   - Combinations are compared for age slot by slot, in the order of the rule's `wait_for` calls.
   - A tie in priority goes to the rule that was added first, even if the other has older messages.
   - An incomplete rule reserves nothing, however high its priority. Rules compete whenever `run` picks the next one, among all the messages that are waiting by then.
5. The machine never says that it's idle while a complete match is waiting.
6. What a waiting duty is said to lack really is missing, and a duty that lacks nothing has a complete match.
7. A routine whose value to act on or send, or whose start or end for a message, doesn't fit an Int takes nothing, does nothing, and stops the run, which names its messages. Each later run stops there too, until the caller withdraws or corrects one of them, or a better match takes one.
8. With any accepted rules, or none, and any accepted posts and corrections, a run never crashes, and nor does asking what messages lack.
9. In every run, among the rules still to be tried, the bitmask dismisses none whose channels are all marked nonempty, and keeps their order.
10. Adding a rule never crashes. One with over 32 slots or over 10,000 parts is refused, with an error that says which, and the rulebook stays as it was.
11. Nothing with another label ever reads or changes a machine's messages.
    - A ticket is foreign if its machine's label differs, or its rulebook's does. It isn't waiting or held, has no fields, equals none of this machine's tickets, and withdrawing or correcting it gives false.
    - A channel or an action with another label is one that the rulebook doesn't have. A rule that uses it is refused, a post to it is refused, it can't have or be an overdue channel, and asking about it lists nothing.
12. A limit on tries may cut a run or an answer short, but never makes one wrong: the same things fire in the same order as far as the run gets, it's never idle with a match waiting, and nothing is wrongly called missing. With no limit, a search never gives up.
    - If the limit keeps a run from finding out what should fire next, it stops undecided and names the rule, but only once no better rule has a match.
    - Its earlier firings stand and are reported. The unfinished search takes nothing, and no worse rule fires in its place.
    - The machine stays usable, and no match is forgotten.
    - Both ways of asking say unknown for a shortfall that the limit kept them from working out, and it doesn't read as lacking nothing. The other shortfalls are answered as usual.
13. No rule takes a message before its start, or at or after its end.
    - Until its start a message is held. Asking what messages lack neither lists it nor counts it as a partner.
    - When it starts, it joins the end of its queue, and keeps its ticket.
    - One that's posted or sent when its end has already come is held, and a run expires it before anything more fires.
14. Only a run moves the clock. It never goes back, and never moves while a complete match is waiting.
    - At each moment, expiries come first, then starts, each in the order of posting or sending. Then rules fire.
    - A run ends idle at the time that it was given. If it's paused, faulted or undecided, the clock stays where it had got to.
    - The next moment is never before the clock.
15. With no limit on tries, running to a time in one go or in many steps gives the same firings and expiries.
16. Whether messages match never depends on the time. A rule whose matching conditions use it is refused.
17. When a message expires on a channel that has an overdue channel, a new one with the same fields and no times joins that channel. A channel has at most one, which is another channel with as many fields.
18. Moving the clock far costs nothing in itself, and held messages don't slow each run.
19. A correction changes one message's fields and nothing else.
    - It works on any held or waiting message, however that came to be there, and any number of times.
    - The message keeps its ticket, its channel, its times and its place in the queue. One that's held stays held. Nothing fires, and the clock stays put.
    - From then on, the new values are its fields for every rule above, and in its expiry and overdue message.
20. A correction that's refused, or gives false, changes nothing. It gives false if the ticket is foreign or its message has gone, whatever the values are. Otherwise, it's refused just for the wrong number of values.
21. Corrections are quick with thousands of messages waiting, on a new machine or a used one. They don't hold up dispatch, run after run, where withdrawing and posting again would leave plenty of tries to spare.
22. A rule that waits on an empty channel doesn't noticeably slow the other rules, or leave them undecided.
23. Four times as many messages on four times as many keys don't take sixteen times as long, in whatever order they're posted or corrected.

## Other rules that a user would notice
- What a message lacks is judged as if it alone were asking, so ten duties that one driver suits are all said to have a driver.
- A shortfall is unknown as a whole, even if some of its slots were found to be missing.
- If two partners are each available but don't suit each other, the later slot is the one that's reported missing.
- A rule that could never take a message, because the message breaks one of its conditions by itself, isn't listed among that message's shortfalls.
- A message's age counts from when it began to wait. One that a routine sends back is new, and joins the end of its queue. An overdue message is older than one that starts at the same moment.
- A ticket's serial gives the order of posting or sending, and so isn't the age of a message that was held. Serials may have gaps once a message has started.
- A correction counts as one even if the values are the same as before, so the next run looks at that message again.
- A correction uses up no serial, so later tickets are the same as without it.
- A start or an end may be any Int. A message whose start isn't before its end is accepted, and is held until it expires.
- Messages whose ends had already come when they were posted or sent expire in that order, and not in the order of their ends.
- A run that has used up `max_firings` still moves the clock, and starts and expires messages, until a rule has a match.
- A run that has used up `max_firings` still searches for the next match, so it may stop undecided rather than paused. So may a run that would otherwise get as far as a fault.
- Arithmetic is judged part by part, so a rule may be refused as too wide though its parts cancel out. It may also be refused near the limit if it masks two values that could both be negative.
- Channels, actions and rules each need distinct names, and so do the fields of one channel or action. A rule has to wait for at least one message.
- A rule's size is checked after its name and before its contents. One that breaks both limits is refused for its slots.
- A machine keeps the rules, channels and overdue channels that its book had when it was made. It refuses a post to a later channel, and lists no messages there.
