# Notes

## Open questions about the spec
None.

## Rules that must always hold
1. A rule takes all of its messages or none, and its routine's actions happen only if it took them.
2. No message is lost or used twice: each is held, waiting, withdrawn, or reported once as taken or expired.
3. Nobody is sent out with a partner that doesn't suit: the messages that a rule takes meet all of its conditions. Whether they do never depends on the time.
4. When rules compete, the highest priority wins, and takes its oldest suitable combination.
   - Combinations are compared for age slot by slot, in the order of the rule's `wait_for` calls.
   - A tie in priority goes to the rule that was added first, even if the other has older messages.
   - An incomplete rule reserves nothing, however high its priority. Rules compete whenever a run picks the next one, among all the messages that are waiting by then.
   - The bitmask keeps the rules in this order, and dismisses none whose channels are all marked nonempty.
5. While a complete match is waiting, the machine never says that it's idle, and its clock never moves, with or without a limit on tries.
6. What a waiting message is said to lack really is missing, and one that lacks nothing has a complete match. If a limit on tries keeps a shortfall from being worked out, that one alone is unknown, and doesn't read as lacking nothing.
7. A limit on tries may cut a run short, but the same things fire in the same order as far as it gets. It stops undecided, and names the rule, only once no better rule has a match. The unfinished search takes nothing, no worse rule fires in its place, and no match is forgotten.
8. A routine whose value, start or end doesn't fit an Int takes nothing, does nothing, and stops the run, which names its messages. Each later run stops there too, until the caller withdraws or corrects one of them, or a better match takes one.
9. Nothing crashes. Adding any rule either succeeds, or is refused with an error that says why and leaves the rulebook as it was. With any accepted rules, or none, and any accepted posts and corrections, neither a run nor asking what messages lack crashes.
10. No ticket, channel or action with another label ever reads or changes a machine's messages, or gets into a rulebook.
11. No rule takes a message before its start, or at or after its end. Until its start it's held, and asking what messages lack neither lists it nor counts it as a partner.
12. Only a run moves the clock. It never goes back, and the next moment is never before it.
    - At each moment, expiries come first, then starts, each in the order of posting or sending. Then rules fire.
    - A run ends idle at the time that it was given. If it stops in any other way, the clock stays where it had got to.
    - So with no limit on tries, running to a time in one go or in many steps gives the same firings and expiries.
13. When a message expires on a channel that has an overdue channel, a new one with the same fields and no times joins that channel.
14. A correction changes one message's fields and nothing else, not even the tickets of later messages. From then on, the new values are its fields for every rule above. One that's refused, or gives false, changes nothing.
15. Dispatch stays quick with thousands of messages waiting, on a new machine or a used one.
    - Held messages, a long jump of the clock and a rule that waits on an empty channel don't noticeably slow a run, or leave it undecided.
    - Corrections are quick, and don't hold up dispatch, run after run, where withdrawing and posting again would leave plenty of tries to spare.
    - Four times as many messages on four times as many keys don't take sixteen times as long, in whatever order they're posted or corrected.

## Other rules that a user would notice
- What a message lacks is judged as if it alone were asking, so ten duties that one driver suits are all said to have a driver.
- A shortfall is unknown as a whole, even if some of its slots were found to be missing.
- If two partners are each available but don't suit each other, the later slot is the one that's reported missing.
- A rule that could never take a message, because the message breaks one of its conditions by itself, isn't listed among that message's shortfalls.
- A message's age counts from when it began to wait. One that a routine sends back is new, and joins the end of its queue. An overdue message is older than one that starts at the same moment.
- A ticket's serial gives the order of posting or sending, and so isn't the age of a message that was held. Serials may have gaps once a message has started.
- A correction counts as one even if the values are the same as before, so the next run looks at that message again.
- A start or an end may be any Int. A message whose start isn't before its end is accepted, and is held until it expires.
- Messages whose ends had already come when they were posted or sent expire in that order, and not in the order of their ends.
- A run that has used up `max_firings` still moves the clock, starts and expires messages, and searches for the next match. So it may stop undecided rather than paused, as may a run that would otherwise get as far as a fault.
- Arithmetic is judged part by part, so a rule may be refused as too wide though its parts cancel out. It may also be refused near the limit if it masks two values that could both be negative.
- Channels, actions and rules each need distinct names, and so do the fields of one channel or action. A rule has to wait for at least one message.
- A rule's size is checked after its name and before its contents. One that breaks both limits is refused for its slots.
- A machine keeps the rules, channels and overdue channels that its book had when it was made. It refuses a post to a later channel, and lists no messages there.
