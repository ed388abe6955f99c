# Notes

## Open questions about the spec
- **How should an unknown shortfall look to code that doesn't ask `is_unknown()`?** `missing` has to stay a list, mustn't read as lacking nothing, and mustn't call anything missing wrongly. So today it has one stand-in, which prints as "unknown", and whose slot and channel no rule has. Code that uses those as indexes has to ask first. The alternative is an empty list, which such code would take for a complete match.
- **Should a whole survey have a limit too?** Today each shortfall has its own, so that the others are answered as usual. Asking what 100 buses lack, while their convoy is a driver short, gives up 400 times. That takes 14 s with a limit of 1,000,000.

## Rules that must always hold
1. A rule takes all of its messages or none, and its routine's actions happen only if it took them.
2. No message is used twice, and none is lost: each is waiting, was withdrawn, or was taken by one firing that a report shows.
3. Nobody is sent out with a partner that doesn't suit: the messages that a rule takes meet all of its conditions.
4. When rules compete, the highest priority wins, and takes its oldest suitable combination.
   - Combinations are compared for age slot by slot, in the order of the rule's `wait_for` calls.
   - A tie in priority goes to the rule that was added first, even if the other has older messages.
   - An incomplete rule reserves nothing, however high its priority. Rules compete whenever `run` picks the next one, among all the messages that are waiting by then.
5. The machine never says that it's idle while a complete match is waiting.
6. What a waiting duty is said to lack really is missing, and a duty that lacks nothing has a complete match.
7. A routine whose value to act on or send doesn't fit an Int takes nothing, does nothing, and stops the run, which names its messages. Each later run stops there too, until the caller withdraws one of them or a better match takes one.
8. With any accepted rules, or none, and any accepted posts, a run never crashes, and nor does asking what messages lack.
9. In every run, among the rules still to be tried, the bitmask dismisses none whose channels are all marked nonempty, and keeps their order.
10. Adding a rule never crashes. One with over 32 slots or over 10,000 parts is refused, with an error that says which, and the rulebook stays as it was.
11. Nothing with another label ever reads or changes a machine's messages.
    - A ticket is foreign if its machine's label differs, or its rulebook's does. It isn't waiting, has no fields, equals none of this machine's tickets, and withdrawing it gives false.
    - A channel or an action with another label is one that the rulebook doesn't have. A rule that uses it is refused, a post to it is refused, and asking about it lists nothing.
12. A limit on tries may cut a run or an answer short, but never makes one wrong: the same things fire in the same order as far as the run gets, it's never idle with a match waiting, and nothing is wrongly called missing. With no limit, a search never gives up.
    - If the limit keeps a run from finding out what should fire next, it stops undecided and names the rule, but only once no better rule has a match.
    - Its earlier firings stand and are reported. The unfinished search takes nothing, and no worse rule fires in its place.
    - The machine stays usable, and no match is forgotten.
    - Both ways of asking say unknown for a shortfall that the limit kept them from working out, and it doesn't read as lacking nothing. The other shortfalls are answered as usual.

## Other rules that a user would notice
- What a message lacks is judged as if it alone were asking, so ten duties that one driver suits are all said to have a driver.
- A shortfall is unknown as a whole, even if some of its slots were found to be missing.
- If two partners are each available but don't suit each other, the later slot is the one that's reported missing.
- A rule that could never take a message, because the message breaks one of its conditions by itself, isn't listed among that message's shortfalls.
- A message's age is its place in the order of posts and sends. One that a routine sends back is new, and joins the end of its queue.
- A run that has used up `max_firings` still searches for the next match, so it may stop undecided rather than paused. So may a run that would otherwise get as far as a fault.
- Arithmetic is judged part by part, so a rule may be refused as too wide though its parts cancel out. It may also be refused near the limit if it masks two values that could both be negative.
- Channels, actions and rules each need distinct names, and so do the fields of one channel or action. A rule has to wait for at least one message.
- A rule's size is checked after its name and before its contents. One that breaks both limits is refused for its slots.
- A machine keeps the rules and channels that its book had when it was made. It refuses a post to a later channel, and lists no messages there.
