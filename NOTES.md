# Notes

## Open questions about the spec
- **Which combination is the "oldest"?** Combinations are compared slot by slot, in the order of the rule's `wait_for` calls. With the duty first, the oldest duty that can leave gets its oldest suitable driver, and then the oldest suitable bus. The other reading, in which the oldest message of any kind decides, could let a new duty overtake an old one because of its bus.
- **Who wins between rules of equal priority?** The rule that was added first, even if the other has older messages.
- **When do rules compete?** Whenever `run` picks the next rule, among all the messages that are waiting by then. A rule that's incomplete reserves nothing, however high its priority.
- **What if a routine can't finish?** The only cause is a value to act on or send that doesn't fit an Int. The rule then takes nothing and does nothing, and `run` stops and names the messages. It stops there on each later run too, until the caller withdraws one of them or a better match takes one. Skipping the match would break rule 4 or 5, and consuming it would lose a driver and a bus.

## Rules that must always hold
1. A rule takes all of its messages or none, and its routine's actions happen only if it took them.
2. No message is used twice, and none is lost: each is waiting, was withdrawn, or was taken by one firing.
3. Nobody is sent out with a partner that doesn't suit: the messages that a rule takes meet all of its conditions.
4. When rules compete, the highest priority wins, and takes its oldest suitable combination.
5. The machine never says that it's idle while a complete match is waiting.
6. What a waiting duty is said to lack really is missing, and a duty that lacks nothing has a complete match.

## Other rules that a user would notice
- What a message lacks is judged as if it were the only one asking. If one driver suits two waiting duties, neither is said to lack a driver.
- If two partners are each available but don't suit each other, the later slot is the one that's reported missing.
- A rule that could never take a message, because the message breaks one of its conditions by itself, isn't listed among that message's shortfalls.
- A message's age is its place in the order of posts and sends. One that a routine sends back is new, and joins the end of its queue.
- Channels, actions and rules each need distinct names, and so do the fields of one channel or action. A rule has to wait for at least one message.
- A machine keeps the rules and channels that its book had when it was made. It refuses a post to a later channel, and lists no messages there.
