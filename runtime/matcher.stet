// Finds one rule's next match.

import ./mailbox { Mailbox }
import ./plans { Step }
import ./rulebook { CompiledRule }
import ./search { Frame }

pub type Matcher { steps: List<Step> }

pub fn Matcher.new(rule: CompiledRule, edit mailbox: Mailbox) -> Matcher {
  Matcher { steps: mailbox.prepare(rule, List.filled_by(rule.slots.size, slot => slot)) }
}

// Puts the rule's oldest match in the frame, or returns false if it has none.
pub fn Matcher.find(edit self, mailbox: Mailbox, edit frame: Frame) -> Bool {
  frame.fill(@steps, 0, mailbox.queues)
}
