import ./rulebook { Rulebook, rules_of }
import ./rules { Rule }

test "a dismissed rule sleeps through every message but one on a channel that it lacks" {
  var book = Rulebook.new(), rule = Rule.new("diversion")
  for name in ["duty", "closure"] { rule.wait_for(book.channel(name, [])) }
  book.add(rule)

  var agenda = Agenda.new(rules_of(book), 2)
  agenda.wake_watchers(0)
  expect agenda.next(BitSet.of([0])) is none
  agenda.wake_watchers(0)
  expect agenda.awake.is_empty()

  agenda.wake_watchers(1)
  expect agenda.next(BitSet.of([0, 1])) == 0
  agenda.put_to_sleep(0)
  agenda.wake_watchers(0)
  expect agenda.next(BitSet.of([0, 1])) == 0
}
