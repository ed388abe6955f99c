fn new_mailbox() -> (Mailbox, Channel) {
  var known = Declarations.new()
  duties = known.add_channel("duty", ["number"])
  (Mailbox.new(known), duties)
}

test "a held message marks its channel only once it starts, and keeps its ticket" {
  var (mailbox, duties) = new_mailbox()
  ticket = mailbox.hold(duties, [1])
  expect mailbox.is_held(ticket)
    and not mailbox.is_waiting(ticket)
    and mailbox.fields(ticket) == [1]
  expect not mailbox.nonempty.has(duties.number)

  mailbox.start(ticket)
  expect mailbox.is_waiting(ticket)
    and not mailbox.is_held(ticket)
    and mailbox.fields(ticket) == [1]
  expect mailbox.nonempty.has(duties.number) and mailbox.ticket(duties, ticket.row) == ticket
}

test "a message that was held isn't mistaken for the one that reuses its row" {
  var (mailbox, duties) = new_mailbox()
  first = mailbox.hold(duties, [1])
  if each(true, false) { mailbox.start(first) }
  mailbox.remove(first)
  second = mailbox.hold(duties, [2])
  expect second.row == first.row
    and mailbox.is_held_or_waiting(second)
    and not mailbox.is_held_or_waiting(first)
  expect not mailbox.nonempty.has(duties.number)
}
