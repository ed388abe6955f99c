// Says what waiting messages lack through views of their marks, so that reading allocates nothing.

import ./answers { Answers }
import ./declarations { Channel, Declarations }
import ./mailbox { Mailbox, Ticket }
import ./questions { Need, Role, no_slot }
import ./rulebook { RuleId }
import ./shortfalls { Missing, describe }

// What each message on a channel lacks. It borrows its machine, which can't change while it's in
// use.
pub type Survey {
  channel: Channel,
  answers: Answers,
  roles: [Role],
  mailbox: read Mailbox,
  known: read Declarations,
}

// These three say what a Waiting, a Shortfall and a Missing do.
pub type WaitingView {
  pub readonly ticket: Ticket,
  pub readonly fields: [Int],
  marks: [Bool],
  roles: [Role],
  known: read Declarations,
}

pub type ShortfallView { pub readonly rule: RuleId, pub readonly slot: Size, needs: MissingViews }

pub type MissingView {
  pub readonly slot: Size,
  pub readonly channel: Channel,
  need: read Need,
  own_fields: [Int],
  known: read Declarations,
}

pub type WaitingViews { survey: read Survey, at: Size = 0 }
pub type ShortfallViews { message: WaitingView, at: Size = 0 }
pub type MissingViews { message: WaitingView, needs: [Need], at: Size = 0 }

pub fn new_survey(
  channel: Channel,
  take answers: Answers,
  roles: [Role],
  mailbox: Mailbox,
  known: Declarations,
) -> Survey {
  Survey { channel, answers, roles, mailbox, known }
}

// Goes through the messages, oldest first.
pub fn Survey.messages(self) -> WaitingViews { WaitingViews { survey: self } }

pub fn WaitingView.shortfalls(self) -> ShortfallViews { ShortfallViews { message: self } }

pub fn ShortfallView.missing(self) -> MissingViews { @needs }

pub fn ShortfallView.is_unknown(self) -> Bool { @needs.needs.first()?.slot == no_slot }

// Adds the channel's name and the wanted values.
pub fn MissingView.details(self) -> Missing { describe(@need, @own_fields, @known) }

MissingView is Shown {
  fn text(self) -> Text { "{@details()}" }
}

pub WaitingViews is Iterator {
  fn next(edit self) -> WaitingView? {
    row = try @survey.answers.rows.get(@at)
    @at += 1
    WaitingView {
      ticket: @survey.mailbox.ticket(@survey.channel, row),
      fields: @survey.mailbox.queues[@survey.channel.number].fields(row),
      marks: @survey.answers.marks_of(@at - 1),
      roles: @survey.roles,
      known: @survey.known,
    }
  }
}

pub ShortfallViews is Iterator {
  fn next(edit self) -> ShortfallView? {
    while @message.roles.get(@at) is some(role) {
      @at += 1
      if not @message.marks[role.mark] { continue }
      needs = MissingViews { message: @message, needs: role.needs }
      return ShortfallView { rule: role.rule, slot: role.slot, needs }
    }

    none
  }
}

pub MissingViews is Iterator {
  fn next(edit self) -> MissingView? {
    while @needs.get(@at) is some(need) {
      @at += 1
      if @message.marks[need.mark] { continue }
      return MissingView {
        slot: need.slot,
        channel: need.channel,
        need,
        own_fields: @message.fields,
        known: @message.known,
      }
    }

    none
  }
}
