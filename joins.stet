// Join patterns: routines that start only when a matching set of messages has arrived.
//
// Declare channels and actions in a Rulebook, build each Rule by calls and add it, and then post
// messages to a Machine and run it. README.md has an example.

pub module

import ./runtime/declarations
import ./runtime/machine
import ./runtime/mailbox
import ./runtime/reports
import ./runtime/rulebook
import ./runtime/rules
import ./runtime/shortfalls
import ./runtime/surveys

// Building rules.
pub type Rulebook = rulebook.Rulebook
pub type Channel = declarations.Channel
pub type ActionKind = declarations.ActionKind
pub type Rule = rules.Rule
pub type RuleId = rulebook.RuleId
pub type Slot = rules.Slot
pub type Expr = rules.Expr
pub type Operator = rules.Operator
pub type Condition = rules.Condition
pub type Comparison = rules.Comparison
pub type Statement = rules.Statement
pub type BuildError = declarations.BuildError

// Running them.
pub type Machine = machine.Machine
pub type Ticket = mailbox.Ticket
pub type PostError = reports.PostError
pub type RunError = reports.RunError
pub type Report = reports.Report
pub type Firing = reports.Firing
pub type Expiry = reports.Expiry
pub type Action = reports.Action
pub type Stop = reports.Stop
pub type Fault = reports.Fault

// Asking what's still needed.
pub type Survey = surveys.Survey
pub type WaitingView = surveys.WaitingView
pub type ShortfallView = surveys.ShortfallView
pub type MissingView = surveys.MissingView
pub type Waiting = shortfalls.Waiting
pub type Shortfall = shortfalls.Shortfall
pub type Missing = shortfalls.Missing

// The iterators that a survey's views come from.
pub type WaitingViews = surveys.WaitingViews
pub type ShortfallViews = surveys.ShortfallViews
pub type MissingViews = surveys.MissingViews
