// Replays a large operator's mornings. The totals go to standard output, and the time to the log.

import ./mornings { read_survey, read_waiting, replay }
import ./network { Network }

// How the caller asks what the waiting duties lack.
type Question = survey | waiting | nothing

fn main() -> u8 {
  [how, number] = Env.args() else return usage()
  question = Question.all.first_where(each => each.name == how) else return usage()
  count = number.to_int() else return usage()
  if not 1 <= count <= 1_000_000 { return usage() }

  start = Clock.monotonic()
  operator = Network.new()
  totals = replay(operator, count, 2000, machine => match question {
    :survey => read_survey(machine, operator.duties)
    :waiting => read_waiting(machine, operator.duties)
    :nothing => 0
  })

  Console.print("{totals}")
  Log.line("{(Clock.monotonic() - start).micros() / count} microseconds a morning")
  0
}

fn usage() -> u8 {
  Log.line("usage: operator survey|waiting|nothing MORNINGS")
  2
}
