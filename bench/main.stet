// Times each load. The argument is the number of duties, in thousands.

import joins { PostError }
import ./loads { Depot }

fn time(
  name: Str,
  duties: Size,
  take depot: Depot,
  load: fn(edit Depot, Size) -> Int fails PostError,
) {
  start = Clock.monotonic()
  done = load(edit depot, duties)
  elapsed = Clock.monotonic() - start
  if done != duties { panic("a load didn't deal with every duty") }
  Console.print("{name.pad_end(24)}{"{elapsed.micros() * 1000 / duties}".pad_start(9)} ns a duty")
}

fn explain_backlog(edit depot: Depot, duties: Size) -> Int {
  loads.post_backlog(edit depot, duties)
  depot.machine.waiting(depot.duties).count(duty => duty.shortfalls[0].missing.size == 2)
}

fn main() -> u8 {
  [argument] = Env.args() else return usage()
  thousands = argument.to_int() else return usage()
  if not 1 <= thousands <= 1_000_000 { return usage() }

  duties = thousands * 1000
  time("mornings", duties, Depot.new(), loads.mornings)
  time("with 1000 idle rules", duties, Depot.new(1000), loads.mornings)
  time("one batch", duties, Depot.new(), loads.one_batch)
  time("late batch", duties, Depot.new(), loads.late_batch)
  time("backlog", duties, Depot.new(), loads.backlog)
  time("stragglers", duties, Depot.new(), loads.stragglers)
  time("what each lacks", duties, Depot.new(), explain_backlog)
  0
}

fn usage() -> u8 {
  Log.line("usage: bench THOUSANDS_OF_DUTIES")
  2
}
