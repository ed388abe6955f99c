// Runs far more than a depot ever would. A search that had become quadratic wouldn't finish.

import ../bench/loads { Depot }

const duties = 200_000

fn check(name: Str, fired: Int) -> Bool {
  if fired != duties { Log.line("{name}: {fired} of {duties} duties left") }
  fired == duties
}

fn main() -> u8 {
  var depot = Depot.new(1000)
  is_ok = check("mornings", loads.mornings(edit depot, duties))
    and check("one batch", loads.one_batch(edit depot, duties))
    and check("backlog", loads.backlog(edit depot, duties))
    and check("late batch", loads.late_batch(edit depot, duties))

  if is_ok { 0 } else { 1 }
}
