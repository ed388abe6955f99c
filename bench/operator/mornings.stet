// Replays a large operator's mornings through one machine.

import joins { Channel, Machine, Ticket }
import random { Rng }
import ./network { Network, express, ordinary, regular, school, senior, standby }

const depots = 8
const routes = 30
const bus_types = 4
const bus_models = 6

// What the caller has read. Two builds that give the same answers have the same totals.
pub data Totals { departures: Int = 0, lacks: Int = 0, checksum: u64 = 0 }

type Arrival = duty | driver | bus | mechanic | incident

type Replay {
  network: read Network,
  machine: Machine,
  rng: Rng,
  tickets: List<Ticket> = [],
  totals: Totals = Totals {},
}

// `ask` is called after every 100 posts, and its results are added up as `lacks`.
pub fn replay(network: Network, mornings: Size, duties: Size, ask: fn(Machine) -> Int) -> Totals {
  var state = Replay { network, machine: Machine.new(network.book), rng: random.new(1) }
  var arrivals = List<(Arrival, Int)>()
  for number in duties / 2..duties { arrivals.push((:duty, number)) }
  for number in 0..duties + duties / 20 { arrivals.extend([(:driver, number), (:bus, number)]) }
  for number in 0..5 * depots { arrivals.push((:mechanic, number)) }
  for number in 0..10 { arrivals.push((:incident, number)) }

  for _ in 0..mornings {
    for number in 0..duties / 2 { state.post(:duty, number) }
    state.run()
    state.rng.shuffle(edit arrivals)
    for at, (arrival, number) in arrivals {
      state.post(arrival, number)
      state.run()
      if at % 20 == 19 { state.withdraw_one() }
      if at % 100 == 99 { state.totals.lacks += ask(state.machine) }
    }

    for ticket in state.tickets { _ = state.machine.withdraw(ticket) }
    state.tickets.clear()
  }

  state.totals
}

// Reads the channel of every slot that every waiting duty lacks.
pub fn read_waiting(machine: Machine, duties: Channel) -> Int {
  var total = 0
  for duty in machine.waiting(duties) {
    for shortfall in duty.shortfalls {
      for missing in shortfall.missing { total += missing.channel.number }
    }
  }

  total
}

// The same, from a survey.
pub fn read_survey(machine: Machine, duties: Channel) -> Int {
  var total = 0
  for duty in machine.survey(duties).messages() {
    for shortfall in duty.shortfalls() {
      for missing in shortfall.missing() { total += missing.channel.number }
    }
  }

  total
}

fn Replay.post(edit self, arrival: Arrival, number: Int) {
  depot = number % depots
  ticket = match arrival {
    :duty => {
      route = @rng.below(routes)
      starts = 300 + @rng.below(240)
      ends = starts + 180 + @rng.below(240)
      kind = match @rng.below(10) {
        0 => school
        1 => express
        else => ordinary
      }

      bus_type = @rng.below(bus_types)
      @machine.post(@network.duties, [
        number,
        depot,
        route,
        1 << route,
        bus_type,
        starts,
        ends,
        kind,
      ])
    }
    :driver => {
      known = @rng.below(1 << routes)
      models = @rng.below(1 << bus_models)
      starts = 240 + @rng.below(240)
      until = starts + 420 + @rng.below(180)
      grade = match @rng.below(10) {
        0 => standby
        1 => senior
        else => regular
      }

      @machine.post(@network.drivers, [number, depot, known, models, starts, until, grade])
    }
    :bus => {
      bus_type = @rng.below(bus_types)
      model = 1 << @rng.below(bus_models)
      electric = Int(@rng.below(8) == 0)
      defects = Int(@rng.below(25) == 0)
      @machine.post(@network.parked_buses, [number, depot, bus_type, model, electric, defects])
    }
    :mechanic => @machine.post(@network.mechanics, [number, depot])
    :incident => {
      channel = @network.incidents[@rng.below(@network.incidents.size)]
      @machine.post(channel, [depot, @rng.below(routes), 300 + @rng.below(300)])
    }
  }

  @tickets.push(ticket)
}

fn Replay.run(edit self) {
  report = @machine.run()
  if report.stop != :idle { panic("no routine can overflow, and the run had no limit") }
  for firing in report.firings { @tickets.extend(firing.sent) }
  for action in report.actions() {
    if action.kind == @network.depart { @totals.departures += 1 }
    for value in action.values {
      @totals.checksum = @totals.checksum *% 1_000_003 +% u64(value)
    }
  }
}

// Withdraws a random message that's still waiting.
fn Replay.withdraw_one(edit self) {
  while not @tickets.is_empty() {
    if @machine.withdraw(@tickets.swap_remove(@rng.below(@tickets.size))) { return }
  }
}
