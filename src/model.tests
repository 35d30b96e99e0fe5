// Compares the sizing with a model that tries every cable and every breaker on every run of a small
// building. The model is written from SPEC.md in whole numbers. It starts from the rows of the
// files, and calls none of the code's readers or rules.
import ./breakers
import ./cables
import ./candidates
import ./drafts { BreakerRow, CableRow, Draft, FactorRow, RunRow, one }
import ./schedule { Job }
import ./sizing { Constraint }
import ./tables

// A run, with what the tables give it. Its wires are in order of size.
data Leg { row: RunRow, feeder: Int?, wires: List<CableRow>, heat: Int, grouping: Int }

// Positions in a leg's wires, and in breakers.csv.
data Pick { wire: Int, breaker: Int }

// The legs are in the schedule's order. A drop is in steps of 10^-12 mV.
data World { legs: List<Leg>, breakers: List<BreakerRow>, pairs: List<(Text, Text)>, max_drop: Int }

fn World.new(draft: Draft) -> World {
  var legs = List<Leg>()
  add_legs(edit legs, draft, "supply", none)
  volts = draft.limit * one * one * 1000
  max_drop = if draft.voltage is some(voltage) { volts / 100 / one * voltage } else { volts }
  World { legs, breakers: draft.breakers, pairs: draft.pairs, max_drop }
}

fn add_legs(edit legs: List<Leg>, draft: Draft, fed_from: Str, feeder: Int?) {
  for row in draft.runs.filter(run => run.fed_from == fed_from) {
    legs.push(Leg {
      row,
      feeder,
      wires: draft.cables.filter(cable => cable.method == row.method).sorted_by(wire => wire.size),
      heat: factors_for(draft.temperature, row.method, row.ambient)[0],
      grouping: factors_for(draft.grouping, row.method, row.bundled_with)[0],
    })

    add_legs(edit legs, draft, row.name, legs.size - 1)
  }
}

fn factors_for(rows: [FactorRow], method: Str, value: Int) -> List<Int> {
  rows
    .filter(row => (row.method == method or row.method == "*") and row.low <= value <= row.high)
    .map(row => row.factor)
}

fn Leg.carries(self, wire: Int, amps: Int) -> Bool {
  amps * one * one <= @wires[wire].capacity * @heat * @grouping
}

fn World.drop_to(self, picks: [Pick], at: Int) -> Int {
  leg = @legs[at]
  own = leg.row.load * leg.row.length * leg.wires[picks[at].wire].millivolts
  if leg.feeder is some(feeder) { own + @drop_to(picks, feeder) } else { own }
}

fn World.allows(self, picks: [Pick], at: Int) -> Bool {
  leg = @legs[at]
  breaker = @breakers[picks[at].breaker]
  if breaker.rating < leg.row.load or not leg.carries(picks[at].wire, breaker.rating) {
    return false
  }

  if leg.feeder is some(feeder) {
    above = @breakers[picks[feeder].breaker]
    if not @pairs.any(pair => pair.0 == above.name and pair.1 == breaker.name) { return false }
  }

  @drop_to(picks, at) <= @max_drop
}

fn World.allows_all(self, picks: [Pick]) -> Bool {
  List.filled_by(picks.size, at => @allows(picks, at)).all(is_allowed => is_allowed)
}

// Tries every way to finish `picks`, and returns the first that's allowed and that `wanted`
// accepts.
fn World.can_finish(self, edit picks: List<Pick>, wanted: fn([Pick]) -> Bool) -> Bool {
  if picks.size == @legs.size { return true }
  for wire in 0..@legs[picks.size].wires.size {
    for breaker in 0..@breakers.size {
      picks.push(Pick { wire, breaker })
      if @allows(picks, picks.size - 1) and wanted(picks) and @can_finish(edit picks, wanted) {
        return true
      }

      _ = picks.pop()
    }
  }

  false
}

fn World.has_schedule(self, wanted: fn([Pick]) -> Bool) -> Bool {
  var picks = List<Pick>()
  @can_finish(edit picks, wanted)
}

fn World.copper(self, picks: [Pick]) -> Int {
  List
    .filled_by(picks.size, at => @legs[at].wires[picks[at].wire].size * @legs[at].row.length)
    .sum()
}

fn World.pick(self, at: Int, size: Int, breaker: Str) -> Pick {
  Pick {
    wire: @legs[at].wires.find_where(wire => wire.size == size) else panic("no such size"),
    breaker: @breakers.find_where(row => row.name == breaker) else panic("no such breaker"),
  }
}

fn World.picks_in(self, job: Job, chosen: [tables.Cable], chosen_breakers: [Size]) -> List<Pick> {
  List.filled_by(chosen.size, at => {
    @pick(at, chosen[at].size.units, job.tables.breakers[chosen_breakers[at]].name)
  })
}

fn World.is_true(self, picks: [Pick], at: Int, constraint: Constraint) -> Bool {
  if picks[at].wire == 0 { return constraint is :smallest_size }
  var shrunk = copy picks
  shrunk[at].wire -= 1
  wire = shrunk[at].wire
  leg = @legs[at]
  ratings = @breakers.map(breaker => breaker.rating)
  lowest = ratings.filter(rating => rating >= leg.row.load).min() else return false
  is_derating = leg.wires[wire].capacity >= lowest and not leg.carries(wire, lowest)
  match constraint {
    :smallest_size => false
    :load => not leg.carries(wire, leg.row.load)
    :breaker_rating => not leg.carries(wire, lowest)
    :heat => is_derating and leg.heat < one and leg.grouping == one
    :grouping => is_derating and leg.heat >= one and leg.grouping < one
    :heat_and_grouping => is_derating and leg.heat < one and leg.grouping < one
    :coordination => leg.carries(wire, lowest) and not leg.carries(wire, ratings[picks[at].breaker])
    :voltage_drop(outlet) =>
      not @legs.any(other => other.feeder == outlet) and @drop_to(shrunk, outlet) > @max_drop
  }
}

// Returns whether the world has a schedule.
fn check_world(draft: Draft) -> Bool {
  world = World(draft)
  job = draft.job()
  expect job.wiring.runs.map(run => "{run.name}") == world.legs.map(leg => leg.row.name)
  sized = sizing.size(job) catch e {
    expect not e.problems.is_empty() and not world.has_schedule(_ => true)
    return false
  }

  lines = sized.schedule.lines
  picks = world.picks_in(job, lines.map(line => line.cable), lines.map(line => line.breaker))
  expect world.allows_all(picks)
  for at, constraint in sized.constraints { expect world.is_true(picks, at, constraint) }

  // No other cables under the same breakers use less copper.
  expect not world.has_schedule(other => {
    other[other.size - 1].breaker == picks[other.size - 1].breaker
      and world.copper(other) < world.copper(picks)
  })

  true
}

test "agrees with trying everything" (seed: Int) { _ = check_world(Draft(seed)) }

test "agrees with trying everything, in worlds with and without a schedule" {
  solved = List.filled_by(2000, seed => check_world(Draft(seed))).count(is_solved => is_solved)
  expect 500 < solved < 1500
}

test "with the coarsest thinning, the cables are safe and none can be made smaller" {
  for seed in 0..2000 {
    draft = Draft(seed)
    world = World(draft)
    if not world.has_schedule(_ => true) { continue }
    job = draft.job()
    found = candidates.for_each_run(job)
    chosen = breakers.choose(job, found)
    ratings = chosen.map(breaker => job.tables.breakers[breaker].rating)
    picks = world.picks_in(job, cables.choose(job, found, ratings, detail: 1), chosen)
    expect world.allows_all(picks)
    for at, pick in picks {
      for wire in 0..pick.wire {
        var shrunk = copy picks
        shrunk[at].wire = wire
        expect not world.allows_all(shrunk)
      }
    }
  }
}
