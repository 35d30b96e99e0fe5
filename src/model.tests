// Compares the sizing with a model that tries every cable and every breaker on every run of a small
// building. The model is written from SPEC.md in whole numbers, and calls none of the code's rules.
import random
import ./breakers
import ./cables
import ./candidates
import ./samples { TableRows }
import ./schedule { Job }
import ./sizing { Constraint }
import ./units
import ./tables

// A cable's size and a breaker's name come from its position. Factors are in percent.
data Wire { capacity: Int, millivolts: Int }
data Leg { feeder: Int?, length: Int, load: Int, heat: Int, grouping: Int }
data Pick { wire: Int, breaker: Int }

data World {
  wires: List<Wire>,
  ratings: List<Int>,
  pairs: List<(Int, Int)>,
  legs: List<Leg>,
  max_millivolts: Int,
}

// Half of the worlds have tables in which a larger size is always better, and half have any tables.
fn world_from(seed: Int) -> World {
  var rng = random.new(seed)
  is_regular = rng.below(2) == 0
  wires = List.filled_by(4, at => {
    if is_regular {
      Wire { capacity: 4 + 6 * at + rng.below(6), millivolts: 12 - 3 * at - rng.below(3) }
    } else {
      Wire { capacity: 1 + rng.below(30), millivolts: 1 + rng.below(12) }
    }
  })

  ratings = List.filled_by(4, at => 2 + 2 * at + rng.below(4))

  var pairs = List<(Int, Int)>()
  for upstream in 0..4 {
    for downstream in 0..4 {
      if rng.below(5) < 3 { pairs.push((upstream, downstream)) }
    }
  }

  legs = List.filled_by(1 + rng.below(5), at => Leg {
    feeder: if at == 0 or rng.below(8) == 0 { none } else { rng.below(at) },
    length: rng.below(6),
    load: rng.below(9),
    heat: [100, 100, 120, 75][rng.below(4)],
    grouping: [100, 100, 80, 50][rng.below(4)],
  })

  World { wires, ratings, pairs, legs, max_millivolts: rng.below(250) }
}

// The temperature and the count are just keys, so each is the percentage that it stands for.
fn World.job(self) -> Job {
  rows = TableRows {
    cables: List
      .filled_by(4, at => "C,{at + 1},{@wires[at].capacity},{@wires[at].millivolts}")
      .join("\n"),
    temperature: "*,75,75,0.75\n*,100,100,1\n*,120,120,1.2\n",
    grouping: "*,50,50,0.5\n*,80,80,0.8\n*,100,100,1\n",
    breakers: List.filled_by(4, at => "{at},{@ratings[at]}").join("\n"),
    coordination: @pairs.map(((upstream, downstream)) => "{upstream},{downstream}").join("\n"),
  }

  runs = List.filled_by(@legs.size, at => {
    leg = @legs[at]
    fed_from = if leg.feeder is some(feeder) { "{feeder}" } else { "supply" }
    "{at},{fed_from},{leg.length},{leg.load},C,{leg.heat},{leg.grouping}"
  })

  samples.job(runs.map(run => run[..]), units.Number.units(@max_millivolts * 10), rows)
}

fn World.carries(self, at: Int, wire: Int, amps: Int) -> Bool {
  amps * 100 * 100 <= @wires[wire].capacity * @legs[at].heat * @legs[at].grouping
}

fn World.drop_to(self, picks: [Pick], at: Int) -> Int {
  leg = @legs[at]
  own = leg.load * leg.length * @wires[picks[at].wire].millivolts
  if leg.feeder is some(feeder) { own + @drop_to(picks, feeder) } else { own }
}

fn World.allows(self, picks: [Pick], at: Int) -> Bool {
  pick = picks[at]
  if @legs[at].feeder is some(feeder) and not @pairs.has((picks[feeder].breaker, pick.breaker)) {
    return false
  }

  @legs[at].load <= @ratings[pick.breaker]
    and @carries(at, pick.wire, @ratings[pick.breaker])
    and @drop_to(picks, at) <= @max_millivolts
}

fn World.allows_all(self, picks: [Pick]) -> Bool {
  List.filled_by(picks.size, at => @allows(picks, at)).all(is_allowed => is_allowed)
}

// Tries every way to finish `picks`, and returns the first that's allowed and that `wanted`
// accepts.
fn World.can_finish(self, edit picks: List<Pick>, wanted: fn([Pick]) -> Bool) -> Bool {
  if picks.size == @legs.size { return true }
  for wire in 0..4 {
    for breaker in 0..4 {
      picks.push(Pick { wire, breaker })
      if @allows(picks, picks.size - 1) and wanted(picks) and @can_finish(edit picks, wanted) {
        return true
      }

      _ = picks.pop()
    }
  }

  false
}

fn World.has_schedule(self, wanted: fn([Pick]) -> Bool) -> Bool {
  var picks = List<Pick>()
  @can_finish(edit picks, wanted)
}

fn World.copper(self, picks: [Pick]) -> Int {
  List.filled_by(picks.size, at => (picks[at].wire + 1) * @legs[at].length).sum()
}

fn number_in(name: Str) -> Int { name.to_int() else panic("names are numbers") }

fn picks_in(job: Job, chosen: [tables.Cable], chosen_breakers: [Size]) -> List<Pick> {
  var picks = List.filled(chosen.size, Pick { wire: 0, breaker: 0 })
  for at, run in job.wiring.runs {
    picks[number_in(run.name)] = Pick {
      wire: chosen[at].size.to_int(:down) - 1,
      breaker: number_in(job.tables.breakers[chosen_breakers[at]].name),
    }
  }

  picks
}

fn World.is_true(self, job: Job, picks: [Pick], at: Int, constraint: Constraint) -> Bool {
  if picks[at].wire == 0 { return constraint is :smallest_size }
  var shrunk = copy picks
  shrunk[at].wire -= 1
  wire = shrunk[at].wire
  leg = @legs[at]
  lowest = @ratings.filter(rating => rating >= leg.load).min() else return false
  is_derating = @wires[wire].capacity >= lowest and not @carries(at, wire, lowest)
  match constraint {
    :smallest_size => false
    :load => not @carries(at, wire, leg.load)
    :breaker_rating => not @carries(at, wire, lowest)
    :heat => is_derating and leg.heat < 100 and leg.grouping == 100
    :grouping => is_derating and leg.heat >= 100 and leg.grouping < 100
    :heat_and_grouping => is_derating and leg.heat < 100 and leg.grouping < 100
    :coordination =>
      @carries(at, wire, lowest) and not @carries(at, wire, @ratings[picks[at].breaker])
    :voltage_drop(position) => {
      outlet = number_in(job.wiring.runs[position].name)
      not @legs.any(other => other.feeder == outlet) and @drop_to(shrunk, outlet) > @max_millivolts
    }
  }
}

// Returns whether the world has a schedule.
fn check_world(world: World) -> Bool {
  job = world.job()
  sized = sizing.size(job) catch e {
    expect not e.problems.is_empty() and not world.has_schedule(_ => true)
    return false
  }

  lines = sized.schedule.lines
  picks = picks_in(job, lines.map(line => line.cable), lines.map(line => line.breaker))
  expect world.allows_all(picks)
  for position, run in job.wiring.runs {
    expect world.is_true(job, picks, number_in(run.name), sized.constraints[position])
  }

  // No other cables under the same breakers use less copper.
  expect not world.has_schedule(other => {
    other[other.size - 1].breaker == picks[other.size - 1].breaker
      and world.copper(other) < world.copper(picks)
  })

  true
}

test "agrees with trying everything" (seed: Int) { _ = check_world(world_from(seed)) }

test "agrees with trying everything, in worlds with and without a schedule" {
  solved = List.filled_by(2000, seed => check_world(world_from(seed))).count(is_solved => is_solved)
  expect 500 < solved < 1500
}

test "with the coarsest thinning, the cables are safe and none can be made smaller" {
  for seed in 0..2000 {
    world = world_from(seed)
    if not world.has_schedule(_ => true) { continue }
    job = world.job()
    found = candidates.for_each_run(job)
    chosen = breakers.choose(job, found)
    ratings = chosen.map(breaker => job.tables.breakers[breaker].rating)
    picks = picks_in(job, cables.choose(job, found, ratings, detail: 1), chosen)
    expect world.allows_all(picks)
    for at, pick in picks {
      for wire in 0..pick.wire {
        var shrunk = copy picks
        shrunk[at].wire = wire
        expect not world.allows_all(shrunk)
      }
    }
  }
}
