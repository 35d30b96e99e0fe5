import ./samples { TableRows }
import ./units { Amount }

// The feeder drops 30 A × 10 m × 7 mV = 2.1 V, and the lamp 16 A × 10 m × 18 mV = 2.88 V.
fn feeder_and_lamp(volts: Amount = 4.98) -> Job {
  samples.job(["feeder,supply,10,30,C,30,0", "lamp,feeder,10,16,C,40,1"], volts)
}

fn line(job: Job, size: Amount, breaker: Str, factor: Factor = 1) -> Line {
  Line {
    cable: job.tables.cables_for("C").first_where(cable => cable.size == size) else panic("a size"),
    breaker: job.tables.breakers.find_where(each => each.name == breaker) else panic("a breaker"),
    heat: factor,
    grouping: factor,
  }
}

test "a schedule that is exactly at its limits passes" {
  job = feeder_and_lamp()
  schedule = certify(job, [line(job, 6, "M40"), line(job, 2.5, "B16", 0.8)]) else panic("refused")
  expect schedule.total_drops == [units.femtovolts(2.1), units.femtovolts(4.98)]
}

test "a schedule that breaks any one rule is refused" {
  job = feeder_and_lamp(volts: 100)
  feeder = line(job, 6, "M40")
  lamp = line(job, 2.5, "B16", 0.8)
  expect certify(job, [feeder, lamp]) is not none
  expect certify(job, [feeder]) is none
  expect certify(job, [feeder, line(job, 2.5, "B6", 0.8)]) is none   // Below the load.
  expect certify(job, [feeder, line(job, 1.5, "B16", 0.8)]) is none  // Above the derated capacity.
  expect certify(job, [feeder, line(job, 4, "B20", 0.8)]) is none    // Not coordinated.
  expect certify(job, [feeder, Line { ..lamp, heat: 1 }]) is none    // Not the run's factor.
  expect certify(job, [feeder, Line { ..lamp, cable: Cable { ..lamp.cable, capacity: 99 } }])
    is none
  expect certify(feeder_and_lamp(volts: 4.9799), [feeder, lamp]) is none
}

test "a schedule is refused if its method has a blank cell, or its pair is listed the other way" {
  runs: List<Str> = ["feeder,supply,10,30,C,30,0", "lamp,feeder,10,16,C,30,0"]
  usual = TableRows { breakers: "M40,40\nB40,40\n", coordination: "M40,B40\n" }
  rows = each(
    usual,
    TableRows { ..usual, cables: usual.cables + "C,25,,2\n" },
    TableRows { ..usual, coordination: "B40,M40\n" },
  )
  job = samples.job(runs, rows: rows)
  expect (certify(job, [line(job, 6, "M40"), line(job, 6, "B40")]) is not none) == (rows == usual)
}

// Says whether 4 mm² on a B16 passes, for a run that has these four optional cells.
fn passes_with(cells: Str) -> Bool {
  job = samples.restricted_job(["lamp,supply,10,16,C,30,0,{cells}"])
  certify(job, [line(job, 4, "B16")]) is not none
}

test "a schedule is refused if a run's row rules out its size" {
  expect passes_with(each(",,,", "4,4,4,"))
  expect not passes_with(each("2.5,,,", "6,,,", ",4.0001,,", ",,3.9999,"))
}

test "a schedule is refused if a run's row rules out its breaker" {
  expect passes_with(",,,B20;B16")
  expect not passes_with(each(",,,B20", ",,,b16", ",,,B1;B160"))
}
