import random
import ./breakers
import ./candidates { for_each_run }
import ./samples { TableRows, job, problems_text, restricted_job }
import ./schedule { Line, certify }
import ./units { Number }

// Returns the cables' sizes, or else the problems.
fn outcome(given: Job) -> Text {
  found = for_each_run(given)
  chosen = breakers.choose(given, found) catch e { return problems_text(e.problems) }

  ratings = chosen.map(breaker => given.tables.breakers[breaker].rating)
  choose(given, found, ratings).map(cable => units.number_text(cable.size)).join(" ")
}

test "a drop exactly at the limit needs no larger cable" {
  expect outcome(job(["a,supply,10,10,C,30,0"], 3)) == "1.5"
  expect outcome(job(["a,supply,10,10,C,30,0"], 2.9999)) == "2.5"
}

// At their smallest, the feeder drops 2.1 V and each branch 3 V, against a limit of 4.5 V.
const feeder = "feeder,supply,10,30,C,30,0"

test "one branch is enlarged if that takes less copper than its feeder" {
  expect outcome(job([feeder, "a,feeder,10,10,C,30,0"], 4.5)) == "6 2.5"
}

test "a shared feeder is enlarged if that spares enough branches" {
  branches = ["a", "b", "c", "d", "e"].map(name => "{name},feeder,10,10,C,30,0")
  expect outcome(job([feeder[..]] + branches.map(branch => branch[..]), 4.5))
    == "10 1.5 1.5 1.5 1.5 1.5"
}

test "a branch goes back down when another one forces the feeder up" {
  // Even on 16 mm², far drops 3 V, which leaves too little for a feeder of 6 mm².
  expect outcome(job([feeder, "a,feeder,10,10,C,30,0", "far,feeder,120,10,C,30,0"], 4.5))
    == "10 1.5 16"
}

test "a larger size isn't taken to be better" {
  rows = TableRows { cables: "C,1.5,18,30\nC,2.5,9,1\nC,4,36,31\nC,6,46,7\nC,10,63,40\n" }
  expect outcome(job(["a,supply,10,10,C,30,0"], 1, rows)) == "6"
}

test "each outlet that can't be reached within the limit is named" {
  runs: List<Str> = [
    feeder,
    "a,feeder,10,10,C,30,0",
    "b,feeder,1,10,C,30,0",
    "c,feeder,20,10,C,30,0",
  ]
  expect outcome(job(runs, 0.9)) == """
    run a: the drop from the supply is 1.000 V with the best cables all the way, and the limit is 0.9 V
    run c: the drop from the supply is 1.250 V with the best cables all the way, and the limit is 0.9 V
    """
}

// 99 branches with six sizes each have at most 1 + 99 × 5 worthwhile combinations.
test "up to 500 combinations, the cables are the same as with no thinning" {
  rows = TableRows { breakers: "B16,16\n", coordination: "B16,B16\n" }
  runs = ["top,supply,60,16,C,30,0"]
    + List.filled_by(99, at => "r{at},top,{10 + at}.{at},{1 + at % 16},C,30,0")
  for tenths in 80..600 {
    given = job(runs.map(run => run[..]), Number.units(tenths * 1000), rows)
    ratings = given.wiring.runs.map(_ => given.tables.breakers[0].rating)
    found = for_each_run(given)
    expect choose(given, found, ratings) == choose(given, found, ratings, detail: 1_000_000)
  }
}

// The model's buildings are too small to be thinned at many levels, and these aren't.
test "after heavy thinning of a deep tree, no cable can be made smaller" {
  rows = TableRows { breakers: "B16,16\n", coordination: "B16,B16\n" }
  for seed in 0..200 {
    var rng = random.new(seed)
    runs = List.filled_by(20, at => {
      fed_from = if at == 0 { "supply" } else { "r{max(at - 1 - rng.below(3), 0)}" }
      "r{at},{fed_from},{1 + rng.below(10)},{1 + rng.below(16)},C,30,0"
    })

    given = job(runs.map(run => run[..]), 8, rows)
    ratings = given.wiring.runs.map(_ => given.tables.breakers[0].rating)
    lines = choose(given, for_each_run(given), ratings, detail: 2)
      .map(cable => Line { cable, breaker: 0, heat: 1, grouping: 1 })
    expect certify(given, lines) is not none
    for at, line in lines {
      var shrunk = copy lines
      shrunk[at].cable =
        given.tables.cables_for("C").last_where(each => each.size < line.cable.size) else continue
      expect certify(given, shrunk) is none
    }
  }
}

// The copper in all the runs but the first, in mm²·m.
fn copper_below_main(given: Job, detail: Size = usual_detail) -> Number {
  found = for_each_run(given)
  ratings = breakers.choose(given, found).map(breaker => given.tables.breakers[breaker].rating)
  chosen = choose(given, found, ratings, detail)
  copper =
    List.filled_by(chosen.size, at => chosen[at].size.units * given.wiring.runs[at].length.units)
  Number.units(copper[1..].sum() / 10_000)
}

const installed_tables = TableRows {
  cables: "C,1.5,19,29\nC,2.5,27,18\nC,4,36,11\nC,6,46,7.3\nC,10,63,4.4\nC,16,85,2.8\n"
    + "C,25,112,1.75\nC,35,138,1.25\nC,50,168,0.93\n",
  breakers: "B6,6\nM100,100\n",
  coordination: "M100,B6\nB6,B6\n",
}

test "100 runs in series get the least copper, below a fixed main that drops 8.4 V of 9.2 V" {
  chain =
    List.filled_by(100, at => "r{at + 1},r{at},2,{Number.units(50_000 - 500 * at)},C,30,0,,,,")
  (length, volts) = each<(Int, Positive)>((0, 0.8), (48, 9.2))
  given = restricted_job(
    ["r0,supply,{length},100,C,30,0,25,,,", chain.join("\n")],
    volts,
    installed_tables,
  )
  expect copper_below_main(given) == 4998
}

// A low detail makes the search approximate at nearly every feeder.
test "a fixed main costs the runs below it nothing but its own drop" (seed: Int) {
  var rng = random.new(seed)
  runs = List
    .filled_by(1 + rng.below(25), at => {
      sizes = rng.choice<Str>([",,", ",,", ",,", "25,,", ",4,", ",,35"]) else panic("there are six")
      "r{at + 1},r{max(at - rng.below(3), 0)},{rng.between(1, 10)},{rng.between(1, 6)},C,30,0,{sizes},"
    })
    .join("\n")

  // The main drops 0.175 V a metre. Each run may have 25 mm², on which it drops at most 0.105 V.
  length = rng.between(1, 200)
  left = 1050 * runs.lines().size + rng.below(10_000)
  installed = restricted_job(
    ["r0,supply,{length},100,C,30,0,25,,,", runs],
    Number.units(left + 1750 * length),
    installed_tables,
  )
  shortened =
    restricted_job(["r0,supply,0,100,C,30,0,25,,,", runs], Number.units(left), installed_tables)
  detail = each(2, 10, usual_detail)
  expect copper_below_main(installed, detail) <= copper_below_main(shortened, detail)
}
