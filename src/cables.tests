import ./breakers
import ./candidates { for_each_run }
import ./samples { TableRows, job }

// Returns the cables' sizes, or else the problems.
fn outcome(given: Job) -> Text {
  found = for_each_run(given)
  ratings = breakers.choose(given, found).map(breaker => given.tables.breakers[breaker].rating)
  cables = choose(given, found, ratings) catch e {
    return e.problems.map(problem => problem.message()).join("\n")
  }

  cables.map(cable => units.number_text(cable.size)).join(" ")
}

test "a drop exactly at the limit needs no larger cable" {
  expect outcome(job(["a,supply,10,10,C,30,0"], 3)) == "1.5"
  expect outcome(job(["a,supply,10,10,C,30,0"], 2.9999)) == "2.5"
}

// At their smallest, the feeder drops 2.1 V and each branch 3 V, against a limit of 4.5 V.
const feeder = "feeder,supply,10,30,C,30,0"

test "one branch is enlarged if that takes less copper than its feeder" {
  expect outcome(job([feeder, "a,feeder,10,10,C,30,0"], 4.5)) == "6 2.5"
}

test "a shared feeder is enlarged if that spares enough branches" {
  branches = ["a", "b", "c", "d", "e"].map(name => "{name},feeder,10,10,C,30,0")
  expect outcome(job([feeder[..]] + branches.map(branch => branch[..]), 4.5))
    == "10 1.5 1.5 1.5 1.5 1.5"
}

test "a branch goes back down when another one forces the feeder up" {
  // Even on 16 mm², far drops 3 V, which leaves too little for a feeder of 6 mm².
  expect outcome(job([feeder, "a,feeder,10,10,C,30,0", "far,feeder,120,10,C,30,0"], 4.5))
    == "10 1.5 16"
}

test "a larger size isn't taken to be better" {
  rows = TableRows { cables: "C,1.5,18,30\nC,2.5,9,1\nC,4,36,31\nC,6,46,7\nC,10,63,40\n" }
  expect outcome(job(["a,supply,10,10,C,30,0"], 1, rows)) == "6"
}

test "each outlet that can't be reached within the limit is named" {
  runs: List<Str> = [
    feeder,
    "a,feeder,10,10,C,30,0",
    "b,feeder,1,10,C,30,0",
    "c,feeder,20,10,C,30,0",
  ]
  expect outcome(job(runs, 0.9)) == """
    run a: the drop from the supply is 1.000 V with the best cables all the way, and the limit is 0.9 V
    run c: the drop from the supply is 1.250 V with the best cables all the way, and the limit is 0.9 V
    """
}
