import ./candidates { for_each_run }
import ./samples { TableRows, job }

// Returns the breakers' names, or else the problems.
fn outcome(given: Job) -> Text {
  chosen = choose(given, for_each_run(given)) catch e {
    return e.problems.map(problem => problem.message()).join("\n")
  }

  chosen.map(breaker => given.tables.breakers[breaker].name).join(" ")
}

test "a run on its own gets the lowest rating that covers its load" {
  expect outcome(job(["a,supply,1,16,C,30,0", "b,supply,1,16.0001,C,30,0"])) == "B16 B20"
}

test "a feeder's breaker is raised until it coordinates with every level below" {
  expect outcome(job(["a,supply,1,5,C,30,0", "b,a,1,5,C,30,0"])) == "M40 B6"
  expect outcome(job(["a,supply,1,20,C,30,0", "b,a,1,5,C,30,0", "c,a,1,20,C,30,0"])) == "M63 B6 B20"
  expect outcome(job(["a,supply,1,5,C,30,0", "b,a,1,5,C,30,0", "c,b,1,5,C,30,0"])) == "M63 M40 B6"
}

test "a branch's breaker is raised if only a higher one coordinates" {
  rows = TableRows { coordination: "M63,B20\n" }
  expect outcome(job(["a,supply,1,50,C,30,0", "b,a,1,5,C,30,0"], rows: rows)) == "M63 B20"
}

test "a breaker is passed over if it would force a cable that drops too much" {
  rows = TableRows {
    cables: "C,4,16,1\nC,6,63,10\n",
    breakers: "B6,6\nB32,32\nX,40\nY,40\n",
    coordination: "X,B32\nY,B6\n",
  }

  runs: List<Str> = ["a,supply,0,40,C,30,0", "b,a,100,5,C,30,0"]
  expect outcome(job(runs, 5, rows)) == "X B32"
  expect outcome(job(runs, each(4.9999, 0.1), rows)) == "Y B6"
}

test "both runs are named if no pair coordinates" {
  expect outcome(job(["top,supply,1,5,C,30,0", "a,top,1,35,C,60,0", "b,a,1,20,C,60,0"]))
    == "run a: no breaker that suits it (M40) coordinates with one that suits "
      + "its branch b (B20, B32, M40)"
}

test "a feeder is named if its branches need different breakers" {
  rows = TableRows { cables: "C,16,85,2\nB,1,6,40\n", coordination: "M40,B6\nM63,B32\n" }
  expect outcome(job(["a,supply,1,35,C,30,0", "b,a,1,5,B,30,0", "c,a,1,30,C,30,0"], rows: rows))
    == "run a: no breaker that suits it (M40, M63) coordinates with all its branches at once"
}
