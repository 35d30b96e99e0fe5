import ./candidates { for_each_run }
import ./samples { TableRows, job, problems_text, restricted_job }

// Returns the breakers' names, or else the problems.
fn outcome(given: Job) -> Text {
  chosen = choose(given, for_each_run(given)) catch e { return problems_text(e.problems) }

  chosen.map(breaker => given.tables.breakers[breaker].name).join(" ")
}

test "a run on its own gets the lowest rating that covers its load" {
  expect outcome(job(["a,supply,1,16,C,30,0", "b,supply,1,16.0001,C,30,0"])) == "B16 B20"
}

test "a feeder's breaker is raised until it coordinates with every level below" {
  expect outcome(job(["a,supply,1,5,C,30,0", "b,a,1,5,C,30,0"])) == "M40 B6"
  expect outcome(job(["a,supply,1,20,C,30,0", "b,a,1,5,C,30,0", "c,a,1,20,C,30,0"])) == "M63 B6 B20"
  expect outcome(job(["a,supply,1,5,C,30,0", "b,a,1,5,C,30,0", "c,b,1,5,C,30,0"])) == "M63 M40 B6"
}

test "a branch's breaker is raised if only a higher one coordinates" {
  rows = TableRows { coordination: "M63,B20\n" }
  expect outcome(job(["a,supply,1,50,C,30,0", "b,a,1,5,C,30,0"], rows: rows)) == "M63 B20"
}

test "a breaker is passed over if it would force a cable that drops too much" {
  rows = TableRows {
    cables: "C,4,16,1\nC,6,63,10\n",
    breakers: "B6,6\nB32,32\nX,40\nY,40\n",
    coordination: "X,B32\nY,B6\n",
  }

  runs: List<Str> = ["a,supply,0,40,C,30,0", "b,a,100,5,C,30,0"]
  expect outcome(job(runs, 5, rows)) == "X B32"
  expect outcome(job(runs, each(4.9999, 0.5), rows)) == "Y B6"
  expect outcome(job(runs, 0.1, rows))
    == "run b: the drop from the supply is 0.500 V with the best cables all the way, "
      + "and the limit is 0.1 V"
}

test "an outlet that could meet the limit isn't named along with one that can't" {
  rows = TableRows {
    cables: "C,4,16,1\nC,6,63,10\n",
    breakers: "B6,6\nB32,32\nX,40\nY,40\n",
    coordination: "X,B32\nY,B6\nY,B32\n",
  }

  runs: List<Str> = ["a,supply,0,40,C,30,0", "b,a,100,5,C,30,0", "c,a,100,30,C,30,0"]
  expect outcome(job(runs, 1, rows))
    == "run c: the drop from the supply is 30.000 V with the best cables all the way, "
      + "and the limit is 1 V"
}

// Under X, b drops 0.5 V and c 6 V. Under Y, b drops 5 V and c 1 V.
test "a feeder is named if its outlets can meet the limit, but not together" {
  rows = TableRows {
    cables: "C,4,6,1\nC,6,63,10\nB,4,16,1\nB,6,63,6\n",
    breakers: "B6,6\nB16,16\nB32,32\nX,40\nY,40\n",
    coordination: "X,B6\nX,B32\nY,B16\n",
  }

  runs: List<Str> = ["a,supply,0,40,C,30,0", "b,a,100,5,C,30,0", "c,a,100,10,B,30,0"]
  expect outcome(job(runs, 5, rows)) == "Y B16 B16"
  expect outcome(job(runs, 2, rows))
    == "run a: its outlets need different breakers to meet the limit of 2 V, "
      + "and the best that they can all have at once is 5.000 V"

  // c is exactly at this limit under Y, so it isn't at fault by itself.
  expect outcome(job(runs, 1, rows)).starts_with("run a: its outlets need different breakers")
}

test "both runs are named if no pair coordinates" {
  expect outcome(job(["top,supply,1,5,C,30,0", "a,top,1,35,C,60,0", "b,a,1,20,C,60,0"]))
    == "run a: no breaker that suits it (M40) coordinates with one that suits "
      + "its branch b (B20, B32, M40)"
}

test "a feeder is named if its branches need different breakers" {
  rows = TableRows { cables: "C,16,85,2\nB,1,6,40\n", coordination: "M40,B6\nM63,B32\n" }
  expect outcome(job(["a,supply,1,35,C,30,0", "b,a,1,5,B,30,0", "c,a,1,30,C,30,0"], rows: rows))
    == "run a: no breaker that suits it (M40, M63) coordinates with all its branches at once"
}

test "only allowed breakers are said to suit a run" {
  expect outcome(restricted_job(["a,supply,1,30,C,30,0,,,,M40", "b,a,1,5,C,30,0,,,,B32;B20"]))
    == "run a: no breaker that suits it (M40) coordinates with one that suits "
      + "its branch b (B20, B32)"
}

// On 10 mm², each 100 amp-metres drop 0.4 V, which is 0.15 V more than on the best cable.
test "an outlet is told the costliest run on its own path, and the upper one in a tie" {
  runs: List<Str> = [
    "main,supply,10,10,C,30,0,10,,,",
    "tied,main,20,5,C,30,0,,,10,",
    "long,main,40,5,C,30,0,,,10,",
    "free,main,20,5,C,30,0,,,,",
    "shed,supply,60,5,C,30,0,,4,,",
  ]
  expect outcome(restricted_job(runs, 0.5)) == """
    run tied: the drop from the supply is 0.800 V with the best allowed cables all the way, and the limit is 0.5 V; the size allowed for main costs the most drop
    run long: the drop from the supply is 1.200 V with the best allowed cables all the way, and the limit is 0.5 V; the size allowed for long costs the most drop
    run free: the drop from the supply is 0.650 V with the best allowed cables all the way, and the limit is 0.5 V; the size allowed for main costs the most drop
    run shed: the drop from the supply is 0.750 V with the best allowed cables all the way, and the limit is 0.5 V
    """
}

test "a filled cell on any run makes it the best allowed cables" {
  (cells, words) = each((",,,", "best"), (",,,B6", "best allowed"), (",1,,", "best allowed"))
  expect outcome(restricted_job(["a,supply,60,5,C,30,0,,,,", "b,supply,0,5,C,30,0,{cells}"], 0.5))
    == "run a: the drop from the supply is 0.750 V with the {words} cables all the way, "
      + "and the limit is 0.5 V"
}
