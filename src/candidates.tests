import ./samples { TableRows, problems_text }

fn problems_with(runs: [Str], rows: TableRows = TableRows {}) -> Text {
  problems_in(samples.job(runs, rows: rows))
}

fn restricted_problems(runs: [Str], rows: TableRows = TableRows {}) -> Text {
  problems_in(samples.restricted_job(runs, rows: rows))
}

fn problems_in(job: Job) -> Text {
  _ = for_each_run(job) catch Unsolvable(e) { return problems_text(e.problems) }

  "none"
}

fn rated(rating: Positive) -> Breaker { Breaker { name: "B", rating, downstream: Set() } }

test "a breaker has to lie between the load and both deratings" {
  job = samples.job(["a,supply,10,7,C,40,5"])
  candidates = for_each_run(job)[0]
  expect (candidates.heat, candidates.grouping, candidates.lowest_rating) == (0.8, 0.5, 16)
  expect candidates.least_drop(rated(6.9999)) is none
    and candidates.least_drop(rated(34.0001)) is none
  expect candidates.least_drop(rated(each(7, 34))) == units.femtovolts(0.175)
}

test "every run that lacks a value is named, with all that it lacks" {
  expect problems_with(["a,supply,1,1,X,35,2", "b,a,1,1,C,30,0", "c,a,1,64,C,30,0"]) == """
    run a: cables.csv has no cable for method X
    run a: temperature.csv has no factor for 35 °C by method X
    run a: grouping.csv has no factor for a cable bundled with 2 by method X
    run c: no breaker is rated for its load of 64 A
    """
}

test "a blank cell stops only the runs of its method" {
  rows = TableRows { cables: "B,1.5,17,\nB,4,32,11\nC,4,36,11\n" }
  expect problems_with(["a,supply,1,1,C,30,0", "b,supply,1,1,B,30,0"], rows)
    == "run b: cables.csv has no mv_per_a_m for 1.5 mm² by method B"
}

test "factors that conflict aren't chosen between" {
  expect problems_with(["a,supply,1,1,C,30,0"], TableRows {
    temperature: "*,25,30,1\n*,30,35,0.9\n",
  }) == "run a: temperature.csv has conflicting factors for 30 °C by method C"
}

test "a cable that carries the load but not its breaker doesn't fit" {
  expect problems_with(["a,supply,1,41,C,60,0"])
    == "run a: its load of 41 A needs a 63 A breaker, "
      + "but no cable carries more than 42.50 A after derating"
}

test "a run that allows none of its method's sizes is named, with the columns" {
  runs: List<Str> = [
    "a,supply,1,1,C,30,0,3,1,9,",
    "b,supply,1,1,C,30,0,,17,,",
    "c,supply,1,1,C,30,0,,,1,",
    "d,supply,1,1,C,30,0,,7,9,",
    "e,supply,1,1,X,30,0,4,,,",
  ]
  expect restricted_problems(runs) == """
    run a: cables.csv has no size by method C that meets its fixed_size_mm2 of 3
    run b: cables.csv has no size by method C that meets its min_size_mm2 of 17
    run c: cables.csv has no size by method C that meets its max_size_mm2 of 1
    run d: cables.csv has no size by method C that meets its min_size_mm2 of 7 and max_size_mm2 of 9
    run e: cables.csv has no cable for method X
    """
}

test "a blank cell stops only the runs that allow its size" {
  rows = TableRows { cables: "C,10,,4\nC,4,36,11\nC,1.5,18,\nB,4,,\n" }
  runs: List<Str> = [
    "a,supply,1,1,C,30,0,,2,6,",
    "b,supply,1,1,C,30,0,,,6,",
    "c,supply,1,1,C,30,0,10,,,",
    "d,supply,1,1,B,30,0,6,,,",
  ]
  expect restricted_problems(runs, rows) == """
    run b: cables.csv has no mv_per_a_m for 1.5 mm² by method C
    run c: cables.csv has no capacity_a for 10 mm² by method C
    run d: cables.csv has no size by method B that meets its fixed_size_mm2 of 6
    """
}

test "a run is named if it lists unknown breakers, or only ones below its load" {
  runs: List<Str> = [
    "a,supply,1,5,C,30,0,,,,b6;B6;D16;b6",
    "b,supply,1,17,C,30,0,,,,B6;B16",
    "c,supply,1,17,C,30,0,,,,B6;D20",
    "d,supply,1,64,C,30,0,,,,M63",
    "e,supply,1,64,C,30,0,3,,,M80",
  ]
  expect restricted_problems(runs) == """
    run a: its allowed_breakers lists D16, which isn't in breakers.csv
    run a: its allowed_breakers lists b6, which isn't in breakers.csv
    run b: none of its allowed_breakers is rated for its load of 17 A
    run c: its allowed_breakers lists D20, which isn't in breakers.csv
    run d: none of its allowed_breakers is rated for its load of 64 A
    run e: cables.csv has no size by method C that meets its fixed_size_mm2 of 3
    run e: its allowed_breakers lists M80, which isn't in breakers.csv
    run e: no breaker is rated for its load of 64 A
    """
}

// 2.5 mm² has a blank, and 1 mm² is stronger than the size above it.
test "a run whose cables are too weak is told the smallest complete size that would do" {
  rows = TableRows { cables: "C,1,20,40\nC,1.5,18,30\nC,2.5,33,\nC,4,36,11\nC,6,46,7\n" }
  (cells, rating, ending) = each(
    ("1.5,,,", 20, "; 1 mm² would carry it"),
    (",1.5,2,B32", 32, "; 4 mm² would carry it"),
    ("1.5,,,M63", 63, ""),
  )
  expect restricted_problems(["a,supply,1,19,C,30,0,{cells}"], rows)
    == "run a: its load of 19 A needs a {rating} A breaker, "
      + "but no allowed cable carries more than 18.00 A after derating{ending}"
}
