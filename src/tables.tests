import ./samples { TableRows, mistake_from }

test "cables are sorted by size, within their method" {
  tables = TableRows { cables: "C,10,63,4.4\nB,4,32,11\nC,2.5,27,18\n" }.read()
  expect tables.cables_for("C") == [
    Cable { size: 2.5, capacity: 27, mv_per_amp_metre: 18, line: 4 },
    Cable { size: 10, capacity: 63, mv_per_amp_metre: 4.4, line: 2 },
  ]
  expect tables.cables_for("B").size == 1 and tables.cables_for("c").is_empty()
}

test "a blank cell is remembered, and its row isn't offered" {
  tables = TableRows { cables: "B,4,,11\nC,6,46,\nC,10,,\n" }.read()
  expect tables.cables.is_empty()
  expect tables.blanks["B"] == [Blank { size: 4, column: "capacity_a" }]
  expect tables.blanks["C"]
    == [Blank { size: 6, column: "mv_per_a_m" }, Blank { size: 10, column: "capacity_a" }]
}

test "breakers are sorted by rating, and a pair only goes one way" {
  tables = TableRows { breakers: "M,63\nC6,6\nB6,6\n", coordination: "M,B6\n" }.read()
  expect tables.breakers.map(breaker => "{breaker.name} {breaker.downstream.keys()}").join(", ")
    == "C6 [], B6 [], M [1]"
}

test "tables that contradict themselves are refused" {
  expect mistake_from(() => TableRows { cables: "C,4,36,11\nC,4.0,37,11\n" }.read())
    == "cables.csv, line 3: 4 mm² by method C is already on line 2"
  expect mistake_from(() => TableRows { cables: "C,4,36,0\n" }.read())
    == "cables.csv, line 2: mv_per_a_m: must be above 0, and at most 1,000,000"
  expect mistake_from(() => TableRows { breakers: "B6,6\nB6,10\n" }.read())
    == "breakers.csv, line 3: breaker B6 is already on line 2"
  expect mistake_from(() => TableRows { coordination: each("M63,X\n", "X,B6\n") }.read())
    == "coordination.csv, line 2: there's no breaker called X"
}
