import ./sheet { Mistake }

const methods = Set<Text>.of(["B", "C"])

fn temperatures(rows: Str) -> List<Band<Number>> {
  read_temperature(Sheet { name: "t.csv", text: "method,from_c,to_c,factor\n{rows}" }, methods)
}

fn groupings(rows: Str) -> List<Band<Int>> {
  read_grouping(
    Sheet { name: "g.csv", text: "method,from_bundled,to_bundled,factor\n{rows}" },
    methods,
  )
}

test "a row covers both of its ends, and nothing beyond them" {
  bands = temperatures("*,36,40,0.87\n*,-10,30,1.05\n")
  expect look_up<Number>(bands, "C", each(36, 38.5, 40)) == :found(0.87)
  expect look_up<Number>(bands, "C", -10) == :found(1.05)
  expect look_up<Number>(bands, "C", each(-10.0001, 33, 35.9999, 40.0001)) == :missing
}

test "a row is for one method, or for all" {
  bands = groupings("*,0,0,1\nB,1,2,0.7\nC,1,2,0.79\n")
  expect look_up(bands, "D", 0) == :found(1)
  expect look_up(bands, "B", 2) == :found(0.7) and look_up(bands, "C", 2) == :found(0.79)
  expect look_up(bands, "D", 2) == :missing
}

test "rows that overlap have to agree" {
  bands = groupings("*,0,2,0.8\n*,2,3,0.7\nB,0,1,0.8\nC,0,1,0.9\n")
  expect look_up(bands, "B", 1) == :found(0.8)
  expect look_up(bands, "B", 2) == :conflicting and look_up(bands, "C", 1) == :conflicting
}

test "a blank factor is missing" {
  expect look_up(groupings("*,0,9,\n"), "B", 1) == :missing
  expect look_up<Number>(temperatures("*,0,9,\n"), "B", 1) == :missing
}

test "a blank outranks rows that agree or conflict, wherever it is among them" {
  var rows: List<Text> = ["*,0,2,0.8", "B,1,1,{each("0.8", "0.7")}"]
  rows.insert(each(0..=2), "{each("*", "B")},1,3,")
  bands = groupings(rows.join("\n"))
  expect look_up(bands, "B", each(1, 2, 3)) == :missing
  expect look_up(bands, "B", 0) == :found(0.8)
}

test "impossible rows are refused" {
  expect temperatures("*,40,30,1\n") fails Mistake { line: 2, message: "from_c is above to_c", .. }
  expect temperatures("*,30,40,{each("87", "0", "-1")}\n") fails Mistake {
    message: "factor: must be above 0, and at most 2",
    ..,
  }

  expect groupings("*,2,1,1\n") fails Mistake { message: "from_bundled is above to_bundled", .. }
  expect groupings("*,1,1,1.01\n") fails Mistake {
    message: "factor: must be at most 1 for bundled cables",
    ..,
  }
}
