import ./samples { mistake_from, runs_file }
import ./sheet { NameList }
import ./units { number_text }

const header = "run,fed_from,length_m,load_a,method,ambient_c,bundled_with\n"

// Each link is "run,fed_from".
fn linked(links: [Str]) -> Wiring {
  read(runs_file(header + links.map(link => "{link},1,1,C,30,0\n").join("")))
}

test "each column goes to its field" {
  expect read(runs_file(header + "oven,supply,12.5,28,B,-5,2\n")).runs == [
    Run {
      name: "oven",
      feeder: none,
      length: 12.5,
      load: 28,
      method: "B",
      ambient: -5,
      bundled_with: 2,
      restrictions: Restrictions {},
    },
  ]
}

test "rows in any order come out in the order of the tree" {
  wiring = linked(["lamp,floor", "main,supply", "shed,supply", "floor,main", "lift,main"])
  expect wiring.runs.map(run => "{run.name} {run.feeder else -1}").join(", ")
    == "main -1, floor 0, lamp 1, lift 0, shed -1"
  expect "{wiring.branches()}" == "[[1, 3], [2], [], [], []]"
}

test "what isn't a tree is refused" {
  expect mistake_from(() => linked([])) == "runs.csv, line 1: there are no runs"
  expect mistake_from(() => linked(["a,supply", "a,supply"]))
    == "runs.csv, line 3: run a is already on line 2"
  expect mistake_from(() => linked(["supply,supply"]))
    == "runs.csv, line 2: a run can't be called supply"
  expect mistake_from(() => linked(["a,b"]))
    == `runs.csv, line 2: run a is fed from b, which is neither a run nor "supply"`
  expect mistake_from(() => linked(["a,a"]))
    == "runs.csv, line 2: run a never reaches the supply, since its feeders form a loop"
  expect mistake_from(() => linked(["a,supply", "b,c", "c,b"]))
    == "runs.csv, line 3: run b never reaches the supply, since its feeders form a loop"
}

type Pick = Int where 0 <= it <= 5

test "every run is kept, with the feeder that it names" (picks: List<Pick>) {
  names = picks.map(pick => if pick < picks.size { "r{pick}" } else { "supply" })
  links = List.filled_by(names.size, row => "r{row},{names[row]}")
  wiring = linked(links.map(link => link[..])) catch _ {
    // Then there's no run, or some run is still on a run after more steps than there are runs.
    var positions = List.filled_by(picks.size, row => row)
    for _ in picks {
      positions = positions.filter(at => picks[at] < picks.size).map(at => Int(picks[at]))
    }

    expect picks.is_empty() or not positions.is_empty()
    return
  }

  found = wiring.runs.map(run => {
    if run.feeder is some(above) {
      "{run.name},{wiring.runs[above].name}"
    } else {
      "{run.name},supply"
    }
  })

  expect found.sorted() == links.sorted()
}

// Reads one run, which has these columns after the usual ones.
fn restricted(columns: Str, cells: Str) -> Restrictions {
  text = "{header.trim()},{columns}\na,supply,1,1,C,30,0,{cells}\n"
  read(runs_file(text)).runs[0].restrictions
}

const size_columns = "fixed_size_mm2,min_size_mm2,max_size_mm2"

test "each optional column goes to its field, and may be missing or blank" {
  expect restricted("{size_columns},allowed_breakers", "4,2.5,6,B6") == Restrictions {
    fixed_size: 4,
    min_size: 2.5,
    max_size: 6,
    breakers: NameList { names: ["B6"] },
  }

  expect restricted("note, Max_Size_MM2", "x, 6") == Restrictions { max_size: 6 }
  expect restricted("{size_columns},allowed_breakers", each(",,,", " ,\t,\"\", "))
    == Restrictions {}
}

test "spaces, order and repeats don't matter in a list of breakers" {
  cell = each("B 6;b6", "b6;B 6", " b6 ;\tB 6; b6")
  expect restricted("allowed_breakers", cell).breakers == NameList { names: ["B 6", "b6"] }
}

test "an empty or unprintable name in a list is a mistake" {
  expect mistake_from(
    () => restricted("allowed_breakers", each(";", "B6;", ";B6", "B6; ;B16", "\"B6\nB16\""))
  )
    == "runs.csv, line 2: allowed_breakers: can't have a name that's blank or holds a control character"
}

test "a size has to be a number that cables.csv would accept" {
  column = each("fixed_size_mm2", "min_size_mm2", "max_size_mm2")
  for cell in ["0.0001", "1000000"] {
    expect mistake_from(() => restricted(column, cell)) == "none"
  }

  for cell in ["0", "-1", "1000000.0001"] {
    expect mistake_from(() => restricted(column, cell))
      == "runs.csv, line 2: {column}: must be above 0, and at most 1,000,000"
  }

  for cell in ["four", "1.00001"] {
    expect mistake_from(() => restricted(column, cell))
      == "runs.csv, line 2: {column}: must be a number with at most 4 decimal places"
  }
}

test "sizes that contradict each other are a mistake, but equal ones aren't" {
  expect mistake_from(() => restricted(size_columns, ",4.0001,4"))
    == "runs.csv, line 2: min_size_mm2 is above max_size_mm2"
  expect mistake_from(() => restricted(size_columns, "4,4.0001,"))
    == "runs.csv, line 2: fixed_size_mm2 is below min_size_mm2"
  expect mistake_from(() => restricted(size_columns, "4.0001,,4"))
    == "runs.csv, line 2: fixed_size_mm2 is above max_size_mm2"
  expect mistake_from(() => restricted(size_columns, "4,4.0,4.00")) == "none"
}

test "an optional column may only appear once, even if it's blank" {
  column = each(optional_columns)
  expect mistake_from(() => restricted("{column},{column.upper_ascii()}", ","))
    == "runs.csv, line 1: two columns have the same name"
}

// Each row is "run,fed_from,load_a". Returns each run's name and load.
fn loads_in(rows: [Str]) -> Text {
  text = "run,fed_from,load_a,length_m,method,ambient_c,bundled_with\n"
    + rows.map(row => "{row},1,C,30,0\n").join("")
  wiring = read(runs_file(text))
  wiring.runs.map(run => "{run.name} {number_text(run.load)}").join(", ")
}

test "a blank load is the sum of its branches, to any depth and in any order" {
  blank = each("", " \t", `""`)
  expect loads_in(["c,b,0.0001", "a,supply,{blank}", "d,b,2", "b,a,{blank}", "e,a,4", "f,supply,8"])
    == "a 6.0001, b 2.0001, c 0.0001, d 2, e 4, f 8"
}

test "a written load stands, and is what counts above it" {
  load = each(0, 3, 9)
  expect loads_in(["a,supply,", "b,a,{load}", "c,b,2", "d,b,2"]) == "a {load}, b {load}, c 2, d 2"
}

test "a blank load on a run that feeds nothing is a mistake" {
  expect mistake_from(() => loads_in(["a,supply,"]))
    == "runs.csv, line 2: load_a: is empty, but must be a number, since run a feeds no other run"
  expect mistake_from(() => loads_in(["a,supply,{each("", "5")}", "b,a,", "c,a,", "d,b,"]))
    == "runs.csv, line 4: load_a: is empty, but must be a number, since run c feeds no other run"
}

test "blank loads in a loop are refused for the loop" {
  expect mistake_from(() => loads_in(["a,b,", "b,a,"]))
    == "runs.csv, line 2: run a never reaches the supply, since its feeders form a loop"
}

test "a sum has the same limit as a written load" {
  expect loads_in(["a,supply,", "b,a,999999", "c,a,1"]) == "a 1000000, b 999999, c 1"
  expect loads_in(["a,supply,5", "b,a,1000000", "c,a,1"]) == "a 5, b 1000000, c 1"

  limit = "load_a: must be from 0 to 1,000,000"
  expect mistake_from(() => loads_in([
    "d,c,1000000", "b,a,1000000.0001", "a,supply,", "c,b,", "e,c,0.0001",
  ])) == "runs.csv, line 3: {limit}"
  expect mistake_from(() => loads_in(["d,c,1000000", "b,a,", "a,supply,", "c,b,", "e,c,0.0001"]))
    == "runs.csv, line 3: {limit}, but the branches of run b add up to 1000000.0001 A"
}

test "a load that isn't a number doesn't count as blank" {
  expect mistake_from(() => loads_in(["a,supply,{each("-", "none", "null", "1.00001")}", "b,a,1"]))
    == "runs.csv, line 2: load_a: must be a number with at most 4 decimal places"
  expect mistake_from(() => loads_in(["a,supply,-1", "b,a,1"]))
    == "runs.csv, line 2: load_a: must be from 0 to 1,000,000"
}

test "the column of loads is still required" {
  text = header.replace("load_a,", "") + "a,supply,1,C,30,0\n"
  expect read(runs_file(text)) fails sheet.Mistake {
    line: 1,
    message: "there's no column called load_a",
    ..,
  }
}
