// These tests run the real main on a simulated machine. The helpers come first, and then the tests
// by subject.
import random
import server/scenarios { CommandResult, run_command, start_command, write_file }
import ./drafts { Draft, written }
import ./model
import ./samples { TableRows, mistake_text, restricted_sheet, runs_file, runs_sheet }
import ./sheet { Sheet }

// ## Running the command

const command = "runs.csv --tables t --max-drop"

const file_names: [Str] = [
  "runs", "t/cables", "t/temperature", "t/grouping", "t/breakers", "t/coordination",
]

fn with_files(wiring: Sheet, rows: TableRows, scene: fn()) {
  sheets = rows.sheets()
  files: List<(Str, [u8])> = [
    ("runs.csv", wiring.text.bytes),
    ("t/cables.csv", sheets.cables.text.bytes),
    ("t/temperature.csv", sheets.temperature.text.bytes),
    ("t/grouping.csv", sheets.grouping.text.bytes),
    ("t/breakers.csv", sheets.breakers.text.bytes),
    ("t/coordination.csv", sheets.coordination.text.bytes),
  ]
  scenarios.run(main, autostart: false, files: files, scene)
}

fn with_runs(runs: [Str], scene: fn()) { with_files(runs_sheet(runs), TableRows {}, scene) }

fn with_house(scene: fn()) {
  with_runs(["main,supply,10,30,C,30,0", "lamp,main,10,10,C,30,0"], scene)
}

// Sound tables, which most tests use as they are or with one change.
const office_tables = TableRows {
  cables: "conduit,1.5,16.5,29\nconduit,2.5,23,18\nconduit,4,30,11\nconduit,6,38,7.3\n"
    + "conduit,10,52,4.4\nconduit,16,69,2.8\n",
  temperature: "*,10,30,1\n*,41,45,0.79\n*,46,50,0.71\n",
  grouping: "*,0,0,1\nconduit,1,1,0.8\nconduit,2,2,0.7\n",
  breakers: "B6,6\nB16,16\nC16,16\nB20,20\nB32,32\nC32,32\nC40,40\nC63,63\n",
  coordination: "C40,B6\nC40,B16\nC40,C16\nC40,B20\n"
    + "C63,B6\nC63,B16\nC63,C16\nC63,B20\nC63,B32\nC63,C32\nC63,C40\n",
}

// Rows of cables.csv, for a run that needs more than the office has.
const large_cables = "conduit,25,90,1.75\nconduit,35,111,1.25\nconduit,50,133,0.93\n"

// The office's tables, with these rows added at the end.
fn office_plus(
  cables: Str = "",
  temperature: Str = "",
  grouping: Str = "",
  breakers: Str = "",
  coordination: Str = "",
) -> TableRows {
  TableRows {
    cables: office_tables.cables + cables,
    temperature: office_tables.temperature + temperature,
    grouping: office_tables.grouping + grouping,
    breakers: office_tables.breakers + breakers,
    coordination: office_tables.coordination + coordination,
  }
}

fn expect_outcome(
  runs: Sheet,
  expected: CommandResult,
  rows: TableRows = office_tables,
  options: Str = "9.2V --csv",
) {
  with_files(runs, rows, () => { expect run_command("{command} {options}") == expected })
}

// ## What it may answer

fn csv_schedule(rows: Str) -> CommandResult {
  header =
    "run,fed_from,size_mm2,breaker,load_a,rating_a,derated_capacity_a,total_drop_v,decided_by"
  CommandResult { stdout: "{header}\n{rows}" }
}

fn refusal(exit_code: u8, message: Str) -> CommandResult {
  CommandResult { exit_code, stderr: "cable-schedule: {message}\n" }
}

fn warned(warnings: [Text], outcome: CommandResult) -> CommandResult {
  lines = warnings.map(warning => "cable-schedule: warning: {warning}\n")
  CommandResult { ..outcome, stderr: lines.join("") + outcome.stderr }
}

// ## The whole job

test "prints the schedule" with scenarios {
  stdout = """
    Run   Fed from  Size mm²  Breaker  Load A  Rating A  Capacity A  Total drop V  Decided by
    main  supply           6  M40          30        40       46.00         2.100  coordination
    lamp  main           2.5  B16          10        16       27.00         3.900  voltage drop to lamp

    The worst drop is 3.900 V, at lamp. The limit is 4.6 V.

    """
  with_house(() => {
    expect run_command("{command} 4.6V") == CommandResult { stdout }
    expect run_command("{command} 2% --voltage 230") == CommandResult { stdout }
    expect run_command("{command} 4.6V --csv").stdout
      .ends_with("\nlamp,main,2.5,B16,10,16,27.00,3.900,voltage drop to lamp\n")
  })
}

test "each run is sized for its own method, heat and grouping" with scenarios {
  runs: List<Str> = [
    "main,supply,20,40,clipped,30,0",
    "sockets,main,10,14,conduit,30,1",
    "loft,main,10,14,conduit,40,2",
    "yard,main,30,5,conduit,30,0",
  ]
  rows = office_plus(
    cables: "clipped,4,36,11\nclipped,6,46,7.3\nclipped,10,63,4.4\n",
    temperature: "*,36,40,0.87\n",
  )
  stdout = """
    Run      Fed from  Size mm²  Breaker  Load A  Rating A  Capacity A  Total drop V  Decided by
    main     supply           6  C40          40        40       46.00         5.840  load
    sockets  main           2.5  B16          14        16       18.40         8.360  grouping
    loft     main             4  B16          14        16       18.27         7.380  heat and grouping
    yard     main           2.5  B6            5         6       23.00         8.540  voltage drop to yard

    The worst drop is 8.540 V, at yard. The limit is 9.6 V.

    """
  expect_outcome(runs_sheet(runs), CommandResult { stdout }, rows, "4% --voltage 240")
}

test "the command says what the model does" (seed: Int) with scenarios {
  draft = each(
    Draft(seed),
    Draft.for_coordination(seed),
    Draft.for_table_mistakes(seed),
    Draft.for_table_slips(seed),
    Draft(seed).restricted(seed),
  )
  voltage = if draft.voltage is none { "" } else { " --voltage {written(draft.voltage)}" }
  problems = model.problems_in(draft).map(problem => "  {problem.message()}")
  with_files(draft.runs_file(), draft.table_rows(), () => {
    outcome = run_command("{command} {draft.limit_option()}{voltage} --csv")
    if model.mistake_in(draft) is some(mistake) {
      expect outcome == refusal(2, mistake_text(mistake))
    } else if problems.is_empty() {
      expect outcome == warned(model.warnings_in(draft), CommandResult { stdout: outcome.stdout })
      model.check_printed(draft, outcome.stdout)
    } else {
      refused = refusal(1, "there is no schedule, because:\n{problems.join("\n")}")
      expect outcome == warned(model.warnings_in(draft), refused)
    }
  })
}

// Changes one byte of one file, or truncates the file there.
test "damaged input gives a schedule or a reason, and never both" (
  file: u8,
  position: u16,
  new_byte: u8?,
) with scenarios {
  path = "{file_names[Int(file) % file_names.size]}.csv"
  with_house(() => {
    var bytes = scenarios.read_file_bytes(path) else panic("it was written")
    index = Int(position) % bytes.size
    if new_byte is some(byte) { bytes[index] = byte } else { bytes.truncate(index) }
    write_file(path, bytes)
    outcome = run_command("{command} 4.6V")
    expect outcome.exit_code <= 2
    expect outcome.stdout.is_empty() == (outcome.exit_code != 0)
    expect outcome.exit_code == 0 or outcome.stderr.starts_with("cable-schedule: ")
  })
}

test "a reader that goes away ends the tool with 141" with scenarios {
  with_house(() => {
    process = start_command("{command} 5V")
    process.close_output()
    expect process.wait_for_exit(1m) == 141
  })
}

// ## Options

test "an option with a value can't be given twice, even if the values agree" with scenarios {
  (option, value) = each(
    ("--max-drop", "90V"),
    ("--max-drop", "9.2V"),
    ("--voltage", "400"),
    ("--voltage", "230"),
    ("--tables", "u"),
    ("--tables", "t"),
  )
  again = "{option}{each(" ", "=")}{value}"
  once = "{command} 9.2V --voltage 230 --csv"
  with_house(() => {
    for outcome in [run_command("{once} {again}"), run_command("{again} {once}")] {
      expect outcome.exit_code == 2 and outcome.stdout == ""
      expect outcome.stderr.contains("{option} was given twice")
    }
  })
}

test "--csv may be given twice" with scenarios {
  with_house(() => {
    expect run_command("{command} 5V --csv --csv") == run_command("{command} 5V --csv")
  })
}

// ## Columns

test "columns are found in any order and case, among others that are ignored" with scenarios {
  text = "\u{feff}Method, RUN ,note,Load_A,length_m,note,fed_from,bundled_with,ambient_c,1:run\r\n"
    + ",,,,,,,,,\r\n"
    + "conduit,\"hall, east\",x, 19 ,5,y,supply,0,30,z\r\n"
  expected = csv_schedule("\"hall, east\",supply,2.5,B20,19,20,23.00,1.710,load\n")
  expect_outcome(runs_file(text), expected)
}

// ## Mistakes and their lines

test "says where the input is wrong" with scenarios {
  with_house(() => {
    expect run_command("x.csv --tables t --max-drop 5V")
      == refusal(2, `"x.csv": no such file or folder`)
    expect run_command("runs.csv --tables u --max-drop 5V")
      == refusal(2, `"u/cables.csv": no such file or folder`)
    unitless = run_command("{command} 5")
    expect unitless.exit_code == 2 and unitless.stderr.contains("as in 9.2V or 4%")

    expect run_command("runs.csv --tables t").exit_code == 2

    write_file("t/breakers.csv", "breaker,rating_a\nB6,six\n")
    expect run_command("{command} 5V") == refusal(
      2,
      "breakers.csv, line 2: rating_a: must be a number with at most 4 decimal places",
    )
  })
}

test "a mistake is on its own line below a heading that ends in a line break" with scenarios {
  text = """
    run,fed_from,length_m,"load_a
    ",method,ambient_c,bundled_with
    a,supply,5,19,conduit,30,0
    b,supply,x,19,conduit,30,0

    """
  message = "runs.csv, line 4: length_m: must be a number with at most 4 decimal places"
  expect_outcome(runs_file(text), refusal(2, message))
}

test "a file with no runs is reported on its header's own line" with scenarios {
  expect_outcome(
    runs_file("\n\n{runs_sheet([]).text}"),
    refusal(2, "runs.csv, line 3: there are no runs"),
  )
}

test "a loop of feeders is a mistake, even if their loads are blank" with scenarios {
  runs: List<Str> = [
    "hall,supply,10,5,conduit,30,0",
    "east,west,10,,conduit,30,0",
    "west,east,10,,conduit,30,0",
  ]
  message = "runs.csv, line 3: run east never reaches the supply, since its feeders form a loop"
  expect_outcome(runs_sheet(runs), refusal(2, message))
}

// Adds `count` to every line number in the text.
fn moved_down(text: Str, count: Int) -> Text {
  var parts = text.split_text(" line ").map(part => copy part)
  for edit part in parts[1..] {
    end = part.skip(0, ascii_set("0123456789"))
    part = "{count + (part[..end].to_int() else panic("it's a line number"))}{part[end..]}"
  }

  parts.join(" line ")
}

test "line breaks in any headings move each line number of a message down" (seed: Int)
    with scenarios {
  draft = each(Draft.for_table_slips(seed), Draft.for_table_mistakes(seed), Draft {
    ..Draft(seed),
    runs: Draft(seed).runs + Draft(seed).runs,
  })

  var rng = random.new(seed)
  with_files(draft.runs_file(), draft.table_rows(), () => {
    plain = run_command("{command} 5V")
    for name in file_names {
      text = scenarios.read_file("{name}.csv") else panic("it was written")
      (header, some(rows)) = text.cut('\n') else panic("it has a header")
      var headings = header.split(',').map(heading => copy heading)
      at = rng.below(headings.size)
      headings[at] = "\"\n{headings[at]}\r\n\""
      write_file("{name}.csv", "{headings.join(",")}\n{rows}")
    }

    expect run_command("{command} 5V")
      == CommandResult { ..plain, stderr: moved_down(plain.stderr, 2) }
  })
}

// ## Ditto marks

// A blank feeder and its two branches, which have these notes.
fn runs_with_notes(first: Str, second: Str) -> Sheet {
  text = """
    run,fed_from,length_m,load_a,method,ambient_c,bundled_with,note
    m,supply,5,,conduit,30,0,PVC
    a,m,5,19,conduit,30,0,{first}
    b,m,5,28,conduit,30,0,{second}

    """
  runs_file(text)
}

test "two ditto marks are a mistake, and don't swallow a run" with scenarios {
  expected = refusal(2, "runs.csv, line 3: a quoted cell seems to hold a whole row")
  expect_outcome(runs_with_notes(`"`, `"`), expected)
}

test "ditto marks that share a row among several cells are a mistake too" with scenarios {
  text = """
    run,fed_from,length_m,load_a,method,ambient_c,bundled_with,floor,type,note
    m,supply,5,,conduit,30,0,x,y,z
    a,m,5,19,conduit,30,0,x,",z
    b,m,5,28,conduit,30,0,",","

    """
  expected = refusal(2, "runs.csv, line 3: a quoted cell seems to hold a whole row")
  expect_outcome(runs_file(text), expected)
}

test "a note may have a line break or a row's worth of commas" with scenarios {
  expect_outcome(
    runs_with_notes("\"rooms 1,2,3,4\nand 5,6,7,8\"", `"rooms 1,2,3,4,5,6,7,8,9"`),
    csv_schedule("""
      m,supply,16,C63,47,63,69.00,0.658,breaker rating
      a,m,2.5,B20,19,20,23.00,2.368,load
      b,m,6,B32,28,32,38.00,1.680,breaker rating

      """),
  )
}

test "ditto marks on any two lines of any file are a mistake on the first" with scenarios {
  path = "{file_names[each(0..file_names.size)]}.csv"
  with_house(() => {
    sound = scenarios.read_file(path) else panic("it was written")
    lines = sound.lines()
    for second in 1..lines.size {
      for first in 0..second {
        var noted = lines.map(line => "{line},")
        for at in [first, second] { noted[at] += `"` }
        write_file(path, noted.join("\n"))
        place = "{path.trim_prefix("t/")}, line {first + 1}"
        expect run_command("{command} 5V")
          == refusal(2, "{place}: a quoted cell seems to hold a whole row")
      }
    }
  })
}

// ## Factors

test "names the runs and prints no schedule if a value is missing" with scenarios {
  with_runs(["main,supply,1,30,C,31,0", "lamp,main,1,10,C,30,2"], () => {
    expect run_command("{command} 5V") == refusal(1, """
      there is no schedule, because:
        run main: temperature.csv has no factor for 31 °C by method C
        run lamp: grouping.csv has no factor for a cable bundled with 2 by method C
      """)
  })
}

test "a run is refused if no cable carries its breaker after derating" with scenarios {
  rows = office_plus(cables: large_cables, breakers: "M100,100\n")
  expected = refusal(1, """
    there is no schedule, because:
      run kiln: its load of 70 A needs a 100 A breaker, but no cable carries more than 94.43 A after derating
    """)
  expect_outcome(runs_sheet(["kiln,supply,10,70,conduit,50,0"]), expected, rows)
}

const loft = "loft,supply,10,14,conduit,48,0"

test "a blank factor for a method isn't replaced by the one for all methods" with scenarios {
  rows = office_plus(temperature: "conduit,46,50,\n")
  expected = refusal(1, """
    there is no schedule, because:
      run loft: temperature.csv has no factor for 48 °C by method conduit
    """)
  expect_outcome(runs_sheet([loft]), expected, rows)
}

test "a blank factor for all methods isn't replaced by the method's own" with scenarios {
  rows = office_plus(grouping: "*,1,3,\n")
  expected = refusal(1, """
    there is no schedule, because:
      run hall: grouping.csv has no factor for a cable bundled with 1 by method conduit
    """)
  expect_outcome(runs_sheet(["hall,supply,10,5,conduit,30,1"]), expected, rows)
}

test "a blank factor that covers no run changes nothing" with scenarios {
  expected = csv_schedule("loft,supply,2.5,B16,14,16,16.33,2.520,heat\n")
  rows = office_plus(cables: "clipped,1.5,19,29\n", temperature: "clipped,46,50,\nconduit,51,55,\n")
  expect_outcome(runs_sheet([loft]), expected, rows)
}

test "a misspelled method is a mistake, whatever its row gives or covers" with scenarios {
  row = "Conduit,{each("46,50", "90,99")},{each("0.5", "")}\n"
  added = row + "cliped,1,1,1\n"
  (file, rows) = each(
    ("temperature.csv", office_plus(temperature: added)),
    ("grouping.csv", office_plus(grouping: added)),
  )
  message = "{file}, line 5: there's no method called Conduit in cables.csv or the runs file"
  expect_outcome(runs_sheet([loft]), refusal(2, message), rows)
}

test "a run is still named if its method has factors but no cables" with scenarios {
  rows = office_plus(grouping: "buried,1,1,0.75\n")
  expected = refusal(1, """
    there is no schedule, because:
      run pump: cables.csv has no cable for method buried
    """)
  expect_outcome(runs_sheet(["pump,supply,10,5,buried,30,0"]), expected, rows)
}

// ## Coordination

test "a feeder is refused if none of its breakers coordinates with a branch's" with scenarios {
  runs = runs_sheet(["board,supply,10,35,conduit,30,0", "oven,board,10,28,conduit,30,0"])
  rows = TableRows {
    ..office_tables,
    breakers: "B16,16\nB32,32\nC40,40\n",
    coordination: "C40,B16\n",
  }

  expected = refusal(1, """
    there is no schedule, because:
      run board: no breaker that suits it (C40) coordinates with one that suits its branch oven (B32, C40)
    """)
  expect_outcome(runs, expected, rows)
}

test "coordination.csv is refused if its headings are swapped" with scenarios {
  runs = runs_sheet(["main,supply,10,30,conduit,30,0", "lamp,main,10,5,conduit,30,0"])
  with_files(runs, office_tables, () => {
    write_file("t/coordination.csv", "downstream,upstream\n{office_tables.coordination}")
    expect run_command("{command} 9.2V --csv") == refusal(
      2,
      "coordination.csv, line 2: downstream breaker C40 (40 A) is rated higher than "
        + "upstream breaker B6 (6 A)",
    )
  })
}

test "an upside-down pair is a mistake even if no run would use it" with scenarios {
  runs: List<Str> = ["main,supply,10,30,conduit,30,0", "lamp,main,10,5,conduit,30,0"]
  rows = office_plus(coordination: "B6,B16\nB16,B32\n")
  message = "coordination.csv, line 13: downstream breaker B16 (16 A) is rated higher than "
    + "upstream breaker B6 (6 A)"
  expect_outcome(runs_sheet(runs), refusal(2, message), rows)
}

test "a pair may have equal ratings, or the same breaker twice" with scenarios {
  runs = runs_sheet(["main,supply,10,30,conduit,30,0", "oven,main,10,28,conduit,30,0"])
  with_files(runs, TableRows { ..office_tables, coordination: "C32,B32\nB6,B6\n" }, () => {
    expect run_command("{command} 9.2V --csv") == csv_schedule("""
      main,supply,6,C32,30,32,38.00,2.190,breaker rating
      oven,main,6,B32,28,32,38.00,4.234,breaker rating

      """)
  })
}

// ## Voltage drop

test "a drop may equal the limit, and the least bit more takes a larger cable" with scenarios {
  runs = runs_sheet(["at,supply,10,10,conduit,30,0", "over,supply,10.0001,10,conduit,30,0"])
  expected = csv_schedule("""
    at,supply,1.5,B10,10,10,16.50,2.900,smallest size
    over,supply,2.5,B10,10,10,23.00,1.801,voltage drop to over

    """)
  expect_outcome(runs, expected, office_plus(breakers: "B10,10\n"), "2.9V --csv")
}

test "an outlet is refused if it's over the limit with the best cables" with scenarios {
  runs = runs_sheet(["gate,supply,500,20,conduit,30,0"])
  expected = refusal(1, """
    there is no schedule, because:
      run gate: the drop from the supply is 9.300 V with the best cables all the way, and the limit is 9.2 V
    """)
  expect_outcome(runs, expected, office_plus(cables: large_cables))
}

// ## Restricted sizes and breakers

test "other runs make up for a restricted one, above or below it" with scenarios {
  runs: List<Str> = [
    "east,supply,40,30,conduit,30,0,16,,,C40",
    "pump,east,30,15,conduit,30,0,,,,",
    "west,supply,40,30,conduit,30,0,,,,",
    "fan,west,30,15,conduit,30,0,,,5,",
  ]
  expect_outcome(
    restricted_sheet(runs),
    csv_schedule("""
      east,supply,16,C40,30,40,69.00,3.360,fixed size
      pump,east,4,B16,15,16,30.00,8.310,voltage drop to pump
      west,supply,16,C40,30,40,69.00,3.360,voltage drop to fan (breaker raised to coordinate)
      fan,west,4,B16,15,16,30.00,8.310,voltage drop to fan

      """),
  )
}

test "a minimum decides only if the next smaller size is below it" with scenarios {
  runs: List<Str> = [
    "sockets,supply,10,5,conduit,30,0,,2,,",
    "lights,supply,10,5,conduit,30,0,,1.5,,",
    "heater,supply,10,19,conduit,30,0,,2.5,,",
    "oven,supply,10,28,conduit,30,0,,2.5,6,",
  ]
  expect_outcome(
    restricted_sheet(runs),
    csv_schedule("""
      sockets,supply,2.5,B6,5,6,23.00,0.900,minimum size
      lights,supply,1.5,B6,5,6,16.50,1.450,smallest size
      heater,supply,2.5,B20,19,20,23.00,3.420,minimum size
      oven,supply,6,B32,28,32,38.00,2.044,breaker rating

      """),
  )
}

test "a fixed size below the minimum is a mistake on its line" with scenarios {
  expect_outcome(
    restricted_sheet([
      "hall,supply,10,5,conduit,30,0,,,,", "shed,supply,10,5,conduit,30,0,2.5,4,,",
    ]),
    refusal(2, "runs.csv, line 3: fixed_size_mm2 is below min_size_mm2"),
  )
}

test "a fixed size is refused if it can't carry its breaker after derating" with scenarios {
  expect_outcome(
    restricted_sheet(["loft,supply,10,19,conduit,45,0,2.5,,,B20"]),
    refusal(1, """
      there is no schedule, because:
        run loft: its load of 19 A needs a 20 A breaker, but no allowed cable carries more than 18.17 A after derating; 4 mm² would carry it
      """),
  )
}

test "a blank cell doesn't stop the runs that rule out its size" with scenarios {
  rows = TableRows { ..office_tables, cables: office_tables.cables.replace("16,69", "16,") }
  runs: List<Str> = ["hall,supply,10,19,conduit,30,0,,,10,", "shed,supply,10,5,conduit,30,0,4,,,"]
  expected = csv_schedule("""
    hall,supply,2.5,B20,19,20,23.00,3.420,load
    shed,supply,4,B6,5,6,30.00,0.550,fixed size

    """)
  expect_outcome(restricted_sheet(runs), expected, rows)
}

test "a run gets the lowest of its listed breakers, which doesn't count as raised" with scenarios {
  runs: List<Str> = [
    "board,supply,10,30,conduit,30,0,16,,,",
    "motor,board,10,14,conduit,30,0,,,,C32; C16",
    "sockets,board,10,10,conduit,30,0,,,,B32",
    "fridge,board,10,2,conduit,30,0,,,,C16;B16;C16",
  ]
  expect_outcome(
    restricted_sheet(runs),
    csv_schedule("""
      board,supply,16,C63,30,63,69.00,0.840,fixed size (breaker raised to coordinate)
      motor,board,1.5,C16,14,16,16.50,4.900,smallest size
      sockets,board,6,B32,10,32,38.00,1.570,breaker rating
      fridge,board,1.5,B16,2,16,16.50,1.420,smallest size

      """),
  )
}

test "an unknown breaker is refused even if another in the list would do" with scenarios {
  expect_outcome(
    restricted_sheet(["motor,supply,10,14,conduit,30,0,,,,C16;D16"]),
    refusal(1, """
      there is no schedule, because:
        run motor: its allowed_breakers lists D16, which isn't in breakers.csv
      """),
  )
}

test "an outlet that's over the limit says which cable to look at" with scenarios {
  runs: List<Str> = ["riser,supply,60,35,conduit,30,0,10,,,", "pump,riser,10,15,conduit,30,0,,,4,"]
  expect_outcome(
    restricted_sheet(runs),
    refusal(1, """
      there is no schedule, because:
        run pump: the drop from the supply is 10.890 V with the best allowed cables all the way, and the limit is 9.2 V; the size allowed for riser costs the most drop
      """),
  )
}

test "runs below a fixed main that takes most of the limit get the least copper" with scenarios {
  chain = List.filled_by(20, at => {
    fed_from = if at == 0 { "main" } else { "r{at}" }
    "r{at + 1},{fed_from},10,{written(50_000 - 2500 * at)},conduit,30,0,,,,"
  })

  runs = restricted_sheet(["main,supply,48,100,conduit,30,0,25,,,", chain.join("\n")])
  rows = office_plus(
    cables: "conduit,25,112,1.75\nconduit,35,138,1.25\nconduit,50,168,0.93\n",
    breakers: "M100,100\n",
    coordination: "M100,B6\nB6,B6\n",
  )
  expected = csv_schedule("""
    main,supply,25,M100,100,100,112.00,8.400,fixed size
    r1,main,35,B6,5,6,138.00,8.463,voltage drop to r20
    r2,r1,35,B6,4.75,6,138.00,8.522,voltage drop to r20
    r3,r2,35,B6,4.5,6,138.00,8.579,voltage drop to r20
    r4,r3,35,B6,4.25,6,138.00,8.632,voltage drop to r20
    r5,r4,35,B6,4,6,138.00,8.682,voltage drop to r20
    r6,r5,35,B6,3.75,6,138.00,8.729,voltage drop to r20
    r7,r6,35,B6,3.5,6,138.00,8.772,voltage drop to r20
    r8,r7,35,B6,3.25,6,138.00,8.813,voltage drop to r20
    r9,r8,25,B6,3,6,112.00,8.865,voltage drop to r20
    r10,r9,25,B6,2.75,6,112.00,8.914,voltage drop to r20
    r11,r10,25,B6,2.5,6,112.00,8.957,voltage drop to r20
    r12,r11,25,B6,2.25,6,112.00,8.997,voltage drop to r20
    r13,r12,25,B6,2,6,112.00,9.032,voltage drop to r20
    r14,r13,25,B6,1.75,6,112.00,9.062,voltage drop to r20
    r15,r14,25,B6,1.5,6,112.00,9.089,voltage drop to r20
    r16,r15,25,B6,1.25,6,112.00,9.110,voltage drop to r20
    r17,r16,16,B6,1,6,69.00,9.138,voltage drop to r20
    r18,r17,16,B6,0.75,6,69.00,9.159,voltage drop to r20
    r19,r18,10,B6,0.5,6,52.00,9.181,voltage drop to r20
    r20,r19,6,B6,0.25,6,38.00,9.200,voltage drop to r20

    """)
  expect_outcome(runs, expected, rows)
}

// ## Blank loads

test "a load that's added up is printed like any other" with scenarios {
  runs: List<Str> = [
    "board,supply,10,,conduit,30,0",
    "heater,board,10,19,conduit,30,0",
    "sockets,board,10,14.5,conduit,30,0",
  ]
  stdout = """
    Run      Fed from  Size mm²  Breaker  Load A  Rating A  Capacity A  Total drop V  Decided by
    board    supply          10  C40        33.5        40       52.00         1.474  breaker rating
    heater   board          2.5  B20          19        20       23.00         4.894  load
    sockets  board          1.5  B16        14.5        16       16.50         5.679  smallest size

    The worst drop is 5.679 V, at sockets. The limit is 9.2 V.

    """
  expect_outcome(runs_sheet(runs), CommandResult { stdout }, options: "9.2V")
}

test "sums of sums aren't rounded, whatever the order of the rows" with scenarios {
  runs: List<Str> = [
    "lights,board,10,3.0001,conduit,30,0",
    "main,supply,10,,conduit,30,0",
    "heater,board,10,19,conduit,30,0",
    "board,main,10,,conduit,30,0",
    "oven,main,10,26,conduit,30,0",
    "sockets,board,10,14,conduit,30,0",
  ]
  expect_outcome(
    runs_sheet(runs),
    csv_schedule("""
      main,supply,16,C63,62.0001,63,69.00,1.737,load
      board,main,10,C40,36.0001,40,52.00,3.321,breaker rating
      lights,board,1.5,B6,3.0001,6,16.50,4.191,smallest size
      heater,board,2.5,B20,19,20,23.00,6.741,load
      sockets,board,1.5,B16,14,16,16.50,7.381,smallest size
      oven,main,6,B32,26,32,38.00,3.635,breaker rating

      """),
  )
}

test "a load that's written for diversity counts towards the run above" with scenarios {
  runs: List<Str> = [
    "main,supply,10,,conduit,30,0",
    "board,main,10,35,conduit,30,0",
    "heater,board,10,19,conduit,30,0",
    "dryer,board,10,19,conduit,30,0",
    "oven,main,10,28,conduit,30,0",
  ]
  expect_outcome(
    runs_sheet(runs),
    csv_schedule("""
      main,supply,16,C63,63,63,69.00,1.764,load
      board,main,10,C40,35,40,52.00,3.304,breaker rating
      heater,board,2.5,B20,19,20,23.00,6.724,load
      dryer,board,2.5,B20,19,20,23.00,6.724,load
      oven,main,6,B32,28,32,38.00,3.808,breaker rating

      """),
  )
}

test "a feeder's drop goes by its sum" with scenarios {
  runs: List<Str> = [
    "shed,supply,60,,conduit,30,0",
    "pump,shed,5,19,conduit,30,0",
    "fan,shed,5,16,conduit,30,0",
  ]
  expect_outcome(
    runs_sheet(runs),
    csv_schedule("""
      shed,supply,16,C40,35,40,69.00,5.880,voltage drop to fan
      pump,shed,2.5,B20,19,20,23.00,7.590,load
      fan,shed,1.5,B16,16,16,16.50,8.200,smallest size

      """),
  )
}

test "a written 0 stands, with a warning about its branch's sum" with scenarios {
  runs: List<Str> = [
    "main,supply,10,0,conduit,30,0",
    "board,main,10,,conduit,30,0",
    "heater,board,10,19,conduit,30,0",
    "sockets,board,10,14.5,conduit,30,0",
  ]
  printed = csv_schedule("""
    main,supply,16,C63,0,63,69.00,0.000,coordination
    board,main,10,C40,33.5,40,52.00,1.474,breaker rating
    heater,board,2.5,B20,19,20,23.00,4.894,load
    sockets,board,1.5,B16,14.5,16,16.50,5.679,smallest size

    """)
  stderr =
    "cable-schedule: warning: run main has a load of 0 A, but its branch board alone draws 33.5 A\n"
  expect_outcome(runs_sheet(runs), CommandResult { ..printed, stderr })
}

test "a sum that no breaker covers is refused" with scenarios {
  runs: List<Str> = [
    "board,supply,10,,conduit,30,0",
    "heater,board,10,19,conduit,30,0",
    "dryer,board,10,19,conduit,30,0",
    "oven,board,10,28,conduit,30,0",
  ]
  expect_outcome(
    runs_sheet(runs),
    refusal(1, """
      there is no schedule, because:
        run board: no breaker is rated for its load of 66 A
      """),
  )
}

test "a new circuit that overloads an installed feeder is refused" with scenarios {
  runs: List<Str> = [
    "board,supply,10,,conduit,30,0,10,,,C40",
    "heater,board,10,19,conduit,30,0,2.5,,,B20",
    "sockets,board,10,14.5,conduit,30,0,1.5,,,B16",
    "dishwasher,board,10,10,conduit,30,0,,,,",
  ]
  expected = refusal(1, """
    there is no schedule, because:
      run board: none of its allowed_breakers is rated for its load of 43.5 A
    """)
  expect_outcome(restricted_sheet(runs), expected)
}

test "a blank load gives the same answer as its sum written in" (seed: Int) with scenarios {
  draft = each(Draft(seed), Draft.for_coordination(seed), Draft(seed).restricted(seed))
    .with_blank_loads(seed)
  arguments = "{command} {each("0.05V", "1V", "0.1V --csv")}"
  with_files(draft.runs_file(), draft.table_rows(), () => {
    added_up = run_command(arguments)
    write_file("runs.csv", draft.with_loads_written().runs_file().text)
    expect added_up == run_command(arguments)
  })
}

// ## Warnings

test "warns of a feeder with less load than one of its branches" with scenarios {
  with_runs(["main,supply,1,5,C,30,0", "a,main,1,6,C,30,0", "b,main,1,9.5,C,30,0"], () => {
    outcome = run_command("{command} 5V")
    expect outcome.exit_code == 0 and outcome.stdout.starts_with("Run")
    expect outcome.stderr
      == "cable-schedule: warning: run main has a load of 5 A, but its branch b alone draws 9.5 A\n"
  })
}

test "a capacity that's out of order is used, with a warning" with scenarios {
  rows = TableRows { ..office_tables, cables: office_tables.cables.replace("16.5", "165") }
  expected = warned(
    ["cables.csv, line 2: capacity_a is above that of the next larger size, on line 3"],
    csv_schedule("a,supply,1.5,B32,28,32,165.00,4.060,smallest size\n"),
  )
  expect_outcome(runs_sheet(["a,supply,5,28,conduit,30,0"]), expected, rows)
}

test "a drop that's out of order gets a warning past a blank, and with a refusal" with scenarios {
  unused = "clipped,4,36,11\nclipped,2.5,,18\nclipped,1.5,19,2.9\n"
  rows = office_plus(cables: unused)
  expected = warned(
    ["cables.csv, line 10: mv_per_a_m is below that of the next larger size, on line 8"],
    refusal(1, """
      there is no schedule, because:
        run a: temperature.csv has no factor for 60 °C by method conduit
      """),
  )
  expect_outcome(runs_sheet(["a,supply,5,19,conduit,60,0"]), expected, rows)
}

test "a factor that's out of order is used, with one warning" with scenarios {
  temperature = "*,10,30,1\nconduit,31,35,0.94\nconduit,36,40,0.87\nconduit,41,45,1.79\n"
  rows = TableRows { ..office_tables, temperature }
  expected = warned(
    ["temperature.csv, line 5: factor is above that of a lower range, on line 2"],
    csv_schedule("a,supply,1.5,B20,19,20,29.53,1.653,smallest size\n"),
  )
  expect_outcome(runs_sheet(["a,supply,3,19,conduit,45,0"]), expected, rows)
}

test "rows that are out of order come by table and line, and not with a mistake" with scenarios {
  rows = TableRows {
    cables: "C,4,70,3\nB,4,30,11\nB,6,29,11\nC,2.5,71,18\nC,6,46,7\n",
    temperature: "*,31,40,1.1\nB,0,30,1\nC,0,30,1\n",
    grouping: "*,0,0,1\n*,1,1,0.08\nB,2,2,0.7\n",
  }

  warnings: List<Text> = [
    "cables.csv, line 2: capacity_a is above that of the next larger size, on line 6",
    "cables.csv, line 2: mv_per_a_m is below that of the next larger size, on line 6",
    "cables.csv, line 3: capacity_a is above that of the next larger size, on line 4",
    "cables.csv, line 5: capacity_a is above that of the next larger size, on line 2",
    "temperature.csv, line 2: factor is above that of a lower range, on line 3",
    "grouping.csv, line 4: factor is above that of a lower range, on line 3",
    "run main has a load of 5 A, but its branch a alone draws 6 A",
  ]
  with_files(runs_sheet(["main,supply,1,5,C,30,0", "a,main,1,6,C,30,0"]), rows, () => {
    outcome = run_command("{command} 5V")
    expect outcome == warned(warnings, CommandResult { stdout: outcome.stdout })

    write_file("t/coordination.csv", "upstream,downstream\nX,B6\n")
    expect run_command("{command} 5V")
      == refusal(2, "coordination.csv, line 2: there's no breaker called X")
  })
}
