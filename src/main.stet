// The command: reads the files, sizes the wiring and prints the schedule.
import cli
import io
import ./limit
import ./low_loads
import ./problems { Unsolvable }
import ./report
import ./schedule { Job }
import ./sheet { Mistake, Sheet }
import ./sizing
import ./slips
import ./tables { Sheets }
import ./units { Femtovolts, Positive }
import ./wiring

const program = "cable-schedule"

// Chooses a cable and a breaker for every run in a building.
data Options {
  runs: cli.File,  // the wiring, as a CSV file with a row for each run
  // holds cables.csv, temperature.csv, grouping.csv, breakers.csv and coordination.csv
  tables: cli.File,
  max_drop: Text,      // the most drop from the supply to any outlet, as in 9.2V or 4%
  voltage: Positive?,  // the supply's voltage, if the limit is a percentage
  csv: Bool,           // print the schedule as CSV
}

Options is cli.Cli {
  runs as "RUNS",
  tables as "--tables FOLDER",
  max_drop as "--max-drop LIMIT",
  voltage as "--voltage VOLTS"
}

table Exit    | code: u8 {
  no_schedule | 1
  bad_input   | 2
  output_lost | 3
}

fn read_job(options: Options, max_drop: Femtovolts) -> Job {
  claim if succeeds {
    tables.has_only_known_methods(result.tables, result.wiring.runs)
  }

  building =
    wiring.read(Sheet { name: options.runs.text(), text: io.read_text(options.runs.path()) })
  folder = options.tables.path()
  sheets = Sheets {
    cables: read_table(folder, "cables.csv"),
    temperature: read_table(folder, "temperature.csv"),
    grouping: read_table(folder, "grouping.csv"),
    breakers: read_table(folder, "breakers.csv"),
    coordination: read_table(folder, "coordination.csv"),
  }

  Job { wiring: building, tables: tables.read(sheets, building.runs), max_drop }
}

fn read_table(folder: Path, name: Str) -> Sheet {
  Sheet { name, text: io.read_text("{folder}/{name}") }
}

fn stop(exit: Exit, message: Str) -> u8 {
  io.print_error("{program}: {message}")
  exit.code
}

fn main() -> u8 {
  options = cli.read<Options>(program, reject_repeats: true) catch e { return cli.report(e) }
  max_drop = limit.read(options.max_drop, options.voltage) catch e {
    return cli.report(cli.invalid(program, e.message))
  }

  job = read_job(options, max_drop) catch e {
    return match e {
      Mistake(mistake) => stop(:bad_input, "{mistake.file}, line {mistake.line}: {mistake.message}")
      io.Error(reason) => stop(:bad_input, "{reason}")
    }
  }

  for warning in slips.warnings(job.tables) + low_loads.warnings(job.wiring) {
    io.print_error("{program}: warning: {warning}")
  }

  sized = sizing.size(job) catch Unsolvable(unsolvable) {
    lines = unsolvable.problems.map(problem => "  {problem.message()}")
    return stop(:no_schedule, "there is no schedule, because:\n{lines.join("\n")}")
  }

  output = if options.csv { report.as_csv(sized) } else { report.as_table(sized) }
  io.with_stdout(add => add(output)) catch e {
    return stop(:output_lost, "the output is incomplete: {e}")
  }

  0
}
