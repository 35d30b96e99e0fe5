// What the tests of several modules share: small files to read, and failures as text.
import ./problems { Problem }
import ./schedule { Job }
import ./sheet { Mistake, Sheet }
import ./tables { Sheets, Tables }
import ./units { Amount }
import ./wiring { Run }

// Each field is the rows of a file.
pub data TableRows {
  cables: Text = "C,1.5,18,30\nC,2.5,27,18\nC,4,36,11\nC,6,46,7\nC,10,63,4\nC,16,85,2.5\n",
  temperature: Text = "*,30,30,1\n*,40,40,0.8\n*,60,60,0.5\n",
  grouping: Text = "*,0,0,1\n*,1,1,0.8\n*,5,5,0.5\n",
  breakers: Text = "B6,6\nB16,16\nB20,20\nB32,32\nM40,40\nM63,63\n",
  coordination: Text = "M40,B6\nM40,B16\nM63,B6\nM63,B16\nM63,B20\nM63,B32\nM63,M40\n",
}

pub fn TableRows.sheets(self) -> Sheets {
  Sheets {
    cables: sheet("cables.csv", "method,size_mm2,capacity_a,mv_per_a_m", @cables),
    temperature: sheet("temperature.csv", "method,from_c,to_c,factor", @temperature),
    grouping: sheet("grouping.csv", "method,from_bundled,to_bundled,factor", @grouping),
    breakers: sheet("breakers.csv", "breaker,rating_a", @breakers),
    coordination: sheet("coordination.csv", "upstream,downstream", @coordination),
  }
}

pub fn TableRows.read(self, runs: [Run] = []) -> Tables { tables.read(@sheets(), runs) }

// The text has its own header.
pub fn runs_file(text: Str) -> Sheet { Sheet { name: "runs.csv", text } }

const run_columns = "run,fed_from,length_m,load_a,method,ambient_c,bundled_with"

pub fn runs_sheet(runs: [Str]) -> Sheet { sheet("runs.csv", run_columns, runs.join("\n")) }

// Each run also has "fixed_size_mm2,min_size_mm2,max_size_mm2,allowed_breakers".
pub fn restricted_sheet(runs: [Str]) -> Sheet {
  header = "{run_columns},fixed_size_mm2,min_size_mm2,max_size_mm2,allowed_breakers"
  sheet("runs.csv", header, runs.join("\n"))
}

pub fn job(runs: [Str], volts: Amount = 100, rows: TableRows = TableRows {}) -> Job {
  read_job(runs_sheet(runs), volts, rows)
}

pub fn restricted_job(runs: [Str], volts: Amount = 100, rows: TableRows = TableRows {}) -> Job {
  read_job(restricted_sheet(runs), volts, rows)
}

fn read_job(runs: Sheet, volts: Amount, rows: TableRows) -> Job {
  building = wiring.read(runs)
  Job { wiring: building, tables: rows.read(building.runs), max_drop: units.femtovolts(volts) }
}

fn sheet(name: Str, header: Str, rows: Str) -> Sheet { Sheet { name, text: "{header}\n{rows}" } }

pub fn problems_text(problems: [Problem]) -> Text {
  problems.map(problem => problem.message()).join("\n")
}

// Words a mistake as the command does.
pub fn mistake_text(mistake: Mistake) -> Text {
  "{mistake.file}, line {mistake.line}: {mistake.message}"
}

// Returns the mistake that reading fails with, or "none".
pub fn mistake_from<T: Owned>(reading: fn() -> T fails Mistake) -> Text {
  _ = reading() catch mistake { return mistake_text(mistake) }
  "none"
}
