import ./samples { mistake_from }
import ./units { Amount }

data Sample { name: Name, amps: Amount }
Sample is csv.Csv

fn rows_in(text: Str) -> List<Row<Sample>> { Sheet { name: "a.csv", text }.rows<Sample>() }

test "reads what a spreadsheet writes" {
  expect rows_in("\u{feff}Amps, note , NAME\r\n,,\r\n\r\n 1.5 ,x,\"hall, east\"\r\n")
    == [Row { line: 4, cells: Sample { name: "hall, east", amps: 1.5 } }]
}

test "extra columns are ignored even if they share a name" {
  expect rows_in("name,note,amps,{each("note", "Note")}\na,x,1,y\n")
    == [Row { line: 2, cells: Sample { name: "a", amps: 1 } }]
}

// A column that isn't read. Most headings come from a short list, so that they often repeat.
data Extra { position: u8, heading: Text, stock_heading: u8, cell: Text }

const stock_headings: List<Text> = ["note", " Note", "", " ", "unit\r\n(SI)", "a \"b\", c", "1"]

test "extra columns change nothing, wherever they are, unless they seem to hold a row" (
  extras: List<Extra>,
  has_byte_order_mark: Bool,
) {
  var header: List<Text> = ["Name", " amps"], cells: List<Text> = ["a", "1.5"]
  for extra in extras {
    heading = stock_headings.get(Int(extra.stock_heading) % 10) else "x{extra.heading}"
    at = Int(extra.position) % (header.size + 1)
    header.insert(at, heading)
    cells.insert(at, extra.cell)
  }

  // Generated text seldom has a line break and several commas.
  if each<(Str, Str)?>(none, ("a,b\nc,d,e", ""), ("", "a,b\nc,d,e")) is some((heading, cell)) {
    header.push(heading)
    cells.push(cell)
  }

  var writer = csv.Writer.for_programs(',')
  writer.write_row(header)
  top = (if has_byte_order_mark { "\u{feff}" } else { "" }) + writer.take_text()
  writer.write_row(cells)
  text = top + writer.take_text()
  line = top.count("\n") + 1
  if seems_to_hold_a_row(header) {
    expect mistake_from(() => rows_in(text)) == "a.csv, line 1: {whole_row}"
  } else if seems_to_hold_a_row(cells) {
    expect mistake_from(() => rows_in(text)) == "a.csv, line {line}: {whole_row}"
  } else {
    expect rows_in(text) == [Row { line, cells: Sample { name: "a", amps: 1.5 } }]
  }
}

const whole_row = "a quoted cell seems to hold a whole row"

fn seems_to_hold_a_row(cells: [Text]) -> Bool {
  ends = [",", "\n", "\r"]
  dittoed = cells.filter(
    cell => ends.any(end => cell.starts_with(end)) and ends.any(end => cell.ends_with(end))
  )
  (cells + [dittoed.join("")]).any(text => {
    text.replace("\r", "\n").contains("\n") and text.split(',').count() >= cells.size
  })
}

test "a cell or a heading is refused for a line break together with a row's commas" {
  cell = each(",\n,", "a,b,c\r\n", "\ra,b,c,d")
  expect mistake_from(() => rows_in("name,amps,note\n\na,1,\"{cell}\"\n"))
    == "a.csv, line 3: {whole_row}"
  expect mistake_from(() => rows_in("\nname,amps,\"{cell}\"\n")) == "a.csv, line 2: {whole_row}"
  expect mistake_from(() => rows_in("name,amps,note\na,1,\"{each("a,\nb", "a,b,c,d")}\"\n"))
    == "none"
}

test "the commas between ditto marks count together, and those of ordinary notes don't" {
  expect mistake_from(() => rows_in("name,amps,x,y,z\na,1,x,\",z\nb,2,\",\",\"\n"))
    == "a.csv, line 2: {whole_row}"
  expect mistake_from(() => rows_in("name,amps,x,y\na,1,\"1,2,\n3\",\"4,5,\n6\"\n")) == "none"
}

// The marks are typed as they are, in any of the extra cells of the header and three rows.
test "wherever there are ditto marks, every row is read or the file is refused" {
  columns = each<List<Str>>(["", "name", "", "amps", ""], ["name", "amps", "", ""])
  ending = each("\n", "\r\n", "\r", "\n\n")
  for pattern in 0..2.pow(4 * (columns.size - 2)) {
    var text = "", marks = pattern
    for row in 0..4 {
      var cells = List<Text>()
      for column in columns {
        if column.is_empty() {
          cells.push(if marks % 2 == 1 { `"` } else { "note" })
          marks /= 2
        } else {
          cells.push(if row == 0 { column } else { "{row}" })
        }
      }

      text += cells.join(",") + if row == 2 { ending } else { "\n" }
    }

    rows = rows_in(text) catch _ {
      expect pattern != 0 or ending == "\r"
      continue
    }

    // Marks that join every line to a neighbour, the header too, can make a sound but wider table.
    // Its header takes in either the first row or all three.
    joined = csv.rows(text, ',')
    names = if joined[0].size <= columns.size {
      "1 2 3"
    } else if joined.size == 1 {
      ""
    } else {
      "2"
    }

    expect rows.map(row => row.cells.name).join(" ") == names
  }
}

test "a mistake has its file, line and column" {
  expect mistake_from(() => rows_in("")) == "a.csv, line 1: there's no column called name"
  expect mistake_from(() => rows_in("name\n")) == "a.csv, line 1: there's no column called amps"
  expect mistake_from(() => rows_in("name,amps\na,1\nb,-1\n"))
    == "a.csv, line 3: amps: must be from 0 to 1,000,000"
  expect mistake_from(() => rows_in("name,amps\na,1.00001\n"))
    == "a.csv, line 2: amps: must be a number with at most 4 decimal places"
  expect mistake_from(() => rows_in("name,amps,Amps\na,1,5\n"))
    == "a.csv, line 1: two columns have the same name"
  expect mistake_from(() => rows_in("name,amps\na,\n"))
    == "a.csv, line 2: amps: is empty, but must be a number with at most 4 decimal places"
  expect mistake_from(() => rows_in("name,amps\na,1,5\n"))
    == "a.csv, line 2: a row has a different number of cells than the header"
  expect mistake_from(() => rows_in("name,amps\n{each("", "a\u{1b}b", "\"a\nb\"")},1\n"))
    == "a.csv, line 2: name: can't be blank or hold a control character"
}

test "a missing column is reported on the header's line" {
  expect mistake_from(() => rows_in("\n\nname\na\n"))
    == "a.csv, line 3: there's no column called amps"
}

test "blank lines at the top move every kind of mistake down by as many" {
  text = each(
    "name\na\n",
    "name,amps,Amps\n",
    "name,\"amps\n",
    "name,amps\na\n",
    "name,amps\na,1\nb,x\n",
    "name,amps\na\"b,1\n",
  )
  count = each(1..4)
  (place, some(message)) =
    mistake_from(() => rows_in(text)).cut_text(": ") else panic("there's a mistake")
  line = place.trim_prefix("a.csv, line ").to_int() else panic("it has a line")
  expect mistake_from(() => rows_in(each("\n", "\r\n").repeat(count) + text))
    == "a.csv, line {line + count}: {message}"
}

test "a mistake is on the line where its row begins, whatever line breaks come before it" {
  (before, after) = (each("", "\n", " \r\n"), each("", "\n\n", "\r\n "))
  header = "\"{before}Name{after}\",\"{after}amps\",\"{before}note\""
  top = "{header}\n{each("", "\n", ",,\n")}a,1,\"{after}\"\n"
  bad_row = each("b,x,", "b,x,\"\n\"", "b,1", "b\",1,", "b,1,\"", "b,1,\",\n,\"")
  expect mistake_from(() => rows_in(top + bad_row))
    .starts_with("a.csv, line {top.count("\n") + 1}: ")
  expect mistake_from(() => rows_in("\n{header},\"AMPS{after}\"\n"))
    == "a.csv, line 2: two columns have the same name"
}
