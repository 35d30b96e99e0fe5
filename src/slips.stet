// Finds slips: rows of the tables that are out of order, as a mistyped figure often leaves one. A
// mistake is refused, but a slip only gets a warning, since the figure may be meant.
import ./factors { Band, every_method }
import ./tables { Cable, Tables }

table Kind | words: Str {
  capacity | "capacity_a is above that of the next larger size"
  drop     | "mv_per_a_m is below that of the next larger size"
  factor   | "factor is above that of a lower range"
}

data Slip { line: Int, kind: Kind, other_line: Int }

pub fn warnings(tables: Tables) -> List<Text> {
  among_cables(tables).map(slip => slip.warning("cables.csv"))
    + among_factors(tables.temperature).map(slip => slip.warning("temperature.csv"))
    + among_factors(tables.grouping).map(slip => slip.warning("grouping.csv"))
}

fn Slip.warning(self, file: Str) -> Text {
  "{file}, line {@line}: {@kind.words}, on line {@other_line}"
}

fn among_cables(tables: Tables) -> List<Slip> {
  var slips = List<Slip>()
  for _, sizes in tables.cables { slips += among_sizes(sizes) }
  slips.sort_by(slip => slip.line)
  slips
}

// The sizes are those of one method, smallest first.
fn among_sizes(sizes: [Cable]) -> List<Slip> {
  var slips = List<Slip>()
  for at, cable in sizes {
    next = sizes.get(at + 1) else break
    if cable.capacity > next.capacity {
      slips.push(Slip { line: cable.line, kind: :capacity, other_line: next.line })
    }

    if cable.mv_per_amp_metre < next.mv_per_amp_metre {
      slips.push(Slip { line: cable.line, kind: :drop, other_line: next.line })
    }
  }

  slips
}

// The bands are in the file's order.
fn among_factors<T: Ordered>(bands: [Band<T>]) -> List<Slip> {
  bands.filter_map(band => {
    lower = try bands.first_where(other => rises(other, band))
    some(Slip { line: band.line, kind: :factor, other_line: lower.line })
  })
}

fn rises<T: Ordered>(lower: Band<T>, higher: Band<T>) -> Bool {
  (some(before), some(after)) = (lower.factor, higher.factor) else return false
  before < after
    and lower.high < higher.low
    and (lower.method == higher.method
      or lower.method == every_method
      or higher.method == every_method)
}
