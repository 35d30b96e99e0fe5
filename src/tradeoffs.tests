type Small = Int where 0 <= it <= 12
type Ways = List<(Small, Small)> where it.size <= 12

fn points(ways: Ways) -> List<Point> { ways.map(((drop, copper)) => Point { drop, copper }) }

fn tradeoff(ways: Ways) -> Tradeoff { Tradeoff.best_of(points(ways)) }

// Tries every pair of ways.
fn cheapest_pair(first: Ways, second: Ways, fits: fn(Int, Int) -> Bool) -> i128? {
  var totals = List<i128>()
  for (first_drop, first_copper) in first {
    for (second_drop, second_copper) in second {
      if fits(first_drop, second_drop) { totals.push(first_copper + second_copper) }
    }
  }

  totals.min()
}

test "a run and what it feeds share the allowance" (run: Ways, below: Ways, allowance: Small) {
  expect tradeoff(below).fed_by(points(run), 12).least_copper(allowance)
    == cheapest_pair(run, below, (a, b) => a + b <= allowance)
}

test "branches each have the whole allowance" (left: Ways, right: Ways, allowance: Small) {
  expect Tradeoff.side_by_side([tradeoff(left), tradeoff(right)]).least_copper(allowance)
    == cheapest_pair(left, right, (a, b) => a <= allowance and b <= allowance)
}

test "thinning keeps the least drop, and costs at most one slice of allowance" {
  whole = Tradeoff.best_of(List.filled_by(1000, at => Point { drop: at + 7, copper: 5000 - at }))
  var thinned = copy whole
  thinned.thin(10)
  expect thinned.points.size <= 12 and thinned.least_copper(7) == 5000
  for allowance in 7..1010 {
    expect (thinned.least_copper(allowance + 100) else panic("it's met"))
      <= (whole.least_copper(allowance) else panic("it's met"))
  }
}
