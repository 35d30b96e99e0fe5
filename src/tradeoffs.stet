// How little copper a part of the wiring can use, for each voltage drop that it may be allowed.
import ./units { Femtovolts }

// One way to cable a part: the drop to its worst outlet, and the sum of size times length.
pub data Point { drop: Femtovolts, copper: i128 }

// The ways that are worth considering. Each point drops more than the one before it, and uses less
// copper.
pub type Tradeoff { points: List<Point> }

// What's below an outlet.
pub fn Tradeoff.nothing() -> Tradeoff { Tradeoff { points: [Point { drop: 0, copper: 0 }] } }

fn Tradeoff.best_of(take ways: List<Point>) -> Tradeoff {
  ways.sort_by(way => (way.drop, way.copper))
  var points = List<Point>()
  for way in ways {
    if points.last() is some(last) and last.copper <= way.copper { continue }
    points.push(way)
  }

  Tradeoff { points }
}

pub fn Tradeoff.least_copper(self, allowance: Femtovolts) -> i128? {
  within = @points.partition_point(point => point.drop <= allowance)
  @points[..within].last()?.copper
}

// Puts a run, cabled in any one of `ways`, above this part. Their drops add up.
pub fn Tradeoff.fed_by(self, ways: [Point], max_drop: Femtovolts) -> Tradeoff {
  var sums = List<Point>()
  for way in ways {
    for point in @points {
      if way.drop + point.drop > max_drop { break }
      sums.push(Point { drop: way.drop + point.drop, copper: way.copper + point.copper })
    }
  }

  Tradeoff.best_of(sums)
}

// Joins the branches of one feeder. Each may use the whole allowance, so the worst drop counts.
pub fn Tradeoff.side_by_side(branches: [Tradeoff]) -> Tradeoff {
  var least_drop: Femtovolts = 0, copper: i128 = 0, savings = List<(Femtovolts, i128)>()
  for branch in branches {
    first = branch.points.first() else return Tradeoff { points: [] }
    least_drop = max(least_drop, first.drop)
    copper += first.copper
    for at in 1..branch.points.size {
      point = branch.points[at]
      savings.push((point.drop, branch.points[at - 1].copper - point.copper))
    }
  }

  savings.sort()
  var ways: List<Point> = [Point { drop: least_drop, copper }]
  for (drop, saving) in savings {
    copper -= saving
    ways.push(Point { drop: max(drop, least_drop), copper })
  }

  Tradeoff.best_of(ways)
}

// The number of points can multiply at each level of the tree. If there are more than `detail`,
// this cuts the range of drops into that many slices, and keeps the cheapest point of each. It also
// keeps the point with the least drop, so that any allowance that could be met still can be.
pub fn Tradeoff.thin(edit self, detail: Size) {
  require detail > 0

  if @points.size <= detail { return }
  width = (@points[@points.size - 1].drop - @points[0].drop) / detail + 1
  var kept = List<Point>()
  for at, point in @points {
    shares_a_slice = @points.get(at + 1) is some(next) and next.drop / width == point.drop / width
    if at == 0 or not shares_a_slice { kept.push(point) }
  }

  @points = kept
}
