// Chooses every run's cable, once the breakers are known. Where voltage drop calls for larger
// cables, it enlarges those that add the least copper to the whole building, which may be one
// shared feeder or many of its branches.
import ./candidates { Candidates }
import ./schedule { Job }
import ./tables { Cable }
import ./tradeoffs { Point, Tradeoff }
import ./units { Femtovolts, Positive }

// How many ways to cable a feeder's branches are kept. Up to this many, the answer is exact.
const usual_detail = 500

// A run's ladder starts with the smallest cable that its breaker protects. Each later rung is
// larger and drops less.
type Ladder = List<Rung> where it.size > 0
data Rung { cable: Cable, cost: Point }

// `ratings` has the rating of each run's breaker, and some cables under those breakers have to
// meet the limit.
pub fn choose(
  job: Job,
  candidates: [Candidates],
  ratings: [Positive],
  detail: Size = usual_detail,
) -> List<Cable> {
  ladders = List.filled_by(candidates.size, at => ladder(candidates[at], ratings[at]))
  spend_allowance(job, ladders, tradeoffs_below(job, ladders, detail))
}

fn ladder(candidates: Candidates, rating: Positive) -> Ladder {
  var rungs = List<Rung>()
  for cable in candidates.cables {
    if not candidates.carries(cable, rating) { continue }
    drop = candidates.drop_along(cable)
    if rungs.last() is some(smaller) and smaller.cost.drop <= drop { continue }
    copper = i128(cable.size.units) * candidates.run.length.units
    rungs.push(Rung { cable, cost: Point { drop, copper } })
  }

  rungs
}

// Returns, for each run, the most drop that it and the runs above it can leave for its branches.
fn most_left_below(job: Job, ladders: [Ladder]) -> List<Femtovolts> {
  var left_below = List<Femtovolts>()
  for at, run in job.wiring.runs {
    allowance = if run.feeder is some(feeder) { left_below[feeder] } else { job.max_drop }
    rungs = ladders[at]
    left_below.push(allowance - rungs[rungs.size - 1].cost.drop)
  }

  left_below
}

// Returns, for each run, the tradeoff of everything that it feeds. It leaves out the ways that drop
// more than can be left for them, since in thinning they'd crowd out those that can be used.
fn tradeoffs_below(job: Job, ladders: [Ladder], detail: Size) -> List<Tradeoff> {
  most_left = most_left_below(job, ladders)
  var below = List.filled(ladders.size, Tradeoff.nothing())
  for at, branches in reverse job.wiring.branches() {
    var joined = Tradeoff.side_by_side(branches.map(branch => {
      below[branch].fed_by(ladders[branch].map(rung => rung.cost), most_left[at])
    }))

    joined.thin(detail)
    below[at] = joined
  }

  below
}

// Goes down the tree, and gives each run the rung that's cheapest together with all that it feeds.
//
// No cable can then be made smaller on its own, which the deciding constraints rely on. That holds
// even after thinning: branches end up dropping at least as much as the point that their feeder
// counted on, so if a lower rung still fitted, it would have fitted with that point and won.
fn spend_allowance(job: Job, ladders: [Ladder], below: [Tradeoff]) -> List<Cable> {
  var cables = List<Cable>(), left_below = List<Femtovolts>()
  for at, run in job.wiring.runs {
    allowance = if run.feeder is some(feeder) { left_below[feeder] } else { job.max_drop }
    totals = ladders[at].filter_map(rung => {
      some((rung.cost.copper + try below[at].least_copper(allowance - rung.cost.drop), rung))
    })

    (_, cheapest) = totals.min_by(((copper, _)) => copper) else panic("the feeder left enough")
    cables.push(cheapest.cable)
    left_below.push(allowance - cheapest.cost.drop)
  }

  cables
}
