// Chooses every run's cable, once the breakers are known. Where voltage drop calls for larger
// cables, it enlarges those that add the least copper to the whole building, which may be one
// shared feeder or many of its branches.
import ./candidates { Candidates }
import ./problems { Problem, Unsolvable }
import ./schedule { Job }
import ./tables { Cable }
import ./tradeoffs { Point, Tradeoff }
import ./units { Femtovolts, Positive }

// How many ways to cable a feeder's branches are kept. Up to this many, the answer is exact.
const usual_detail = 500

// A run's ladder starts with the smallest cable that its breaker protects. Each later rung is
// larger and drops less.
type Ladder = List<Rung> where it.size > 0
data Rung { cable: Cable, cost: Point }

// `ratings` has the rating of each run's breaker, which some cable of that run has to carry.
pub fn choose(
  job: Job,
  candidates: [Candidates],
  ratings: [Positive],
  detail: Size = usual_detail,
) -> List<Cable> {
  ladders = List.filled_by(candidates.size, at => ladder(candidates[at], ratings[at]))
  check_reach(job, ladders)
  spend_allowance(job, ladders, tradeoffs_below(job, ladders, detail))
}

fn ladder(candidates: Candidates, rating: Positive) -> Ladder {
  var rungs = List<Rung>()
  for cable in candidates.cables {
    if not candidates.carries(cable, rating) { continue }
    drop = candidates.drop_along(cable)
    if rungs.last() is some(smaller) and smaller.cost.drop <= drop { continue }
    copper = i128(cable.size.units) * candidates.run.length.units
    rungs.push(Rung { cable, cost: Point { drop, copper } })
  }

  rungs
}

// Fails with each outlet that's over the limit even from the top of every ladder.
fn check_reach(job: Job, ladders: [Ladder]) {
  branches = job.wiring.branches()
  var totals = List<Femtovolts>(), problems = List<Problem>()
  for at, run in job.wiring.runs {
    above: Femtovolts = if run.feeder is some(feeder) { totals[feeder] } else { 0 }
    total = above + ladders[at][ladders[at].size - 1].cost.drop
    totals.push(total)
    if branches[at].is_empty() and total > job.max_drop {
      problems.push(Problem { run: run.name, cause: :too_much_drop(total, job.max_drop) })
    }
  }

  if not problems.is_empty() { fail Unsolvable { problems } }
}

// Returns, for each run, the tradeoff of everything that it feeds.
fn tradeoffs_below(job: Job, ladders: [Ladder], detail: Size) -> List<Tradeoff> {
  var below = List.filled(ladders.size, Tradeoff.nothing())
  for at, branches in reverse job.wiring.branches() {
    var joined = Tradeoff.side_by_side(branches.map(branch => {
      below[branch].fed_by(ladders[branch].map(rung => rung.cost), job.max_drop)
    }))

    joined.thin(detail)
    below[at] = joined
  }

  below
}

// Goes down the tree, and gives each run the rung that's cheapest together with all that it feeds.
//
// No cable can then be made smaller on its own, which the deciding constraints rely on. That holds
// even after thinning: branches end up dropping at least as much as the point that their feeder
// counted on, so if a lower rung still fitted, it would have fitted with that point and won.
fn spend_allowance(job: Job, ladders: [Ladder], below: [Tradeoff]) -> List<Cable> {
  var cables = List<Cable>(), left_below = List<Femtovolts>()
  for at, run in job.wiring.runs {
    allowance = if run.feeder is some(feeder) { left_below[feeder] } else { job.max_drop }
    totals = ladders[at].filter_map(rung => {
      some((rung.cost.copper + try below[at].least_copper(allowance - rung.cost.drop), rung))
    })

    (_, cheapest) = totals.min_by(((copper, _)) => copper) else panic("the feeder left enough")
    cables.push(cheapest.cable)
    left_below.push(allowance - cheapest.cost.drop)
  }

  cables
}
