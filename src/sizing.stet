// Sizes a whole job, and says what decided each size.
import ./breakers
import ./cables
import ./candidates { Candidates, for_each_run }
import ./schedule { Job, Line, Schedule }
import ./tables { Cable, Tables }
import ./units { Positive }

// Why the next smaller cable in the table won't do.
pub type Constraint =
  | fixed_size      // No other size will, since the run's is given.
  | minimum_size    // It's below the run's minimum.
  | smallest_size   // There is none.
  | load            // It can't carry the load.
  | breaker_rating  // It carries the load, but not the lowest allowed breaker that's rated for it.
  | heat            // These three: it would carry that breaker if it weren't derated.
  | grouping
  | heat_and_grouping
  | coordination  // It carries that breaker, but not the higher one that coordination called for.
  | voltage_drop(outlet: Size)  // It would put this outlet over the limit.

// The lists have an item for each run.
pub data Sizing {
  schedule: Schedule,
  constraints: List<Constraint>,
  is_breaker_raised: List<Bool>,  // Whether coordination called for more than the load does.
}

pub fn size(job: Job) -> Sizing {
  claim if succeeds { identical(result.schedule.job, job) }

  candidates = for_each_run(job)
  chosen_breakers = breakers.choose(job, candidates)
  ratings = chosen_breakers.map(breaker => job.tables.breakers[breaker].rating)
  chosen_cables = cables.choose(job, candidates, ratings)
  lines = List.filled_by(candidates.size, at => Line {
    cable: chosen_cables[at],
    breaker: chosen_breakers[at],
    heat: candidates[at].heat,
    grouping: candidates[at].grouping,
  })

  checked =
    schedule.certify(job, lines) else panic("the search proposed a schedule that breaks a rule")
  outlets = worst_outlets(checked)
  constraints = List.filled_by(lines.size, at => {
    deciding_constraint(job.tables, candidates[at], lines[at].cable, ratings[at], outlets[at])
  })

  is_breaker_raised = List.filled_by(lines.size, at => ratings[at] > candidates[at].lowest_rating)
  Sizing { schedule: checked, constraints, is_breaker_raised }
}

fn deciding_constraint(
  tables: Tables,
  candidates: Candidates,
  cable: Cable,
  rating: Positive,
  worst_outlet: Size,
) -> Constraint {
  if candidates.run.restrictions.fixed_size is not none { return :fixed_size }
  if not tables.has_size_below(candidates.run.method, cable.size) { return :smallest_size }
  smaller = candidates.cables.last_where(each => each.size < cable.size) else return :minimum_size
  if candidates.carries(smaller, rating) { return :voltage_drop(worst_outlet) }
  if candidates.carries(smaller, candidates.lowest_rating) { return :coordination }
  if candidates.carries_without_derating(smaller, candidates.lowest_rating) {
    if candidates.heat >= 1 { return :grouping }
    return if candidates.grouping >= 1 { :heat } else { :heat_and_grouping }
  }

  if candidates.carries(smaller, candidates.run.load) { :breaker_rating } else { :load }
}

// Returns, for each run, the outlet at or below it that has the most drop. A tie goes to the first.
fn worst_outlets(checked: Schedule) -> List<Size> {
  var outlets = List<Size>.filled(checked.lines.size, 0)
  for at, branches in reverse checked.job.wiring.branches() {
    outlets[at] =
      branches.map(branch => outlets[branch]).min_by(outlet => -checked.total_drops[outlet]) else at
  }

  outlets
}
