// Chooses every run's breaker. A pass up the tree finds which breakers leave a way to finish each
// subtree, and a pass down takes the lowest rated of those, so it never meets a dead end.
import ./candidates { Candidates }
import ./problems { Cause, Problem, Unsolvable }
import ./schedule { Job }
import ./tables { Breaker }
import ./units { Femtovolts }

// For one run, and each breaker in the table: how low the drop from the start of the run to its
// worst outlet can be made under that breaker. It's none if the breaker can't be used there.
type Outlook = List<Femtovolts?>

// Returns each run's breaker, as a position in the table. Under these breakers some cables meet
// the limit on voltage drop. Fails if there are no such breakers.
pub fn choose(job: Job, candidates: [Candidates]) -> List<Size> {
  breakers = job.tables.breakers
  outlooks = look_ahead(job, candidates)

  var chosen = List<Size>(), left_below = List<Femtovolts>()
  for at, run in job.wiring.runs {
    allowance = if run.feeder is some(feeder) { left_below[feeder] } else { job.max_drop }
    above = run.feeder.map(feeder => chosen[feeder])
    breaker = lowest_usable(breakers, above, outlooks[at], allowance) else {
      if above is not none { panic("the feeder's outlook allowed for this run") }
      fail Unsolvable { problems: explain_drop(job, candidates, outlooks) }
    }

    own_drop = candidates[at].least_drop(breakers[breaker]) else panic("it's usable")
    chosen.push(breaker)
    left_below.push(allowance - own_drop)
  }

  chosen
}

fn lowest_usable(
  breakers: [Breaker],
  above: Size?,
  outlook: Outlook,
  allowance: Femtovolts,
) -> Size? {
  for breaker, least_drop in outlook {
    if above is some(upstream) and not breakers[upstream].downstream.has(breaker) { continue }
    if least_drop is some(drop) and drop <= allowance { return breaker }
  }

  none
}

fn look_ahead(job: Job, candidates: [Candidates]) -> List<Outlook> {
  breakers = job.tables.breakers
  var outlooks = List.filled(candidates.size, Outlook()), problems = List<Problem>()
  for at, all_branches in reverse job.wiring.branches() {
    // A branch with no usable breaker has been reported, and isn't held against its feeder too.
    branches = all_branches.filter(branch => has_usable(outlooks[branch]))
    outlook = breakers.map(breaker => {
      var below: Femtovolts = 0
      own_drop = try candidates[at].least_drop(breaker)
      for branch in branches {
        below = max(below, try least_under(breaker, outlooks[branch]))
      }

      some(own_drop + below)
    })

    if not has_usable(outlook) {
      for cause in reverse explain(job, candidates[at], branches, outlooks) {
        problems.push(Problem { run: candidates[at].run.name, cause })
      }
    }

    outlooks[at] = outlook
  }

  if not problems.is_empty() { fail Unsolvable { problems: problems.reversed() } }
  outlooks
}

fn has_usable(outlook: Outlook) -> Bool { outlook.any(drop => drop is not none) }

// The best of a branch's outlook, among the breakers that coordinate below `upstream`.
fn least_under(upstream: Breaker, branch: Outlook) -> Femtovolts? {
  upstream.downstream.filter_map(breaker => branch[breaker]).min()
}

// Says why no breaker is usable on a feeder: by the branches that rule out all of its breakers, or
// else because each breaker is ruled out by a different branch.
fn explain(job: Job, feeder: Candidates, branches: [Size], outlooks: [Outlook]) -> List<Cause> {
  breakers = job.tables.breakers
  suited = breakers.filter(breaker => feeder.least_drop(breaker) is not none)
  upstream = suited.map(breaker => breaker.name)

  var causes = List<Cause>()
  for branch in branches {
    if suited.any(breaker => least_under(breaker, outlooks[branch]) is not none) { continue }
    var downstream = List<Text>()
    for at, breaker in breakers {
      if outlooks[branch][at] is not none { downstream.push(breaker.name) }
    }

    causes.push(:no_pair(upstream, job.wiring.runs[branch].name, downstream))
  }

  if causes.is_empty() { [:no_shared_breaker(upstream)] } else { causes }
}

// Names each outlet that's over the limit whichever breakers are chosen, and each feeder whose
// branches can meet the limit one at a time but not together.
fn explain_drop(job: Job, candidates: [Candidates], outlooks: [Outlook]) -> List<Problem> {
  least = least_limits(job, candidates, outlooks)
  is_restricted = job.wiring.has_restrictions()
  costliest = costliest_restrictions(job, candidates)
  var problems = List<Problem>()
  for at, branches in job.wiring.branches() {
    if least[at] <= job.max_drop or branches.any(branch => least[branch] > job.max_drop) {
      continue
    }

    cause: Cause = if branches.is_empty() {
      name = costliest[at].map(run => copy job.wiring.runs[run].name)
      :too_much_drop(least[at], job.max_drop, is_restricted, name)
    } else {
      :outlets_conflict(least[at], job.max_drop)
    }

    problems.push(Problem { run: job.wiring.runs[at].name, cause })
  }

  problems
}

// Returns, for each run, the run on its path from the supply whose allowed sizes cost the most
// drop, if any cost some. A tie goes to the nearest to the supply.
fn costliest_restrictions(job: Job, candidates: [Candidates]) -> List<Size?> {
  costs = candidates.map(each => each.restriction_cost(job.tables))
  var costliest = List<Size?>()
  for at, run in job.wiring.runs {
    above: Size? = if run.feeder is some(feeder) { costliest[feeder] } else { none }
    cost_above: Femtovolts = if above is some(other) { costs[other] } else { 0 }
    costliest.push(if costs[at] > cost_above { at } else { above })
  }

  costliest
}

// Returns, for each run, how low the drop from the supply to its worst outlet can be made, over all
// the choices of breakers that coordinate through the whole tree.
fn least_limits(job: Job, candidates: [Candidates], outlooks: [Outlook]) -> List<Femtovolts> {
  breakers = job.tables.breakers

  // For each breaker that a branch might have: the least drop from the supply to that breaker.
  from_supply = List<Femtovolts?>.filled(breakers.size, 0)
  var from_run = List<List<Femtovolts?>>(), least = List<Femtovolts>()
  for at, branches in job.wiring.branches() {
    arriving = if job.wiring.runs[at].feeder is some(feeder) {
      from_run[feeder]
    } else {
      from_supply
    }

    var totals = List<Femtovolts>()
    var leaving =
      List<Femtovolts?>.filled(if branches.is_empty() { 0 } else { breakers.size }, none)
    for position, breaker in breakers {
      (some(above), some(below)) = (arriving[position], outlooks[at][position]) else continue
      totals.push(above + below)
      if branches.is_empty() { continue }
      drop = above + (candidates[at].least_drop(breaker) else panic("it's usable"))
      for next in breaker.downstream { leaving[next] = min(leaving[next] else drop, drop) }
    }

    least.push(totals.min() else panic("the whole tree coordinates"))
    from_run.push(leaving)
  }

  least
}
