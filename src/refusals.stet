// Says which runs are at fault, and why, when no breakers work for the whole tree. What a run lacks
// on its own is found earlier, in candidates.stet.
import ./candidates { Candidates }
import ./outlook { Outlook, has_usable, least_under, usable_branches }
import ./problems { Cause, Problem }
import ./schedule { Job }
import ./units { Femtovolts }

// Names each feeder that has no breaker that coordinates with its branches.
pub fn for_coordination(job: Job, candidates: [Candidates], outlooks: [Outlook]) -> List<Problem> {
  var problems = List<Problem>()
  for at, all_branches in job.wiring.branches() {
    if has_usable(outlooks[at]) { continue }
    branches = usable_branches(all_branches, outlooks)
    for cause in coordination_causes(job, candidates[at], branches, outlooks) {
      problems.push(Problem { run: job.wiring.runs[at].name, cause })
    }
  }

  problems
}

// Says why no breaker is usable on a feeder: by the branches that rule out all of its breakers, or
// else because each breaker is ruled out by a different branch.
fn coordination_causes(
  job: Job,
  feeder: Candidates,
  branches: [Size],
  outlooks: [Outlook],
) -> List<Cause> {
  breakers = job.tables.breakers
  suited = breakers.filter(breaker => feeder.least_drop(breaker) is not none)
  upstream = suited.map(breaker => breaker.name)

  var causes = List<Cause>()
  for branch in branches {
    if suited.any(breaker => least_under(breaker, outlooks[branch]) is not none) { continue }
    var downstream = List<Text>()
    for at, breaker in breakers {
      if outlooks[branch][at] is not none { downstream.push(breaker.name) }
    }

    causes.push(:no_pair(upstream, job.wiring.runs[branch].name, downstream))
  }

  if causes.is_empty() { [:no_shared_breaker(upstream)] } else { causes }
}

// Names each outlet that's over the limit whichever breakers are chosen, and each feeder whose
// branches can meet the limit one at a time but not together.
pub fn for_voltage_drop(job: Job, candidates: [Candidates], outlooks: [Outlook]) -> List<Problem> {
  least = least_limits(job, candidates, outlooks)
  is_restricted = job.wiring.has_restrictions()
  costliest = costliest_restrictions(job, candidates)
  var problems = List<Problem>()
  for at, branches in job.wiring.branches() {
    if least[at] <= job.max_drop or branches.any(branch => least[branch] > job.max_drop) {
      continue
    }

    cause: Cause = if not branches.is_empty() {
      :outlets_conflict(least[at], job.max_drop)
    } else if is_restricted {
      name = costliest[at].map(run => copy job.wiring.runs[run].name)
      :too_much_drop_on_allowed(least[at], job.max_drop, name)
    } else {
      :too_much_drop(least[at], job.max_drop)
    }

    problems.push(Problem { run: job.wiring.runs[at].name, cause })
  }

  problems
}

// Returns, for each run, the run on its path from the supply whose allowed sizes cost the most
// drop, if any cost some. A tie goes to the nearest to the supply.
fn costliest_restrictions(job: Job, candidates: [Candidates]) -> List<Size?> {
  costs = candidates.map(each => each.restriction_cost(job.tables))
  var costliest = List<Size?>()
  for at, run in job.wiring.runs {
    above: Size? = if run.feeder is some(feeder) { costliest[feeder] } else { none }
    cost_above: Femtovolts = if above is some(other) { costs[other] } else { 0 }
    costliest.push(if costs[at] > cost_above { at } else { above })
  }

  costliest
}

// Returns, for each run, how low the drop from the supply to its worst outlet can be made, over all
// the choices of breakers that coordinate through the whole tree.
fn least_limits(job: Job, candidates: [Candidates], outlooks: [Outlook]) -> List<Femtovolts> {
  breakers = job.tables.breakers

  // For each breaker that a branch might have: the least drop from the supply to that breaker.
  from_supply = List<Femtovolts?>.filled(breakers.size, 0)
  var from_run = List<List<Femtovolts?>>(), least = List<Femtovolts>()
  for at, branches in job.wiring.branches() {
    arriving = if job.wiring.runs[at].feeder is some(feeder) {
      from_run[feeder]
    } else {
      from_supply
    }

    var totals = List<Femtovolts>()
    var leaving =
      List<Femtovolts?>.filled(if branches.is_empty() { 0 } else { breakers.size }, none)
    for position, breaker in breakers {
      (some(above), some(below)) = (arriving[position], outlooks[at][position]) else continue
      totals.push(above + below)
      if branches.is_empty() { continue }
      drop = above + (candidates[at].least_drop(breaker) else panic("it's usable"))
      for next in breaker.downstream { leaving[next] = min(leaving[next] else drop, drop) }
    }

    least.push(totals.min() else panic("the whole tree coordinates"))
    from_run.push(leaving)
  }

  least
}
