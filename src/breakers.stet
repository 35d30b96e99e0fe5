// Chooses every run's breaker. Going down the tree, it takes the lowest rated one whose outlook
// leaves a way to finish everything below, so it never meets a dead end.
import ./candidates { Candidates }
import ./outlook { Outlook, has_usable, look_ahead }
import ./problems { Unsolvable }
import ./refusals
import ./schedule { Job }
import ./tables { Breaker }
import ./units { Femtovolts }

// Returns each run's breaker, as a position in the table. Under these breakers some cables meet
// the limit on voltage drop. Fails if there are no such breakers.
pub fn choose(job: Job, candidates: [Candidates]) -> List<Size> {
  breakers = job.tables.breakers
  outlooks = look_ahead(job, candidates)
  if not outlooks.all(has_usable) {
    fail Unsolvable { problems: refusals.for_coordination(job, candidates, outlooks) }
  }

  var chosen = List<Size>(), left_below = List<Femtovolts>()
  for at, run in job.wiring.runs {
    allowance = if run.feeder is some(feeder) { left_below[feeder] } else { job.max_drop }
    above = run.feeder.map(feeder => chosen[feeder])
    breaker = lowest_usable(breakers, above, outlooks[at], allowance) else {
      if above is not none { panic("the feeder's outlook allowed for this run") }
      fail Unsolvable { problems: refusals.for_voltage_drop(job, candidates, outlooks) }
    }

    own_drop = candidates[at].least_drop(breakers[breaker]) else panic("it's usable")
    chosen.push(breaker)
    left_below.push(allowance - own_drop)
  }

  chosen
}

fn lowest_usable(
  breakers: [Breaker],
  above: Size?,
  outlook: Outlook,
  allowance: Femtovolts,
) -> Size? {
  for breaker, least_drop in outlook {
    if above is some(upstream) and not breakers[upstream].downstream.has(breaker) { continue }
    if least_drop is some(drop) and drop <= allowance { return breaker }
  }

  none
}
