// What each breaker would leave possible below each run, found in one pass up the tree.
import ./candidates { Candidates }
import ./schedule { Job }
import ./tables { Breaker }
import ./units { Femtovolts }

// For one run, and each breaker in the table: how low the drop from the start of the run to its
// worst outlet can be made under that breaker. It's none if the breaker can't be used there.
pub type Outlook = List<Femtovolts?>

pub fn look_ahead(job: Job, candidates: [Candidates]) -> List<Outlook> {
  var outlooks = List.filled(candidates.size, Outlook())
  for at, all_branches in reverse job.wiring.branches() {
    branches = usable_branches(all_branches, outlooks)
    outlook = job.tables.breakers.map(breaker => {
      var below: Femtovolts = 0
      own_drop = try candidates[at].least_drop(breaker)
      for branch in branches {
        below = max(below, try least_under(breaker, outlooks[branch]))
      }

      some(own_drop + below)
    })

    outlooks[at] = outlook
  }

  outlooks
}

// A branch with no usable breaker is reported itself, and isn't held against its feeder too.
pub fn usable_branches(branches: [Size], outlooks: [Outlook]) -> List<Size> {
  branches.filter(branch => has_usable(outlooks[branch]))
}

pub fn has_usable(outlook: Outlook) -> Bool { outlook.any(drop => drop is not none) }

// The best of a branch's outlook, among the breakers that coordinate below `upstream`.
pub fn least_under(upstream: Breaker, branch: Outlook) -> Femtovolts? {
  upstream.downstream.filter_map(breaker => branch[breaker]).min()
}
