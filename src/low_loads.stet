// Finds the feeders whose written load looks too low. They only get a warning.
import ./units { number_text }
import ./wiring { Wiring }

// A written load stands, so a feeder whose load was left too low would be sized too small.
// Diversity can put a feeder below the sum of its branches, but hardly below one of them alone.
pub fn warnings(wiring: Wiring) -> List<Text> {
  var found = List<Text>()
  for at, branches in wiring.branches() {
    feeder = wiring.runs[at]
    heaviest = wiring.runs[branches.max_by(branch => wiring.runs[branch].load) else continue]
    if heaviest.load <= feeder.load { continue }
    found.push(
      "run {feeder.name} has a load of {number_text(feeder.load)} A, "
        + "but its branch {heaviest.name} alone draws {number_text(heaviest.load)} A"
    )
  }

  found
}
