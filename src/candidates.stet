// What the tables offer each run on its own, before coordination and voltage drop tie the runs
// together.
import ./factors { Lookup }
import ./problems { Cause, Gap, Problem, Unsolvable }
import ./schedule { Job }
import ./sheet { Name }
import ./tables { Breaker, Cable, Tables }
import ./units { Amount, Factor, Femtovolts, Picoamps, Positive }
import ./wiring { Run }

pub data Candidates {
  run: read Run,
  cables: [Cable],  // Those that the run allows, smallest first.
  heat: Factor,
  grouping: Factor,
  lowest_rating: Positive,  // Of the allowed breakers that are rated for the load.
}

pub fn Candidates.capacity(self, cable: Cable) -> Picoamps {
  units.derated(cable.capacity, @heat, @grouping)
}

pub fn Candidates.carries(self, cable: Cable, amps: Amount) -> Bool {
  units.picoamps(amps) <= @capacity(cable)
}

// Only a factor below 1 derates, so a cable keeps what it gains from cold surroundings.
pub fn Candidates.carries_without_derating(self, cable: Cable, amps: Amount) -> Bool {
  units.picoamps(amps) <= units.derated(cable.capacity, max(@heat, 1), max(@grouping, 1))
}

pub fn Candidates.drop_along(self, cable: Cable) -> Femtovolts {
  units.voltage_drop(@run.load, @run.length, cable.mv_per_amp_metre)
}

// The least that this run can drop under a breaker, or none if that breaker isn't allowed or can't
// protect it. Nothing assumes that a larger size is better, since a table needn't say so.
pub fn Candidates.least_drop(self, breaker: Breaker) -> Femtovolts? {
  rating = breaker.rating
  if rating < @run.load or not @run.restrictions.allows_breaker(breaker.name) { return none }
  @cables.filter(cable => @carries(cable, rating)).map(cable => @drop_along(cable)).min()
}

// How much more the best allowed cable drops than the best of its method, whatever they carry.
pub fn Candidates.restriction_cost(self, tables: Tables) -> Femtovolts {
  @least_drop_among(@cables) - @least_drop_among(tables.cables_for(@run.method))
}

fn Candidates.least_drop_among(self, cables: [Cable]) -> Femtovolts {
  @drop_along(cables.min_by(cable => cable.mv_per_amp_metre) else panic("there's a cable"))
}

// Fails with the problems of all the runs, so that the user can mend them in one go.
pub fn for_each_run(job: Job) -> List<Candidates> {
  var found = List<Candidates>(), problems = List<Problem>()
  for run in job.wiring.runs {
    var causes = List<Cause>()
    if for_run(job.tables, run, edit causes) is some(candidates) { found.push(candidates) }
    for cause in take causes { problems.push(Problem { run: run.name, cause }) }
  }

  if not problems.is_empty() { fail Unsolvable { problems } }
  found
}

// Returns none only after adding a cause.
fn for_run(tables: Tables, run: Run, edit causes: List<Cause>) -> Candidates? {
  listed = tables.cables_for(run.method)
  cables = allowed_cables(listed, run)
  if tables.blank_for(run) is some(blank) {
    causes.push(:blank_cell(run.method, blank))
  } else if listed.is_empty() and not tables.blanks.has(run.method) {
    causes.push(:no_method(run.method))
  } else if cables.is_empty() {
    causes.push(:no_allowed_size(run.method, run.restrictions.size_cells()))
  }

  heat = factors.look_up(tables.temperature, run.method, run.ambient)
  if gap_in(heat) is some(gap) { causes.push(:no_heat_factor(gap, run.method, run.ambient)) }

  grouping = factors.look_up(tables.grouping, run.method, run.bundled_with)
  if gap_in(grouping) is some(gap) {
    causes.push(:no_grouping_factor(gap, run.method, run.bundled_with))
  }

  lowest = lowest_rating(tables.breakers, run)
  causes += breaker_causes(tables.breakers, run, lowest)

  if not causes.is_empty() { return none }
  (:found(heat_factor), :found(grouping_factor), some(rating)) =
    (heat, grouping, lowest) else panic("each gap adds a cause")
  candidates = Candidates {
    run,
    cables,
    heat: heat_factor,
    grouping: grouping_factor,
    lowest_rating: rating,
  }

  best = cables.map(cable => candidates.capacity(cable)).max() else panic("there's a cable")
  if best >= units.picoamps(rating) { return candidates }

  if run.restrictions.limits_size() {
    enough = listed.first_where(cable => candidates.carries(cable, rating))?.size
    causes.push(:no_allowed_cable(run.load, rating, best, enough))
  } else {
    causes.push(:no_cable(run.load, rating, best))
  }

  none
}

// The lowest rating that covers the load, among the breakers that the run allows.
fn lowest_rating(breakers: [Breaker], run: Run) -> Positive? {
  lowest = breakers.first_where(
    breaker => breaker.rating >= run.load and run.restrictions.allows_breaker(breaker.name)
  )
  lowest?.rating
}

// Returns a cause for each listed breaker that the table lacks, and one if none covers the load.
fn breaker_causes(breakers: [Breaker], run: Run, lowest: Positive?) -> List<Cause> {
  listed: [Name] = if run.restrictions.breakers is some(list) { list.names } else { [] }
  unknown = listed.filter(name => not breakers.any(breaker => breaker.name == name))
  var causes = unknown.map(name => Cause.unknown_breaker(name))

  // A list isn't blamed for its ratings while one of them is unknown.
  if lowest is none and not listed.is_empty() and unknown.is_empty() {
    causes.push(:no_allowed_breaker(run.load))
  } else if breakers.all(breaker => breaker.rating < run.load) {
    causes.push(:no_breaker(run.load))
  }

  causes
}

// The cables are in order of size, so those that a run allows lie together.
fn allowed_cables(cables: [Cable], run: Run) -> [Cable] {
  first = cables.find_where(cable => run.restrictions.allows_size(cable.size)) else return []
  rest = cables[first..]
  rest[..rest.partition_point(cable => run.restrictions.allows_size(cable.size))]
}

table gap_in(lookup: Lookup) -> Gap? {
  :found(_)    => none
  :missing     => :missing
  :conflicting => :conflicting
}
