// Compares the program with the model in model.tests, on drafts of small buildings.
import ./breakers
import ./cables
import ./candidates
import ./drafts { Draft, RunRow, one }
import ./low_loads
import ./model { World }
import ./problems { Unsolvable }
import ./report
import ./samples { mistake_text, problems_text }
import ./sheet { Mistake }
import ./sizing
import ./slips

// Returns what the program says: the schedule as CSV, or else the mistake or the problems.
fn check_world(draft: Draft) -> Text {
  job = draft.job() catch Mistake(mistake) {
    expect model.mistake_in(draft) == mistake
    return mistake_text(mistake)
  }

  expect model.mistake_in(draft) is none
  sized = sizing.size(job) catch e {
    expect not e.problems.is_empty() and e.problems == model.problems_in(draft)
    return problems_text(e.problems)
  }

  expect model.problems_in(draft) == []
  printed = report.as_csv(sized)
  model.check_printed(draft, printed)
  printed
}

// A random limit is seldom near the edge, so this tries the tightest that can be met, and one step
// less. Returns what the program says to the second.
fn check_edge(draft: Draft) -> Text? {
  limit = try model.tightest_limit(draft)
  if limit <= 1 { return none }
  expect check_world(Draft { ..draft, limit, voltage: none }).starts_with("run,")
  refusal = check_world(Draft { ..draft, limit: limit - 1, voltage: none })
  expect not refusal.starts_with("run,")
  refusal
}

// Agreement shows little unless the drafts reach each thing that the program can say.
fn expect_phrases(answers: [Text], at_least: Int, phrases: [Str]) {
  too_rare = phrases.filter(phrase => answers.count(answer => answer.contains(phrase)) < at_least)
  expect too_rare == []
}

test "agrees with trying everything" (seed: Int) {
  plain = each(Draft(seed), Draft.for_coordination(seed))
  draft = each(plain, plain.restricted(seed))
  _ = check_world(draft)
  _ = check_edge(draft)
}

test "agrees with trying everything, in worlds with and without a schedule" {
  set_time_limit(120s)
  var answers = List.filled_by(3000, seed => check_world(Draft(seed)))
  expect 750 < answers.count(answer => answer.starts_with("run,")) < 2250
  for seed in 0..3000 {
    if check_edge(Draft(seed)) is some(answer) { answers.push(answer) }
  }

  for seed in 0..6000 {
    answers.push(check_world(Draft.for_coordination(seed)))
    if check_edge(Draft.for_coordination(seed)) is some(answer) { answers.push(answer) }
  }

  expect_phrases(answers, at_least: 5, [
    ",smallest size",
    ",load\n",
    ",breaker rating",
    ",heat\n",
    ",grouping",
    ",heat and grouping",
    ",coordination",
    ",voltage drop",
    "(breaker raised",
    "no cable for",
    "no capacity_a",
    "no mv_per_a_m",
    "temperature.csv has no",
    "temperature.csv has conflicting",
    "grouping.csv has no",
    "grouping.csv has conflicting",
    "no breaker is rated",
    "no cable carries",
    "coordinates with one that suits",
    "coordinates with all its branches",
    "with the best cables",
    "need different breakers",
  ])
}

test "agrees with trying everything that's allowed, when runs are restricted" {
  set_time_limit(120s)
  var answers = List<Text>()
  for seed in 0..6000 {
    for plain in [Draft(seed), Draft.for_coordination(seed)] {
      draft = plain.restricted(seed)
      answers.push(check_world(draft))
      if check_edge(draft) is some(answer) { answers.push(answer) }
    }
  }

  expect_phrases(answers, at_least: 5, [
    ",fixed size\n",
    ",fixed size (breaker raised",
    ",minimum size\n",
    ",minimum size (breaker raised",
    "meets its fixed_size_mm2",
    "meets its min_size_mm2",
    "and max_size_mm2",
    "isn't in breakers.csv",
    "none of its allowed_breakers",
    "no allowed cable carries",
    "would carry it",
    "with the best allowed cables",
    "costs the most drop",
    "coordinates with one that suits",
    "coordinates with all its branches",
  ])
}

test "agrees with trying everything, when loads are left blank" {
  set_time_limit(120s)
  var answers = List<Text>()
  for seed in 0..2000 {
    for plain in [Draft(seed), Draft(seed).restricted(seed)] {
      draft = plain.with_blank_loads(seed)
      if not draft.runs.any(run => run.is_load_blank) { continue }
      answers.push(check_world(draft))
      if check_edge(draft) is some(answer) { answers.push(answer) }
    }
  }

  expect_phrases(answers, at_least: 5, [
    ",load\n",
    ",breaker rating",
    ",voltage drop",
    "no breaker is rated",
    "none of its allowed_breakers",
    "no allowed cable carries",
    "with the best cables",
    "costs the most drop",
  ])
}

test "optional columns that are left blank change nothing" (seed: Int) {
  draft = each(Draft(seed), Draft.for_coordination(seed), Draft.for_table_mistakes(seed))
  expect check_world(Draft { ..draft, has_optional_columns: true }) == check_world(draft)
}

test "refuses the first mistake in the tables, and accepts tables that have none" {
  answers = List.filled_by(1000, seed => check_world(Draft.for_table_mistakes(seed)))

  // The model knows just one kind of mistake in each file.
  expect_phrases(answers, at_least: 20, [
    "run,fed_from",
    "temperature.csv, line",
    "grouping.csv, line",
    "coordination.csv, line",
  ])
}

test "warns of exactly the rows that are out of order" {
  var warnings = List<Text>()
  for seed in 0..2000 {
    draft = Draft.for_table_slips(seed)
    job = draft.job()
    found = slips.warnings(job.tables)
    expect found + low_loads.warnings(job.wiring) == model.warnings_in(draft)
    warnings += found
  }

  expect_phrases(warnings, at_least: 1000, [
    "capacity_a", "mv_per_a_m", "temperature.csv", "grouping.csv",
  ])
}

// Says whether the program can size a run on its own with just this size on offer, no length to
// drop along, and nothing that shrinks the cable's capacity.
fn fits_without_derating(draft: Draft, run: RunRow, size: Int) -> Bool {
  var eased = Draft {
    ..draft,
    runs: [RunRow { ..run, fed_from: "supply", length: 0 }],
    cables: draft.cables.filter(cable => cable.method != run.method or cable.size == size),
  }

  for edit row in eased.temperature { row.factor = row.factor.map(factor => max(factor, one)) }
  for edit row in eased.grouping { row.factor = row.factor.map(factor => max(factor, one)) }
  _ = sizing.size(eased.job()) catch Unsolvable(_) { return false }
  true
}

// This acts on "Decided by" as an engineer would, so it can't share a bug with either definition.
test "load or breaker rating is blamed only if the smaller cable fails without derating too" {
  for seed in 0..3000 {
    draft = Draft(seed)
    sized = sizing.size(draft.job()) catch _ { continue }
    for at, leg in World(draft).legs {
      chosen = sized.schedule.lines[at].cable.size.units
      smaller = leg.wires.last_where(wire => wire.size < chosen) else continue
      expect fits_without_derating(draft, leg.row, smaller.size)
        == (sized.constraints[at] is not :load | :breaker_rating)
    }
  }
}

test "with the coarsest thinning, the cables are safe and none can be made smaller" {
  is_restricted = each(false, true)
  for seed in 0..3000 {
    draft = if is_restricted { Draft(seed).restricted(seed) } else { Draft(seed) }
    if not model.problems_in(draft).is_empty() { continue }
    world = World(draft)
    job = draft.job()
    found = candidates.for_each_run(job)
    chosen = breakers.choose(job, found)
    ratings = chosen.map(breaker => job.tables.breakers[breaker].rating)
    thinned = cables.choose(job, found, ratings, detail: 1)
    picks = List.filled_by(thinned.size, at => {
      world.pick(at, thinned[at].size.units, job.tables.breakers[chosen[at]].name)
    })

    expect world.allows_all(picks)
    for at, pick in picks {
      for wire in 0..pick.wire {
        var shrunk = copy picks
        shrunk[at].wire = wire
        expect not world.allows_all(shrunk)
      }
    }
  }
}
