import ./samples { TableRows, job, restricted_job }

test "each constraint decides a run" {
  expect size(job(["a,supply,1,5,C,30,0"])).constraints == [:smallest_size]
  expect size(job(["a,supply,1,19,C,30,0"])).constraints == [:load]
  expect size(job(["a,supply,1,17,C,30,0"])).constraints == [:breaker_rating]
  expect size(job(["a,supply,1,16,C,40,0"])).constraints == [:heat]
  expect size(job(["a,supply,1,16,C,30,1"])).constraints == [:grouping]
  expect size(job(["a,supply,1,16,C,40,1"])).constraints == [:heat_and_grouping]
  expect size(job(["a,supply,1,5,C,30,0", "b,a,1,5,C,30,0"])).constraints[0] == :coordination
  expect size(job(["a,supply,10,10,C,30,0"], 2)).constraints == [:voltage_drop(0)]
}

test "cold surroundings aren't blamed for a size" {
  rows = TableRows { temperature: "*,10,10,1.1\n" }
  expect size(job(["a,supply,1,16,C,10,1"], rows: rows)).constraints == [:grouping]
  expect size(job(["a,supply,1,19,C,10,0"], rows: rows)).constraints == [:breaker_rating]
}

// In the cold, 1.5 mm² carries 21.6 A. That's enough for a 20 A breaker until it's bundled.
test "grouping is named if a cable would do in the cold on its own" {
  rows = TableRows { temperature: "*,10,10,1.2\n" }
  load = each(17, 19)
  expect size(job(["a,supply,1,{load},C,10,0"], rows: rows)).constraints == [:smallest_size]
  expect size(job(["a,supply,1,{load},C,10,1"], rows: rows)).constraints == [:grouping]
}

// 1.5 mm² has 18 A in the table, so no breaker could save it, and nor could cooler surroundings.
test "the breaker isn't blamed if the derated cable can't even carry the load" {
  expect size(job(["a,supply,1,17,C,40,0"])).constraints == [:load]
}

test "an enlarged feeder names the outlet that needs it" {
  runs: List<Str> = ["main,supply,10,30,C,30,0", "near,main,1,10,C,30,0", "far,main,120,10,C,30,0"]
  expect size(job(runs, 4.5)).constraints == [:voltage_drop(2), :smallest_size, :voltage_drop(2)]
}

test "a size isn't called the smallest if a smaller one has a blank cell" {
  rows = TableRows { cables: "C,1.5,,30\nC,2.5,27,18\n" }
  expect size(restricted_job(["a,supply,1,5,C,30,0,,2,,"], rows: rows)).constraints
    == [:minimum_size]
}
