import ./samples { job }

test "a feeder may have less load than its branches together" {
  runs: List<Str> = ["main,supply,1,1,C,30,0", "a,main,1,1,C,30,0", "b,main,1,1,C,30,0"]
  expect warnings(job(runs).wiring).is_empty()
}
