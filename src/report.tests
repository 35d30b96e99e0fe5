import ./samples { job }
import ./sizing { size }

test "the table has a line for each run, in the order of the tree" {
  runs: List<Str> = [
    "far,main,120,10,C,30,0", "main,supply,10,30,C,30,0", "küche,main,1,15.5,C,40,1",
  ]
  expect as_table(size(job(runs, 4.5))) == """
    Run    Fed from  Size mm²  Breaker  Load A  Rating A  Capacity A  Total drop V  Decided by
    main   supply          10  M40          30        40       63.00         1.200  voltage drop to far (breaker raised to coordinate)
    far    main            16  B16          10        16       85.00         4.200  voltage drop to far
    küche  main           2.5  B16        15.5        16       17.28         1.479  heat and grouping

    The worst drop is 4.200 V, at far. The limit is 4.5 V.

    """
}

test "the CSV quotes names, and keeps a spreadsheet from running them" {
  expect as_csv(size(job([`"hall, east",supply,10,10,C,30,0`, "=1+1,supply,0,0,C,30,0"]))) == """
    run,fed_from,size_mm2,breaker,load_a,rating_a,derated_capacity_a,total_drop_v,decided_by
    "hall, east",supply,1.5,B16,10,16,18.00,3.000,smallest size
    "'=1+1","supply","1.5","B6","0","6","18.00","0.000","smallest size"

    """
}
