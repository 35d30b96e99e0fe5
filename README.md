# cable-schedule

This command chooses a cable size and a breaker for every cable in a building, from an electrical
engineer's own tables. It allows for heat, for cables that are bundled together, for which breakers
coordinate, and for the voltage drop along each whole path from the supply. If the tables lack a value
or nothing fits, it says where, and never guesses.

## Sizing a building
You describe the wiring as a tree that starts at the supply. A **run** is one length of cable, with the
breaker that protects it. A **feeder** is a run that feeds other runs, which are its **branches**. An
**outlet** is a run that feeds no other.

The runs go in a CSV file, with a row for each. This is example/runs.csv, in which main, kitchen and
workshop are feeders, and the rest are outlets:

    run,fed_from,length_m,load_a,method,ambient_c,bundled_with
    main,supply,15,90,clipped,30,0
    kitchen,main,12,45,clipped,30,0
    oven,kitchen,8,28,conduit,30,0
    counter,kitchen,14,19,conduit,30,2
    workshop,main,60,40,clipped,30,0
    lathe,workshop,25,15,conduit,30,0
    yard-lights,workshop,70,5,clipped,30,0
    loft-heater,main,18,14,conduit,45,0
    hall-lights,main,20,3,conduit,30,1

So the counter's cable is fed from the kitchen's, is 14 m long and carries 19 A. It's installed in
conduit, at 30 °C, with two other cables.

Your five tables of cables, factors and breakers go in a folder, such as example/tables. **The example's
tables only show the format, so don't design from them.** From the top of this project, build the
program, and give it the runs, the tables and the most voltage that may be lost on the way to an outlet:

    stet build
    tmp/main example/runs.csv --tables example/tables --max-drop 4% --voltage 230

It prints the schedule:

    Run          Fed from  Size mm²  Breaker  Load A  Rating A  Capacity A  Total drop V  Decided by
    main         supply          25  M100         90       100      112.00         2.363  load
    kitchen      main            10  C63          45        63       63.00         4.739  breaker rating (breaker raised to coordinate)
    oven         kitchen          6  B32          28        32       38.00         6.374  breaker rating
    counter      kitchen          4  B20          19        20       21.00         7.665  grouping
    workshop     main            25  C40          40        40      112.00         6.563  voltage drop to yard-lights
    lathe        workshop        10  B16          15        16       52.00         8.213  voltage drop to lathe
    yard-lights  workshop         6  B6            5         6       46.00         9.118  voltage drop to yard-lights
    loft-heater  main           2.5  B16          14        16       18.17         6.899  heat
    hall-lights  main           1.5  B6            3         6       13.20         4.103  smallest size

    The worst drop is 9.118 V, at yard-lights. The limit is 9.2 V.

The limit can also be in volts, as in `--max-drop 9.2V`, and `--csv` prints the schedule as CSV. If the
tables lack a value or nothing fits, you get no schedule, and the runs at fault are named instead.

### Reading the schedule
"Rating" is the breaker's. "Capacity" is what the cable can carry once it's derated, which means
multiplied by its factors for heat and for grouping. "Total drop" is from the supply to the run's far
end. A capacity is printed rounded down and a drop rounded up, but the sizing itself rounds nothing.

"Decided by" is `fixed size` for a run whose size you gave. Otherwise it says why the next smaller size
in your table won't do:

| Decided by | The next smaller size |
|-|-|
| smallest size | doesn't exist |
| minimum size | is below the run's minimum, whatever else it would break |
| heat, grouping, or both | can't carry the lowest allowed breaker that's rated for the load, but would if it weren't derated. Each factor below 1 is named |
| load | can't carry the load, and wouldn't carry that breaker even if it weren't derated |
| breaker rating | carries the load but not that breaker, even if it weren't derated |
| coordination | carries that breaker, but not the higher one that coordination needs |
| voltage drop to X | would put outlet X over the limit |

Only a factor below 1 counts as derating, so a cable that isn't derated still has any factor above 1
that it gets for cold surroundings.

## The files
Every file is CSV in UTF-8, with a header row. Columns may be in any order, and extra ones are ignored.

| File | Each row gives | Columns |
|-|-|-|
| the runs | a run | `run`, `fed_from`, `length_m`, `load_a`, `method`, `ambient_c`, `bundled_with` |
| cables.csv | a size's capacity and drop, for one method of installing it | `method`, `size_mm2`, `capacity_a`, `mv_per_a_m` |
| temperature.csv | the factor for a range of temperatures | `method`, `from_c`, `to_c`, `factor` |
| grouping.csv | the factor for a range of bundle sizes | `method`, `from_bundled`, `to_bundled`, `factor` |
| breakers.csv | a breaker that you can use | `breaker`, `rating_a` |
| coordination.csv | two breakers of which the downstream one trips first | `upstream`, `downstream` |

- `fed_from` is another run, or `supply`. Rows may be in any order.
- `load_a` is the whole design current in that run.
- `bundled_with` counts the **other** cables, so it's 0 for a cable on its own. grouping.csv counts
  the same way, which is one less than most printed tables do.
- A run drops `load_a × length_m × mv_per_a_m` millivolts, so that figure has to include the return
  conductor. Use separate methods for other cable types, such as three-phase or aluminium.
- A row of factors covers its range, including both ends, and `*` as its method means every method.
  A run that no row covers, or that two rows give different factors, is refused. Nothing is
  interpolated.
- Two breakers coordinate only if that very pair is listed.

### Leaving a load blank
If a feeder's `load_a` is blank, its load is the sum of the loads of the runs fed directly from it, with
nothing rounded. A branch that's blank too counts as its own sum, to any depth. You get the same
schedule, refusals and warnings as if you had written that figure in, and it's printed with no mark.

A load that you write stands, even 0, and is what counts towards the run above it. That's how to allow
for diversity, where the branches don't all draw their loads at once. A feeder with less load than one
of its branches gets a warning, and is still sized as given.

A blank load on an outlet is a mistake, and isn't taken for 0, so write 0 for a spare. The `load_a`
column itself is required.

### Specifying cables and breakers
The runs file has four optional columns. A missing column or a blank cell restricts nothing.

| Column | The run has |
|-|-|
| `fixed_size_mm2` | exactly this size |
| `min_size_mm2`, `max_size_mm2` | a size within these, ends included. They needn't be sizes in your table |
| `allowed_breakers` | one of these breakers, as in `C16;C20`. Spaces around names, their order and repeats don't matter. A name with a `;` in it can't be listed |

A run is refused if its method has no size that it allows, if it lists a breaker that breakers.csv
lacks, or if none that it lists is rated for its load. Every other rule still applies to it. If its
cables are too weak, you're told the smallest size that would do, if any would.

### Adding a circuit to an existing board
Give each installed run its size and its breaker, and add a row for the new circuit. Leave the loads of
the feeders above it blank, and review any that you write. In example/added-circuit.csv, a small
building's kitchen gains a dishwasher:

    run,fed_from,length_m,load_a,method,ambient_c,bundled_with,fixed_size_mm2,min_size_mm2,max_size_mm2,allowed_breakers
    main,supply,15,100,clipped,30,0,25,,,M100
    kitchen,main,12,,clipped,30,0,10,,,C63
    oven,kitchen,8,28,conduit,30,0,6,,,B32
    counter,kitchen,14,19,conduit,30,2,4,,,B20
    dishwasher,kitchen,9,10,conduit,30,0,,2.5,6,B16;B20

Size it in the same way:

    tmp/main example/added-circuit.csv --tables example/tables --max-drop 9.2V

The kitchen's load is added up to 57 A, and the 100 A that's written for main stands. The installed runs
are checked under their new loads, and stay as they are:

    Run         Fed from  Size mm²  Breaker  Load A  Rating A  Capacity A  Total drop V  Decided by
    main        supply          25  M100        100       100      112.00         2.625  fixed size
    kitchen     main            10  C63          57        63       63.00         5.635  fixed size
    oven        kitchen          6  B32          28        32       38.00         7.270  fixed size
    counter     kitchen          4  B20          19        20       21.00         8.561  fixed size
    dishwasher  kitchen        2.5  B16          10        16       23.00         7.255  minimum size

    The worst drop is 8.561 V, at counter. The limit is 9.2 V.

If they no longer do, there's no schedule. With `--max-drop 8V`, you get:

    cable-schedule: there is no schedule, because:
      run counter: the drop from the supply is 8.561 V with the best allowed cables all the way, and the limit is 8 V; the size allowed for counter costs the most drop

## What goes unnoticed
Each of these can give you a wrong schedule with no warning, so check for them yourself.

- **A mistyped figure in a table is used as it stands.** You're only warned if it puts its row out of
  order.
- **A load that you write doesn't change when you add a circuit below it.** A feeder that's only below
  the sum of its branches, however far, gets no warning, since only you know the diversity.
- **A misspelled optional heading restricts nothing,** since it's taken for an extra column.
- **A misspelled method in cables.csv isn't a mistake,** since that file may have methods that no run
  uses. The row's size just isn't offered to the method that was meant.
- **A file that's cut short inside its last cell is read as it stands,** since its last line needs no
  line ending.
- **Ditto marks (`"`) can lose rows in one way.** If they start in the header and join every line to
  another, they can make a sound but wider table. It's read as one, since a real table can have that
  shape.

## What's proved and what's tested
The search for cables and breakers isn't proved, but every schedule is checked before it's printed. If
the search ever proposed one that failed the check, the program would crash and print none.

**These rules are proved,** for any files that are accepted. The check is proved to pass exactly when the
first four hold for every run.
- The run has a cable that cables.csv lists for its method, and no row for that method has a blank at a
  size that the run allows. Its size and its breaker are ones that its row allows.
- The run has the one heat factor and the one grouping factor that the tables give it. No row that covers
  it gives another, or a blank.
- Its breaker is in breakers.csv, and is listed as coordinating with the one above it. The breaker is rated
  for at least the load, and at most the cable's capacity after both factors.
- The drop from the supply to its far end is within the limit.
- No breaker is rated higher than the one above it, since no accepted pair is that way round.
- Each run has the figures, the restrictions and the feeder that its row gives. No row is left out or used
  twice, and no two rows name the same run.
- A load that you write is that run's load. A blank one is exactly the sum of the loads of the runs fed
  directly from it, and there's at least one such run.
- The cables, factors, breakers and coordinating pairs are exactly those that the rows give. Every row of
  factors is for `*`, or for a method that cables.csv or a run has.
- Looking up a factor finds it missing if no row covers the run, or a blank one does. Otherwise it finds
  the factor that all the covering rows agree on, or a conflict if they differ.
- The limit is exactly the volts given, or that percentage of `--voltage`. It's accepted exactly if it has
  its unit and is in range, and for a percentage, has a voltage.
- In the schedule's rows, a capacity is rounded down to 0.01 A, and a drop is rounded up to 1 mV.

The proofs start from the rows of your files, and end at the schedule that's about to be printed. The steps
at either end are only tested, so a bug there could get past every rule above. At the start, those are
taking the right files and options, splitting the CSV into rows and cells, and reading each cell. At the
end, they're printing all but the figures for capacity and drop, **including the size, the breaker and the
load.**

**Everything else is only tested.** A model tries every combination of cables and breakers on thousands of
buildings of up to five runs, many of them at the tightest limit that they can meet and just under it. They
have two methods, fractions, shuffled rows, blank cells, missing or conflicting factors, restricted runs,
blank loads, and tables in which larger isn't better. That model and other generated files test these rules:
- A schedule is found whenever an allowed one exists, with each run once and in order. Each breaker is the
  lowest that will do under those above it, and the cables use the least copper.
- Every cell of the CSV is right, including "Decided by" and the note on a raised breaker. The load or the
  breaker rating is blamed only if the smaller cable is refused without derating too.
- A refusal names exactly the runs at fault, with the right reasons and figures. Tables are refused for an
  unknown method or an upside-down pair only if they have one, and at the first such line.
- The warnings are the right ones, in the right words and order, and change no schedule or exit code.
- A blank load gives the same output, warnings and exit code as its sum written in.
- Blank optional columns change nothing, and nor do extra ones, unless they seem to hold a row.
- A fixed main costs the runs below it nothing but its own drop, even where the search approximates.
- Ditto marks lose no row, except where they turn the whole file into a wider table.
- The line numbers in mistakes and warnings are the file's own, whatever line breaks come before.

Examples test the reading of cells, the other mistakes in files, the table's layout and last line, the
wording of refusals and the exit codes. A script checks schedules of 50,000 runs, which take about a second
each, two refusals of that size, and the warnings on tables of 20,000 rows. To run it all, use
`stet prove --thorough` and then `stet test --thorough --scripts`.

## Fine points
NOTES.md has the rules that must always hold, and the smaller ones that aren't here.

### How it chooses
It only chooses what each run allows, and other runs make up for a restricted one, above or below it.

1. From the supply down, each run gets the lowest rated breaker that still leaves a way to finish
   everything below it. That may put a 5 A branch on 32 A, where a higher breaker on its feeder would
   allow 6 A.
2. Under those breakers, cables are enlarged for voltage drop wherever that uses the least copper
   (size × length) overall, be it one shared feeder or many branches. If a feeder's branches have
   more than 500 worthwhile combinations, it keeps a spread of them for speed, and may use more.
   In trials, that was under 0.2% on branching buildings of four levels. With 50 to 200 runs in series
   it was usually under 2% and at worst 8%, and with 1,000 it reached about 90%. Yours could be worse.

A run of fixed size that's fed from the supply costs the runs below it nothing but its own drop. They use
no more copper than if its length were 0 and its drop were taken off the limit.

When an outlet is refused for its drop, the message names the run on its path whose restriction costs the
most, and the nearest to the supply in a tie. The cost is load × length × the difference between the least
`mv_per_a_m` that the run allows and the least of its method, leaving out rows with a blank. If every cost
is 0, none is named.

### What the files may hold
- Numbers have at most four decimal places. Sizes, currents, lengths and drops go up to 1,000,000, and
  so does a load that's added up. A length or a load may be 0.
- A factor goes up to 2 for temperature, and up to 1 for grouping.
- A blank factor is like a dash in a printed table. A run that the row covers is refused for having
  no factor, whatever other rows give, and even if they conflict.
- A row of factors is a mistake if its method isn't `*`, and is in neither cables.csv nor the runs
  file. A row of cables.csv names its method even if it has a blank cell.
- A pair whose downstream breaker is rated higher is a mistake, even if no run would use it. Equal ratings
  are allowed, and so is a breaker paired with itself.
- In the optional columns, it's a mistake to have a size that cables.csv would refuse as a number, a
  minimum above the maximum, a fixed size outside either, an empty name in a list, or a column twice.
- Two `"` typed as ditto marks quote everything between them, which would lose a row. So in any file, a
  cell or heading is a mistake if it holds a line break, and at least as many commas as separate the
  header's columns. **A real note of that shape is refused too.**
- A table may not be a link to a file outside its folder. That's one cause of "access is denied".
  The folder itself may be a link.

### Slips in a table
A row that's out of order gets a warning, even if no run uses it. Equal figures are fine, and rows with a
blank are left out. The slip may be on either of the lines that the warning gives:

    warning: cables.csv, line 11: capacity_a is above that of the next larger size, on line 12
    warning: cables.csv, line 11: mv_per_a_m is below that of the next larger size, on line 12
    warning: temperature.csv, line 5: factor is above that of a lower range, on line 2

A row of cables.csv is compared with the next larger size of its method. A row of temperature.csv or
grouping.csv is compared with each whose range is wholly lower, where the methods match or either is `*`.
It gets one warning, which gives the first line with a smaller factor.

These come before any warnings on loads: cables, temperature and then grouping, each by line. They come
with a refusal too, but not with a mistake in a file.

### Options, output and exit codes
Giving `--max-drop`, `--voltage` or `--tables` twice is a mistake, even if the values agree.

With `--csv`, a name that could run as a formula gets a `'` in front, so `-W1` comes out as `'-W1`.
Names such as `1.10` and `01` are left as they are, and a spreadsheet may read them as numbers.

Refusals, mistakes and warnings go to standard error. The exit code is 0 for a schedule, 1 if the tables
lack a value or nothing fits, and 2 for a mistake in a file or an option. It's 3 if the output couldn't be
written, or 141 if it went to a pipe that was closed.
