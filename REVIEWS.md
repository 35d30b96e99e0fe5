# Reviews

## 2027-01-06, at 21e142a (after blank loads)
**No bug found.**

What I tried, all through the built program:
- 6,000 random buildings of up to seven runs, against a brute force written for this review. They had
  blank and zero loads, restrictions, shuffled rows, cold factors, and limits at and just under the
  tightest. It agreed on whether there's a schedule, the safety rules, the least copper, "Decided by",
  and the outlets and figures in refusals for drop. With the sums written in, each gave the same
  output, warnings and exit code.
- Deep buildings of 200 runs: all 4,139 "voltage drop to X" were true.
- Loads that look blank or like numbers (`-`, `NA`, `null`, a no-break space, `"1,5"`, `1e1`), blanks in
  a loop, sums of 1,000,000 A and just over, and extreme temperatures and counts.
- A byte order mark, CR LF, bare CR, UTF-16, short and long rows, stray quotes, a file twice over, a
  file cut short, empty tables, odd names, a pipe and a link.
- The 50,000-run buildings of test/large.py (under 3 s each), and 5,000 runs with 600 breakers and
  165,000 pairs (6 s).

### For the owner to decide
None of these breaks a stated rule, but each gives exit code 0 and no warning, and could hurt. They use
the example's tables, with `--max-drop 9.2V`.

1. **Two ditto marks typed in a notes column swallow a run.** By CSV's rules they quote one cell of two
   lines, so `b` is missing from the schedule, and `m` is added up to 19 A and gets 10 mm² and C40.
   Without them it's 47 A, 16 mm² and C63. One mark alone is refused, and marks that are quoted as a
   spreadsheet saves them are fine. Should a cell that holds what looks like a whole row get a warning?
   **Fixed: it's a mistake.**

       run,fed_from,length_m,load_a,method,ambient_c,bundled_with,note
       m,supply,5,,conduit,30,0,PVC
       a,m,5,19,conduit,30,0,"
       b,m,5,28,conduit,30,0,"

2. **A written load may be any distance below its branches' sum,** if no one branch is above it. A board
   written as 20 A over ten circuits of 16 A is sized for 20 A, and so is the blank main above it. The
   ticket asks that it stand, but a load that's out of date looks just like diversity. Should the sum
   be shown anywhere? **Closed: stays as built.**
3. **An option that's given twice takes the later value.** `--max-drop 9V --max-drop 90V` sizes for
   90 V. The table's last line gives the limit, but `--csv` doesn't. Should it be a mistake? **Fixed: it is.**
4. **A file that's cut short in the last cell of a row is still valid CSV.** With `load_a` as the last
   column, `28` cut to `2` gets 1.5 mm² and B6, and its blank feeder is added up to 2 A. Should a last
   line with no line ending get a warning? **Closed: stays as built.**

Two gaps that the owner has already settled behave as documented. The heading `fixed_size_mm²` restricts
nothing, and nor does `fixed_size_mm2` with a no-break space after it: a 28 A run that was meant to be
fixed at 1.5 mm² gets 6 mm², and no refusal. And `Conduit` on the 2.5 mm² row of cables.csv puts a 19 A
`conduit` run on 4 mm².

A blank load on a run that feeds nothing is refused, which is the safe side. NOTES.md had that as an open
question. **Closed: stays as built.**

## 2027-01-06, at b440d46 (a second look)
**One minor bug, in a message. No unsafe schedule and no false refusal found.**

What I tried, all through the built program, and chosen because the review above didn't:
- 1,500 random buildings of 8 to 80 runs, with restrictions and tables in which larger isn't better.
  All 883 refusals for coordination matched a model of NOTES.md's rules, word for word. All 600 schedules
  kept their sizes, breakers and figures with the rows shuffled, and when fed back in as fixed sizes
  and breakers.
- Headers after blank lines, and headings that are quoted, empty or on several lines. Names in other
  scripts or like formulas, odd lists of breakers, signs and fifth decimals, and each table's rows twice.
- Options in any order, odd limits, voltages and paths, a closed output, and the program piped into itself.
- 16,384 columns, a million empty rows, and 50,000 runs as a table, refused for coordination, or with
  8,000 rows of factors (3 s at most). 20,000 runs in series took 21 s.

### Bug (minor)
**A mistake is put on the wrong line if a heading that's read ends in a line break,** as a stray
Alt+Enter in a spreadsheet leaves it. With the example's tables and `--max-drop 9.2V`:

    run,fed_from,length_m,"load_a
    ",method,ambient_c,bundled_with
    a,supply,5,19,conduit,30,0
    b,supply,x,19,conduit,30,0

It should say line 4, where the `x` is, as it does when the break is in an extra column's heading. It
says `line 3: length_m: must be a number…`, and line 3 is a good row. The file is still refused. **Fixed.**

### For the owner to decide
These are gaps that README.md or NOTES.md names. Each gives exit code 0 and no warning. They use the
example's tables except as stated, `--max-drop 9.2V`, and unless stated, conduit at 30 °C, unbundled.

5. **A slip in a table can undersize a cable, even where the rows around it show the slip.** With
   `16.5` typed as `165` for 1.5 mm², a 28 A run of 5 m gets 1.5 mm² on B32, and not 6 mm². With `0.79`
   typed as `1.79`, a 19 A run of 3 m at 45 °C gets 1.5 mm², and not 4 mm². Should a capacity that falls
   with size, or a factor that rises with heat, get a warning? **Fixed: it does.**
6. **Nothing says when a schedule may not use the least copper.** Add the pair `B6,B6`. Take a 100 A main
   of 48 m, fixed at 25 mm², that feeds 100 runs of 2 m in series with loads of 5, 4.95 … 0.05 A, all
   clipped. Those runs get 5,788 mm²·m. Fixing the first 32 at 35 mm², the next 38 at 25 and the rest at
   16 is accepted, and uses 5,100. With 200 in series, sizes up to 630 mm² and a fixed feeder that took
   85% of the limit, they got 2.4 times what a greedy choice used. That's more than README.md's trials
   suggest, though up to 50 in series were within 6% of the greedy choice. Should it say when it approximates?
   **Fixed: a fixed main costs only its own drop.** The search may still approximate.
7. **A feeder's lowest breaker can cost its branches dearly.** With only the pairs `C40,B32` and `C50,B6`,
   a 35 A feeder of 5 m gets C40, and its 5 A branch of 20 m gets B32 and 6 mm². C50 would leave the
   feeder at 10 mm², and allow B6 and 1.5 mm². Listing B6 in `allowed_breakers` gets that, but nothing
   hints at it. **Closed: stays as built.**
