# Reviews

## 2027-01-06, at 21e142a (after blank loads)
**No bug found.**

What I tried, all through the built program:
- 6,000 random buildings of up to seven runs, against a brute force written for this review. They had
  blank and zero loads, restrictions, shuffled rows, cold factors, and limits at and just under the
  tightest. It agreed on whether there's a schedule, the safety rules, the least copper, "Decided by",
  and the outlets and figures in refusals for drop. With the sums written in, each gave the same
  output, warnings and exit code.
- Deep buildings of 200 runs: all 4,139 "voltage drop to X" were true.
- Loads that look blank or like numbers (`-`, `NA`, `null`, a no-break space, `"1,5"`, `1e1`), blanks in
  a loop, sums of 1,000,000 A and just over, and extreme temperatures and counts.
- A byte order mark, CR LF, bare CR, UTF-16, short and long rows, stray quotes, a file twice over, a
  file cut short, empty tables, odd names, a pipe and a link.
- The 50,000-run buildings of test/large.py (under 3 s each), and 5,000 runs with 600 breakers and
  165,000 pairs (6 s).

### For the owner to decide
None of these breaks a stated rule, but each gives exit code 0 and no warning, and could hurt. They use
the example's tables, with `--max-drop 9.2V`.

1. **Two ditto marks typed in a notes column swallow a run.** By CSV's rules they quote one cell of two
   lines, so `b` is missing from the schedule, and `m` is added up to 19 A and gets 10 mm² and C40.
   Without them it's 47 A, 16 mm² and C63. One mark alone is refused, and marks that are quoted as a
   spreadsheet saves them are fine. Should a cell that holds what looks like a whole row get a warning?

       run,fed_from,length_m,load_a,method,ambient_c,bundled_with,note
       m,supply,5,,conduit,30,0,PVC
       a,m,5,19,conduit,30,0,"
       b,m,5,28,conduit,30,0,"

2. **A written load may be any distance below its branches' sum,** if no one branch is above it. A board
   written as 20 A over ten circuits of 16 A is sized for 20 A, and so is the blank main above it. The
   ticket asks that it stand, but a load that's out of date looks just like diversity. Should the sum
   be shown anywhere?
3. **An option that's given twice takes the later value.** `--max-drop 9V --max-drop 90V` sizes for
   90 V. The table's last line gives the limit, but `--csv` doesn't. Should it be a mistake?
4. **A file that's cut short in the last cell of a row is still valid CSV.** With `load_a` as the last
   column, `28` cut to `2` gets 1.5 mm² and B6, and its blank feeder is added up to 2 A. Should a last
   line with no line ending get a warning?

Two gaps that the owner has already settled behave as documented. The heading `fixed_size_mm²` restricts
nothing, and nor does `fixed_size_mm2` with a no-break space after it: a 28 A run that was meant to be
fixed at 1.5 mm² gets 6 mm², and no refusal. And `Conduit` on the 2.5 mm² row of cables.csv puts a 19 A
`conduit` run on 4 mm².

NOTES.md's open question stands: a blank load on a run that feeds nothing is refused, which is the safe side.
