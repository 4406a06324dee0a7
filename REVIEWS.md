# Reviews

## 2027-01-09, at b84ebe2
**No bug was found.**

### What I tried
- Some 160,000 questions in 2,900 random cities, against a slow search of my own: plain, with closures, with `--leaving-now` and with both. The cities had hubs, lines, ties, free rides, hundreds of rival routes and the largest amounts. Trips, marks, second lines and exit codes were all right, and shuffling the rows gave the same file.
- Some 22,000 more from files that the version 1 program packed. The answers were the same, ties included. Twin ranks in such a file behave as NOTES.md says.
- Odd fares, times, names, headings, line ends, notices and options, and the order of the refusals.
- The example's file in both versions, cut short at every byte and with each byte changed, and 1,500 kinds of damage to a 6 MB file. All were refused.
- Packing over the routes by links and pipes, a save that fails partway, the program piped into itself, and 1,500 questions while two packs replaced the file. No file was lost, and no answer was wrong.
- Speed at 4,000 ranks. In three made-up cities, none of 150 questions each took 0.1 s, even with `--leaving-now` and 100 closures.

### For the owner to decide
None of these breaks a rule as it's written, but each could hurt a rider.

1. **Ditto marks in an ignored column lose routes, with no warning.** By CSV's rules, the two marks below quote all that's between them, so T3 becomes part of T2's note. `pack` succeeds with "4 routes". Langa to Wynberg then lists only T5 at R45.00, and misses the R39.00 trip of 42 minutes. It takes a file typed by hand, as a spreadsheet would escape the marks. Should `pack` report a cell that runs over several lines?

       route,from,to,fare,minutes,notes
       T1,Langa,Athlone,10,10,weekdays
       T2,Athlone,Mowbray,10,12,"
       T3,Mowbray,Claremont,10,12,"
       T4,Claremont,Wynberg,9,8,
       T5,Langa,Wynberg,45,70,

2. **A notice that's cut short can close the wrong thing.** Take `route` and `T10` on two lines, cut after `T1`. It's accepted, and the example's Khayelitsha to Wynberg still sends the rider on T10. An answer never says what was closed. Should it?
3. **`--leaving-now` can't say which way the taxi is going.** If T1 leaves Langa for both Athlone and Nyanga, both lose their wait, as the ticket asks. A rider who sees the Athlone taxi fill is told that Nyanga takes 10 minutes by T1. It takes 35, and the T2 that takes 15 is dropped from the list. This would be usual at a stop in the middle of a route.
4. **A question can be slow,** as README.md says. Its line of 19 ranks with an extreme first step took 64 s for four choices. Closing the 1-cent routes in its line of 30 made P0 to P16 take 15 s. With ordinary fares, a grid of 3,969 ranks with up to three rivals for each step took 0.4 s from corner to corner, or 0.8 s with `--leaving-now`. A line of 1,000 ranks with a rival at one step in seven took 1.1 s from end to end, or 2.4 s. Does a grid count as an ordinary city, which gets a tenth of a second?
5. **A forged file can use up a cheap phone's memory,** as README.md says. One of 11 KB took 1.5 GB before it was refused. That matters if riders pass packed files around.
6. **Packing to standard output exits with 0 but gives a damaged file,** as NOTES.md says. Nobody finds out until a rider's question is refused.
