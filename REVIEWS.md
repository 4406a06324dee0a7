# Reviews

## 2027-01-09, at b84ebe2
**No bug was found.**

### What I tried
- Some 160,000 questions in 2,900 random cities, against a slow search of my own: plain, with closures, with `--leaving-now` and with both. The cities had hubs, lines, ties, free rides, hundreds of rival routes and the largest amounts. Trips, marks, second lines and exit codes were all right, and shuffling the rows gave the same file.
- Some 22,000 more from files that the version 1 program packed. The answers were the same, ties included. Twin ranks in such a file behave as NOTES.md says.
- Odd fares, times, names, headings, line ends, notices and options, and the order of the refusals.
- The example's file in both versions, cut short at every byte and with each byte changed, and 1,500 kinds of damage to a 6 MB file. All were refused.
- Packing over the routes by links and pipes, a save that fails partway, the program piped into itself, and 1,500 questions while two packs replaced the file. No file was lost, and no answer was wrong.
- Speed at 4,000 ranks. In three made-up cities, none of 150 questions each took 0.1 s, even with `--leaving-now` and 100 closures.

### For the owner to decide
None of these breaks a rule as it's written, but each could hurt a rider.

1. **Ditto marks in an ignored column lose routes, with no warning.** By CSV's rules, the two marks below quote all that's between them, so T3 becomes part of T2's note. `pack` succeeds with "4 routes". Langa to Wynberg then lists only T5 at R45.00, and misses the R39.00 trip of 42 minutes. It takes a file typed by hand, as a spreadsheet would escape the marks. Should `pack` report a cell that runs over several lines?

       route,from,to,fare,minutes,notes
       T1,Langa,Athlone,10,10,weekdays
       T2,Athlone,Mowbray,10,12,"
       T3,Mowbray,Claremont,10,12,"
       T4,Claremont,Wynberg,9,8,
       T5,Langa,Wynberg,45,70,

2. **A notice that's cut short can close the wrong thing.** Take `route` and `T10` on two lines, cut after `T1`. It's accepted, and the example's Khayelitsha to Wynberg still sends the rider on T10. An answer never says what was closed. Should it?
3. **`--leaving-now` can't say which way the taxi is going.** If T1 leaves Langa for both Athlone and Nyanga, both lose their wait, as the ticket asks. A rider who sees the Athlone taxi fill is told that Nyanga takes 10 minutes by T1. It takes 35, and the T2 that takes 15 is dropped from the list. This would be usual at a stop in the middle of a route.
4. **A question can be slow,** as README.md says. Its line of 19 ranks with an extreme first step took 64 s for four choices. Closing the 1-cent routes in its line of 30 made P0 to P16 take 15 s. With ordinary fares, a grid of 3,969 ranks with up to three rivals for each step took 0.4 s from corner to corner, or 0.8 s with `--leaving-now`. A line of 1,000 ranks with a rival at one step in seven took 1.1 s from end to end, or 2.4 s. Does a grid count as an ordinary city, which gets a tenth of a second?
5. **A forged file can use up a cheap phone's memory,** as README.md says. One of 11 KB took 1.5 GB before it was refused. That matters if riders pass packed files around.
6. **Packing to standard output exits with 0 but gives a damaged file,** as NOTES.md says. Nobody finds out until a rider's question is refused.

## 2027-01-09, at 9962105
**No bug was found.** This review looked where the one above didn't.

### What I tried
- Some 18,000 questions in 16 large cities, against a slow search of my own: plain, with `--leaving-now`, and with closures too. They had up to 90,000 ranks or 359,400 routes. Among them were routes with stops partway, a hub that serves every rank, islands, a ring, flat fares, every row twice, long accented names and a placeholder fare of R9,999.99. Every trip and exit code was right.
- Some 170,000 more in 1,760 small cities, with amounts at the edge of what the fast search holds, and hubs with around 32, 64 and 128 neighbors. All were right.
- The time and memory that `pack` takes on those large cities, and on grids and lines. One core packs the same file as four.
- Stopping `pack` by a signal as it saves, 40 times. The old file or the new one was always left whole, and packing again left no stray file.
- Odd paths, mistyped and misplaced options, a closed or full standard output, a pipe that stalls inside the signature, and a packed file or a notice joined to itself. Each worked or was refused.

### For the owner to decide
These follow the six above. None breaks a rule as it's written.

7. **Closing one direction of a route leaves its stops partway open.** With these routes, take a notice with the row `T6,Mitchells Plain,Cape Town` under `route,from,to`. The rider is still sent from Mitchells Plain to Cape Town on T6, in two legs by Athlone, marked "cheapest, quickest". Likewise, `--closed-rank Athlone` still lists the direct T6, which stops there. Should README.md warn whoever writes a notice that each stretch needs its own row?

       route,from,to,fare,minutes,wait
       T6,Mitchells Plain,Cape Town,25,45,8
       T6,Mitchells Plain,Athlone,14,25,8
       T6,Athlone,Cape Town,13,20,5
       T7,Mitchells Plain,Cape Town,30,70,8

8. **Punctuation that looks the same splits a rank, with no warning,** as NOTES.md allows. `Bo-Kaap` with a hyphen, an en dash or a non-breaking hyphen (U+2011) is three ranks, and `Mitchell´s` with an acute accent isn't `Mitchell’s`. With two spellings in the rows below, A to B lists only the R50.00 taxi and misses the R10.00 trip. In a list where both rows have the dash and another has the hyphen, `--closed-rank Bo-Kaap` is accepted, and the rider is still told to change at Bo–Kaap. Should dashes match each other, or `pack` report names that differ only in punctuation?

       route,from,to,fare,minutes
       T1,A,Bo-Kaap,5,5
       T2,Bo–Kaap,B,5,5
       T3,A,B,50,50

9. **Packing can take minutes, and README.md only warns of slow questions.** Its table gives 1.2 s and 6 MB for 4,000 ranks, but that city has hubs. The cities below have none. They have about as many ranks, ordinary fares, and a rival at one step in seven. In the strip, one plain question took 6 s. README.md's line of rival routes, with 20 ranks and no 1-cent routes, hadn't packed after 40 s. Is 34 MB still small enough for a cheap phone?

   | City | To pack | File |
   |-|-:|-:|
   | Each rank joined to its five nearest | 26 s, in 490 MB | 34 MB |
   | A grid of 63 by 63 | 30 s, in 520 MB | 29 MB |
   | A strip of 400 by 10 | 238 s, in 1.5 GB | 39 MB |
   | A line | 115 s, in 170 MB | 0.3 MB |

10. **Stops partway can take a question past its tenth of a second.** 600 routes of up to 20 stops, with a row for each pair of stops, make 227,246 rows among 3,550 ranks. All 40 questions with a hundred closures took over 0.1 s, typically 0.21 s, and `--leaving-now` alone typically took 0.1 s. With 1,000 routes of 10 stops, all just made it. Is such a city ordinary?
11. **An invisible direction mark gets a whole notice refused.** With U+200E before `Nyanga`, as text copied from a chat can have, the message is "'rank' has a control character", and the rider can't see one. `--closed-rank` accepts the same text. Should a notice?
