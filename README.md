# Where to Change Taxis

`taxis` works out which sequences of minibus taxi ranks are worth using between each pair of ranks, and packs them all into one small graph. A query needs only that file. It prints the choices that trade off fare, time and number of changes.

    $ stet build -o tmp/taxis
    $ tmp/taxis pack examples/cape-town.csv tmp/cape-town.taxis
    Found 264 transfer patterns among 15 ranks and 58 routes.
    Packed a graph of 206 edges into 1,719 bytes.
    $ tmp/taxis ask tmp/cape-town.taxis Khayelitsha Wynberg
    Khayelitsha to Wynberg: 3 choices

    R25.50, 65 min, 1 change (cheapest)
      Khayelitsha to Nyanga  T5   R12.50  15 min + 5 to fill
      Nyanga to Wynberg      T10  R13.00  30 min + 15 to fill

    R26.00, 75 min, direct (fewest changes)
      Khayelitsha to Wynberg  T4  R26.00  50 min + 25 to fill

    R30.00, 57 min, 1 change (quickest)
      Khayelitsha to Mitchells Plain  T3  R12.00  15 min + 5 to fill
      Mitchells Plain to Wynberg      T7  R18.00  30 min + 7 to fill

`tmp/taxis ranks tmp/cape-town.taxis` lists the ranks. The example's places are real, but its routes, fares and times are made up.

The exit code is 0 on success, 1 if no trip joins the two ranks, and 2 for a bad argument or file.

## Supplying routes
Routes are a CSV file in UTF-8. **Each row goes one way,** so a route that runs both ways takes two.

    route,from,to,fare,minutes,wait
    T5,Khayelitsha,Nyanga,12.50,15,5

`fare` is in rand, and `minutes` is the typical ride. `wait` is the typical number of minutes that the taxi takes to fill, and is 0 if it's blank or left out.

## How it works
1. src/search.stet finds the transfer patterns from each rank, as a tree that shares their beginnings. If fares and times are too large for it, src/plain_search.stet finds the same ones more slowly.
2. src/merge.stet joins the trees into one graph that shares their endings too, which src/graph.stet describes.
3. src/packer.stet writes that in three or four bits for each edge of a typical city. src/format.stet describes the format.
4. src/packed.stet reads the file once, through a small buffer. On the way it checks every byte, and walks the graph from the origin.
5. src/query.stet prices the patterns that reach the destination.

Files from before this format still open, by src/packed_v1.stet. Pack them again to get the quicker queries.

These are on four cores of a server. The first two are the made-up cities of test/large.sh, and the last is bench/region.py's, which bench/load.py times. The file grows roughly with the square of the number of ranks. About 0.6 ms of a query is the program starting.

| Ranks | Routes | Patterns | File | To pack | A query |
|-:|-:|-:|-:|-:|-:|
| 600 | 2,500 | 737,315 | 111 KB | 0.02 s, in 14 MB | 0.8 ms, in 3 MB |
| 3,000 | 12,498 | 22,613,741 | 2.0 MB | 0.3 s, in 29 MB | 1.0 ms, in 3 MB |
| 4,000 | 21,638 | 60,130,552 | 5.9 MB | 1.2 s, in 65 MB | 1.4 ms, in 3 MB |

## What's proved
Of the trips that a query finds, whatever the packed file holds:
- None is beaten or matched on fare, time and changes by another.
- Every leg is one of the routes that were read from the file, in its stated direction.
- Each starts at the origin and ends at the destination that the file's reader gave it, and each leg leaves from where the last one arrived.
- Its fare is exactly the sum of its legs' fares, and its time is the sum of their waits and rides.

Also, no bytes can crash the code that decodes a packed file's directory, walks its graph or reads its endings. In a file of the older format, none can crash or hang the code that opens it or decodes one of its nodes. And `pack` only saves once it has read the routes without a mistake, and checked that it isn't saving over them.

## What's only tested or checked
- That no worthwhile trip is missed is tested, against trying every trip in small towns and a plain search in a larger one.
- So is that the fast search and merge give the plain ones' patterns, in as few edges, and that both formats give the same trips, ties included.
- So are reading the CSV, that the file holds just the supplied routes, that a query is handed the right ranks and routes from it, finding a rank by its name, and printing the trips.
- So is that no file can hang a query, or crash the rest of it.
- So is that a crash or a failing disk leaves the old packed file or the new one.
- Damage to a packed file is caught by a checksum of all of it, each time that it's opened. That doesn't stop someone from forging one.
