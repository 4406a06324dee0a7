# Where to Change Taxis

`taxis` works out which sequences of minibus taxi ranks are worth using between each pair of ranks, and packs them all into one small graph. A query needs only that file. It prints the choices that trade off fare, time and number of changes.

    $ stet build -o tmp/taxis
    $ tmp/taxis pack examples/cape-town.csv tmp/cape-town.taxis
    Found 264 transfer patterns among 15 ranks and 58 routes.
    Packed a graph of 206 edges into 1,719 bytes.
    $ tmp/taxis ask tmp/cape-town.taxis Khayelitsha Wynberg
    Khayelitsha to Wynberg: 3 choices

    R25.50, 65 min, 1 change (cheapest)
      Khayelitsha to Nyanga  T5   R12.50  15 min + 5 to fill
      Nyanga to Wynberg      T10  R13.00  30 min + 15 to fill

    R26.00, 75 min, direct (fewest changes)
      Khayelitsha to Wynberg  T4  R26.00  50 min + 25 to fill

    R30.00, 57 min, 1 change (quickest)
      Khayelitsha to Mitchells Plain  T3  R12.00  15 min + 5 to fill
      Mitchells Plain to Wynberg      T7  R18.00  30 min + 7 to fill

`tmp/taxis ranks tmp/cape-town.taxis` lists the ranks. The example's places are real, but its routes, fares and times are made up.

`pack` only replaces a file that's empty, or begins with the signature and version of a packed file of version 1 or 2. It refuses any other, and leaves it untouched.

It also refuses to pack to the file or pipe that standard output goes to, by whatever name, since its summary would damage the packed file. Likewise it refuses /dev/stderr if that goes to a file that isn't empty. A device, such as /dev/null, isn't refused for either reason.

The exit code is 0 on success, 1 if no trip joins the two ranks or one of them is closed, and 2 for a bad argument or file. It's 101 if the output can't be written, 141 if its pipe is closed, and 102 if memory runs out.

## When a taxi is about to leave
If you can see that a taxi is full but for your seat, name its route with `--leaving-now ROUTE`. A trip that begins with it has no wait on its first leg.

    $ tmp/taxis ask tmp/cape-town.taxis Khayelitsha Wynberg --leaving-now T4
    Khayelitsha to Wynberg: 2 choices

    R25.50, 65 min, 1 change (cheapest)
      Khayelitsha to Nyanga  T5   R12.50  15 min + 5 to fill
      Nyanga to Wynberg      T10  R13.00  30 min + 15 to fill

    R26.00, 50 min, direct (quickest, fewest changes)
      Khayelitsha to Wynberg  T4  R26.00  50 min

The choices, their order and their marks go by the times that are shown. So a trip may appear that usually isn't worth taking, or drop out, as the one by Mitchells Plain does here. Every later leg keeps its wait, even on a route of the same name, and fares don't change.

The option may be repeated. A name is matched as for `--closed-route`, and means every route of that name that leaves from your origin. An unknown name, or a route that doesn't leave from there, gives exit 2 and no answer.

It may be mixed with closures. The usual choices are then those listed with the same `--leaving-now` and no closures.

## When ranks and routes are closed
Tell `ask` what's closed, and it lists the trips that are worth taking on the rest. The packed file that you have will do.

    $ tmp/taxis ask tmp/cape-town.taxis Delft Wynberg --closed-rank Nyanga
    Delft to Wynberg: 2 choices
    Usual choices ruled out: 1 of 1.

    R41.00, 104 min, 1 change (cheapest, fewest changes)
      Delft to Cape Town    T29  R24.00  40 min + 15 to fill
      Cape Town to Wynberg  T21  R17.00  45 min + 4 to fill

    R54.00, 99 min, 3 changes (quickest)
      Delft to Cape Town    T29  R24.00  40 min + 15 to fill
      Cape Town to Mowbray  T18  R11.00  15 min + 3 to fill
      Mowbray to Claremont  T19  R10.00  12 min + 3 to fill
      Claremont to Wynberg  T20   R9.00  8 min + 3 to fill

These options may be repeated, and mixed in any order:
- `--closed-rank NAME`: no trip starts, ends or changes there.
- `--closed-route NAME` closes every route of that name, both ways. `t1` closes T1, but not T1 Express.
- `--closures FILE` reads a notice, which riders can pass around.

A notice is a CSV, read by the same rules as a list of routes, except that it ignores every invisible character, even the marks of writing direction that come with text from a chat. It has any of these four columns, and no others:

    rank,route,from,to
    Nyanga,,,
    ,T6,Mitchells Plain,Cape Town
    ,,Langa,Athlone

A row with a rank closes it, and mustn't fill any other cell. Any other row closes each route that matches all of its filled cells. So T6 still runs the other way, and nothing goes straight from Langa to Athlone. A row of blank cells is skipped, and headings alone close nothing.

**If you write a notice, mind the stops partway.** A list of routes doesn't say which of its rows are parts of which, and `ask` doesn't guess. Say that T6 has a row from Mitchells Plain to Cape Town, and two more for its stretches to and from Athlone.
- **Closing a route from end to end leaves its stretches open.** With only `T6,Mitchells Plain,Cape Town`, riders are still sent on T6, in two legs by Athlone.
- **Closing a rank leaves open the routes that only stop there on the way.** With Athlone closed, riders are still sent on the direct T6. If it can't get through, close it too.

To close one direction, give each of its stretches a row:

    route,from,to
    T6,Mitchells Plain,Cape Town
    T6,Mitchells Plain,Athlone
    T6,Athlone,Cape Town

Each usual choice that's still open stays on the list, leg for leg. If they all are, or there was none, the answer is as usual. Otherwise its second line says how many were ruled out, even if no trip is left. If your origin or destination is closed, the whole answer is `Nyanga is closed.`

An unknown name, a row that matches no route, any other mistake and a notice that can't be read all give exit 2 and no answer. A mistake in a notice names its file and line.

## Supplying routes
Routes are a CSV file in UTF-8. **Each row goes one way,** so a route that runs both ways takes two.

    route,from,to,fare,minutes,wait
    T5,Khayelitsha,Nyanga,12.50,15,5

`fare` is in rand, and `minutes` is the typical ride. `wait` is the typical number of minutes that the taxi takes to fill, and is 0 if it's blank or left out. Any other column is ignored, and after its summary `pack` prints a line for each, from left to right:

    Ignored column 6, 'waits'.

A cell in quote marks may run over several lines, as a spreadsheet's notes do. But so does a `"` that's typed as a ditto mark: it takes in everything up to the next one, and the routes on those lines are lost. So for each row that takes up several lines, even the headings, `pack` then prints a line, from top to bottom. The exit code is still 0.

    Lines 3 to 4 were read as one row. Check their quote marks.

Case, apostrophes and the kind of dash don't matter in a name. So `Mitchell's Plain`, `Mitchell´s Plain` and `mitchells plain` are one rank, and so are `Bo-Kaap` and `Bo–Kaap`. **Other punctuation tells ranks apart, and a dash isn't a space,** so `Bo Kaap` is another rank.

A file from an older program may have two such spellings as separate ranks. Each is found by its own spelling, a closure closes both, and packing again joins them.

## How it works
1. src/search.stet finds the transfer patterns from each rank, as a tree that shares their beginnings. If fares and times are too large for it, src/plain_search.stet finds the same ones more slowly.
2. src/merge.stet joins the trees into one graph that shares their endings too, which src/graph.stet describes.
3. src/packer.stet writes that in three or four bits for each edge of a typical city. src/format.stet describes the format.
4. src/packed.stet reads the file once, through a small buffer. On the way it checks every byte, and walks the graph from the origin. src/packed_routes.stet keeps the routes that the question needs.
5. src/query.stet prices the patterns that reach the destination, working backward from it. If the choices pile up, it finds a few good trips first, and src/yardsticks.stet drops what those are sure to beat.

With closures, a question keeps all of the file's routes, and src/closures.stet picks out the open ones. If a usual choice is ruled out, src/advice.stet has src/detours.stet search those, steered by src/bounds.stet.

With `--leaving-now`, a question keeps all the routes too, and src/departures.stet takes the wait off the named ones from the origin. The graph was packed for the usual waits, so src/advice.stet adds what the same search finds.

Files from before this format still open, by src/packed_v1.stet. Pack them again to get the quicker queries.

These are on four cores of a server. The first two are the made-up cities of test/large.sh, and the last is bench/region.py's, which bench/load.py times. The file grows roughly with the square of the number of ranks. About 0.6 ms of a query is the program starting.

| Ranks | Routes | Patterns | File | To pack | A query |
|-:|-:|-:|-:|-:|-:|
| 600 | 2,500 | 737,315 | 111 KB | 0.02 s, in 14 MB | 0.8 ms, in 3 MB |
| 3,000 | 12,498 | 22,613,741 | 2.0 MB | 0.3 s, in 29 MB | 1.0 ms, in 3 MB |
| 4,000 | 21,638 | 60,130,552 | 5.9 MB | 1.2 s, in 65 MB | 1.4 ms, in 3 MB |

With a hundred closures, a question in the last city takes about 22 ms, or 30 ms from a file of the older format. With `--leaving-now` it takes about 10 ms, and adding that to closures costs about 2 ms.

## What can be slow
A pattern has only ranks, so a question tries the rival routes along it again. It's never refused for what that costs. Take a line of ranks where step i has one route of 2^i cents and no minutes, and one that's the reverse, so that no mix of them beats another. If ranks that are farther apart also have a route of 1 cent, there are two choices, and they take about 0.01 s with 19 ranks or 30. These valid lists can still be slow:
- **Those whose answers have very many choices.** The time grows with the square of their number. Without the 1-cent routes, 16 ranks have 32,768 choices, which take about 8 s.
- **Those where very many mixes are beaten, but that can't be seen early.** The end of a trip is only dropped if one of the few good trips would beat it even after the cheapest, the quickest and the most direct beginning, all at once. That fails if the few miss the trip that beats it, or if the beginning has extreme trade-offs too. Put a step of either R10,000 or a million minutes before the line of 19, and its four choices take about three minutes. Each further rank makes that about four times as long.

Ordinary fares and times make few such mixes. In a grid of 625 ranks with up to three rivals for each step, the 513 choices from corner to corner take about 0.3 s.

**With closures,** a question first works out its usual answer, so it can be slow in the same ways. So can its search, if closing a shortcut leaves very many mixes unbeaten. In a plain grid of 4,000 ranks, it typically takes 35 ms, but the 345 choices from corner to corner take about 0.35 s. At 4,000 ranks, each closure takes up to 0.2 ms to match.

**With `--leaving-now`,** a question always runs that search, and runs it again if a closure rules out a usual choice. In the grid it typically takes 20 ms, but corner to corner takes about a fifth longer than with closures, or nearly twice as long with both. A trip of 3,999 legs takes about 0.15 s.

**A file that's forged on purpose can be slow, or use up memory.** One of 11 KB can take 1.8 GB before its checksum is known, and one of 300 KB can take 11 s.

## What's proved
**What a rider reads,** from a file of either format, whatever it holds:
- The answer is for the two ranks that were named. Which spellings are one name is only tested.
- No trip is beaten or matched on fare, time and changes by another on the list.
- Each starts at the origin and ends at the destination, and each leg leaves from where the last one arrived.
- Every leg is one of the routes that were read from the file, in its stated direction.
- The fare that's printed is exactly the sum of the legs' fares, the time is the sum of their waits and rides, and the changes are one fewer than the legs.
- Every choice is printed once, cheapest first. Each leg's cells have its own ranks, route, fare and times. Lining the cells up in columns, and marks such as "cheapest", are only tested.

**From the CSV to the query:**
- Sorting the rows loses no route and makes none up, and each keeps its two ranks. Reading the rows is only tested.
- The file that `pack` saves holds just those ranks' names and those routes. src/contents.stet says what that means, in bytes.
- If a query reads those bytes, the ranks and routes that it works with are those same ones, with the same directions, fares and times. It has every route between two of its ranks. For the older format, that's only tested.

**That no better trip is missed** is proved of the first and last stages. Those between are only tested, so the rule as a whole isn't proved.
- However a rider could go, one of the plain search's patterns does at least as well on all three measures. But most cities use the fast search.
- In the fast search, a word holds a fare and a time exactly, and adding a ride adds both exactly. A round gives up just when one of its trips doesn't fit. A rank's front takes and drops just the costs that it should. Which rides it tries, and the tree that it makes, are only tested.
- However a rider could go along the patterns that a query is handed, a listed trip is at least as good.

**With closures or `--leaving-now`,** all that's under "What a rider reads" holds too, by the times that are shown. No file is written, and the search can't crash, short of a trip of a billion legs. That it ends is only tested.

Here, a route is *open* if it was read from the file and no closure applies to it. A file of the current format gives all of its routes when it's asked to. These steps are only tested:
- That `ask` asks for all the routes, and that the usual answer is the same when it does.
- That every row of every notice becomes a closure, and that a mistake in one stops the question.
- That nothing is closed unless the rider named it.
- That reading and matching closures can't crash.

For closures:
- No trip uses a rank or a route that a closure names. Every `--closed-rank` and `--closed-route` counts, and no answer is given if one matches nothing.
- The answer says that a rank is closed just if the origin or the destination is, and names the origin if both are.
- If every usual choice is open, the answer is the usual one. So closing something that none of them uses never changes the trips.
- If a usual choice is ruled out, the two numbers for the second line are right, and no better trip on the open routes is missed. If none is ruled out, missing no trip rests on the usual answer, as above.

For `--leaving-now`:
- Only the first leg ever loses its wait, and it does just if its route was named. No other fare or time changes.
- No better trip on the open routes is missed, whether or not anything is closed.
- With closures, the usual choices are those for the same taxis leaving.
- No answer is given unless every name is that of a route from the origin, and no such name is refused. Which refusal a bad name gets is only tested.

**Damage:**
- No trips or ranks come from a file until it has been read to its end, and its checksum is right. In the current format, no file passes with one byte changed. If that byte is its version, it goes to the other format's reader, and its refusal there is only tested. Greater damage is left to CRC-32's odds, and a checksum doesn't stop someone from forging a file.
- No bytes can crash the code that reads a file of either format, prices its patterns or words the answer. The exceptions are a trip of a billion legs, and four billion nodes in a file of the older format. Opening the file and printing, in src/main.stet, are only tested.
- That code always ends, which is proved with the file's bytes in memory, since a disk or a pipe can stall. There's no limit on its time or memory, and the proofs take it that memory doesn't run out. A small file can use up either, as "What can be slow" says.

**`pack` only saves** once it has read the routes without a mistake, and checked that it isn't saving over them. The place that it saves to must also have passed its latest checks. What those let through is only tested: an empty or a packed file, or something that isn't a file, but never the file or pipe of standard output. It only reports success once it has saved the file that was named.

## What's only tested
- That the fast search and the merge give the plain ones' patterns, in as few edges, and that the file's graph gives those patterns back.
- That no worthwhile trip is missed from end to end. Small towns are checked against trying every trip. test/model.py checks what the built program prints against a slow search of the CSV, in cities of up to 4,000 ranks.
- That dropping beaten choices early changes no trip, ties included, and that it makes the line of rival routes quick.
- That a usual choice that's open wins its ties, that the order of the closures decides no other, and that a hundred closures take under a tenth of a second. test/model.py checks the built program's answers with closures too.
- That `--leaving-now` takes under a tenth of a second, and that naming a taxi that's of no use changes no tie. Its answers are checked against trying every trip in small towns, and by test/model.py.
- That both formats give the same trips, ties included.
- That a good CSV or packed file is accepted, and that `pack` ends without crashing.
- Reading the CSV's rows, reporting each column that's ignored and each row that takes up several lines, the columns and marks of an answer, the names that are suggested, the wording of mistakes and of an answer's second line, and what `ranks` lists.
- That a file which isn't a packed one is refused from its first bytes. It's proved that a signature is checked before a file is held whole, but not whose.
- That the file opens whenever `pack` succeeds, even if one of its streams has that file open, which test/outputs.py tries.
- That a crash or a failing disk leaves the old packed file or the new one.
