# Where to Change Taxis

`taxis` tells a rider where to change minibus taxis. A *rank* is a place where taxis wait for passengers, and a *route* takes them from one rank to another. Cape Town's taxis leave when they fill and have no timetable, so what a rider needs to know is which routes to take, and at which ranks to change.

There are two steps. Someone who has a list of the routes runs `pack` once, which works out the ways that are worth going between every two ranks, and saves them in a file that's small enough for a cheap phone. A rider then needs only that file to `ask` the way.

## Trying it
Run these from the top of the project. The example's places are real, but its routes, fares and times are made up.

    $ stet build -o tmp/taxis
    $ tmp/taxis pack examples/cape-town.csv tmp/cape-town.taxis
    Found 264 transfer patterns among 15 ranks and 58 routes.
    Packed a graph of 206 edges into 1,719 bytes.
    $ tmp/taxis ask tmp/cape-town.taxis Khayelitsha Wynberg
    Khayelitsha to Wynberg: 3 choices

    R25.50, 65 min, 1 change (cheapest)
      Khayelitsha to Nyanga  T5   R12.50  15 min + 5 to fill
      Nyanga to Wynberg      T10  R13.00  30 min + 15 to fill

    R26.00, 75 min, direct (fewest changes)
      Khayelitsha to Wynberg  T4  R26.00  50 min + 25 to fill

    R30.00, 57 min, 1 change (quickest)
      Khayelitsha to Mitchells Plain  T3  R12.00  15 min + 5 to fill
      Mitchells Plain to Wynberg      T7  R18.00  30 min + 7 to fill

The answer lists the trips that trade off fare, time and number of changes, cheapest first. A trip is left out if another is at least as good on all three. Each line of a trip is a *leg*, which is a ride in one taxi. It shows the route, the fare in rand, the ride and the wait for the taxi to fill. A trip's time counts every ride and every wait, even the first.

`tmp/taxis ranks tmp/cape-town.taxis` lists the ranks.

## Supplying routes
You give `pack` the routes as a CSV file in UTF-8. **Each row goes one way, from one rank to one other.** So a route that runs both ways takes two rows, and a stop partway needs rows of its own.

    route,from,to,fare,minutes,wait
    T5,Khayelitsha,Nyanga,12.50,15,5

`fare` is in rand, and `minutes` is the typical ride. `wait` is the typical number of minutes that the taxi takes to fill, and is 0 if it's blank or left out. Any other column is ignored, and after its summary `pack` prints a line for each, from left to right:

    Ignored column 6, 'waits'.

A cell in quote marks may run over several lines, as a spreadsheet's notes do. But so does a `"` that's typed as a ditto mark: it takes in everything up to the next one, and the routes on those lines are lost. So for each row that takes up several lines, even the headings, `pack` then prints a line, from top to bottom. The exit code is still 0.

    Lines 3 to 4 were read as one row. Check their quote marks.

Case, apostrophes and the kind of dash don't matter in a name. So `Mitchell's Plain`, `Mitchell´s Plain` and `mitchells plain` are one rank, and so are `Bo-Kaap` and `Bo–Kaap`. **Other punctuation tells ranks apart, and a dash isn't a space,** so `Bo Kaap` is another rank. [NOTES.md](NOTES.md) has the finer rules of names, lists and notices.

## When a taxi is about to leave
If you can see that a taxi is full but for your seat, name its route with `--leaving-now ROUTE`. A trip that begins with it has no wait on its first leg.

    $ tmp/taxis ask tmp/cape-town.taxis Khayelitsha Wynberg --leaving-now T4
    Khayelitsha to Wynberg: 2 choices

    R25.50, 65 min, 1 change (cheapest)
      Khayelitsha to Nyanga  T5   R12.50  15 min + 5 to fill
      Nyanga to Wynberg      T10  R13.00  30 min + 15 to fill

    R26.00, 50 min, direct (quickest, fewest changes)
      Khayelitsha to Wynberg  T4  R26.00  50 min

The choices, their order and their marks go by the times that are shown. So a trip may appear that usually isn't worth taking, or drop out, as the one by Mitchells Plain does here. Every later leg keeps its wait, even on a route of the same name, and fares don't change.

The option may be repeated. A name is matched as for `--closed-route`, and means every route of that name that leaves from your origin. An unknown name, or a route that doesn't leave from there, gives exit 2 and no answer.

**The option can't tell which way a taxi is going.** If T1 leaves your rank in both directions, both lose their wait, though you only saw one of them fill. The answer may then favor a taxi that isn't about to leave.

It may be mixed with closures, which the next section explains. The usual choices are then those listed with the same `--leaving-now` and no closures.

## When ranks and routes are closed
Tell `ask` what's closed, and it lists the trips that are worth taking on the rest. The packed file that you have will do.

    $ tmp/taxis ask tmp/cape-town.taxis Delft Wynberg --closed-rank Nyanga
    Delft to Wynberg: 2 choices
    Usual choices ruled out: 1 of 1.

    R41.00, 104 min, 1 change (cheapest, fewest changes)
      Delft to Cape Town    T29  R24.00  40 min + 15 to fill
      Cape Town to Wynberg  T21  R17.00  45 min + 4 to fill

    R54.00, 99 min, 3 changes (quickest)
      Delft to Cape Town    T29  R24.00  40 min + 15 to fill
      Cape Town to Mowbray  T18  R11.00  15 min + 3 to fill
      Mowbray to Claremont  T19  R10.00  12 min + 3 to fill
      Claremont to Wynberg  T20   R9.00  8 min + 3 to fill

These options may be repeated, and mixed in any order:
- `--closed-rank NAME` closes a rank, so that no trip starts, ends or changes there.
- `--closed-route NAME` closes every route of that name, both ways. `t1` closes T1, but not T1 Express.
- `--closures FILE` reads a notice, which riders can pass around.

A notice is a CSV, read by the same rules as a list of routes, except that it ignores every invisible character, even the marks of writing direction that come with text from a chat. It has any of these four columns, and no others:

    rank,route,from,to
    Nyanga,,,
    ,T6,Mitchells Plain,Cape Town
    ,,Langa,Athlone

A row with a rank closes it, and mustn't fill any other cell. Any other row closes each route that matches all of its filled cells. So T6 still runs the other way, and nothing goes straight from Langa to Athlone. A row of blank cells is skipped, and headings alone close nothing.

**If you write a notice, mind the stops partway.** A list of routes doesn't say which of its rows are parts of which, and `ask` doesn't guess. Say that T6 has a row from Mitchells Plain to Cape Town, and two more for its stretches to and from Athlone.
- **Closing a route from end to end leaves its stretches open.** With only `T6,Mitchells Plain,Cape Town`, riders are still sent on T6, in two legs by Athlone.
- **Closing a rank leaves open the routes that only stop there on the way.** With Athlone closed, riders are still sent on the direct T6. If it can't get through, close it too.

To close one direction, give each of its stretches a row:

    route,from,to
    T6,Mitchells Plain,Cape Town
    T6,Mitchells Plain,Athlone
    T6,Athlone,Cape Town

The *usual choices* are those that you'd get with nothing closed. Each that's still open stays on the list, leg for leg. If they all are, or there was none, the answer is as usual. Otherwise its second line says how many were ruled out, even if no trip is left. If your origin or destination is closed, the whole answer is `Nyanga is closed.`

**An answer doesn't list what was closed,** so a notice that's cut short can close the wrong route unnoticed. If it ends at `T1` in the middle of `T10`, it closes T1 and leaves T10 open.

An unknown name, a row that matches no route, any other mistake and a notice that can't be read all give exit 2 and no answer. A mistake in a notice names its file and line.

## Where `pack` saves
`pack` only replaces a file that's empty, or begins with the signature and version of a packed file of version 1 or 2. It refuses any other, and leaves it untouched.

It also refuses to pack to the file or pipe that standard output goes to, by whatever name, since its summary would damage the packed file. Likewise it refuses /dev/stderr if that goes to a file that isn't empty. A device, such as /dev/null, isn't refused for either reason.

## Exit codes
The exit code is 0 on success, 1 if no trip joins the two ranks or one of them is closed, and 2 for a bad argument or file. It's 101 if the output can't be written, 141 if its pipe is closed, and 102 if memory runs out.

## How it works
A *transfer pattern* is a sequence of ranks that's worth using: where you start, each rank where you change, and where you end. `pack` finds them all ahead of time, so that a question only has to work out the fares and times along a few.

1. src/route_list.stet reads the routes, and src/search.stet finds the patterns from each rank, as a tree that shares their beginnings. If fares and times are too large for that fast search, src/plain_search.stet finds the same ones more slowly.
2. src/merge.stet joins the trees into one graph that shares their endings too, which src/graph.stet describes.
3. src/packer.stet writes that in three or four bits for each edge of a typical city. src/format.stet describes the format.
4. src/packed.stet reads the file once, through a small buffer. On the way it checks every byte, and walks the graph from the origin. src/packed_routes.stet keeps the routes that the question needs.
5. src/query.stet prices the patterns that reach the destination, working backward from it. If the choices pile up, it finds a few good trips first, and src/yardsticks.stet drops what those are sure to beat.

With closures, a question keeps all of the file's routes, and src/closures.stet picks out the open ones. If a usual choice is ruled out, src/advice.stet has src/detours.stet search those, steered by src/bounds.stet.

With `--leaving-now`, a question keeps all the routes too, and src/departures.stet takes the wait off the named ones from the origin. The graph was packed for the usual waits, so src/advice.stet adds what the same search finds.

Files from before this format still open, by src/packed_v1.stet. Pack them again to get quicker answers.

## Size and speed
These made-up cities have hubs, which are a few ranks that most trips pass through. The first two are from test/large.sh, and the last is from bench/region.py, which bench/load.py times. The times are on four cores of a server. The file grows roughly with the square of the number of ranks. About 0.6 ms of a question is the program starting.

| Ranks | Routes | Patterns | File | To pack | A question |
|-:|-:|-:|-:|-:|-:|
| 600 | 2,500 | 737,315 | 111 KB | 0.02 s, in 14 MB | 0.8 ms, in 3 MB |
| 3,000 | 12,498 | 22,613,741 | 2.0 MB | 0.3 s, in 29 MB | 1.0 ms, in 3 MB |
| 4,000 | 21,638 | 60,130,552 | 5.9 MB | 1.2 s, in 65 MB | 1.4 ms, in 3 MB |

With a hundred closures, a question in the last city takes about 22 ms, or 30 ms from a file of the older format. With `--leaving-now` it takes about 10 ms, and adding that to closures costs about 2 ms.

## What can be slow
**A city without hubs can take minutes to pack, and gives a much larger file.** With about 4,000 ranks, a grid of 63 by 63 took 30 s and gave 29 MB. A strip of 400 by 10 took four minutes and 1.5 GB of memory, and gave 39 MB.

**Very many stops partway can take a question with closures past a tenth of a second.** If 600 routes of up to 20 stops have a row for each pair of stops, there are about 227,000 rows, and a question with a hundred closures typically takes 0.2 s.

**Rival routes can make a question slow.** Routes are *rivals* if they go between the same two ranks. A pattern has only ranks, so a question tries the rivals along it again. It's never refused for what that costs. Take a line of ranks where step i has one route of 2^i cents and no minutes, and one that's the reverse, so that no mix of them beats another. If ranks that are farther apart also have a route of 1 cent, there are two choices, and they take about 0.01 s with 19 ranks or 30. These valid lists can still be slow:
- **Those whose answers have very many choices.** The time grows with the square of their number. Without the 1-cent routes, 16 ranks have 32,768 choices, which take about 8 s.
- **Those where very many mixes are beaten, but that can't be seen early.** The end of a trip is only dropped if one of the few good trips that are found first would beat it even after the cheapest, the quickest and the most direct beginning, all at once. That fails if the few miss the trip that beats it, or if the beginning has extreme trade-offs too. Put a step of either R10,000 or a million minutes before the line of 19, and its four choices take about three minutes. Each further rank makes that about four times as long.

Ordinary fares and times make few such mixes. In a grid of 625 ranks with up to three rivals for each step, the 513 choices from corner to corner take about 0.3 s.

**With closures,** a question first works out its usual answer, so it can be slow in the same ways. So can its search, if closing a shortcut leaves very many mixes unbeaten. In a plain grid of 4,000 ranks, it typically takes 35 ms, but the 345 choices from corner to corner take about 0.35 s. At 4,000 ranks, each closure takes up to 0.2 ms to match.

**With `--leaving-now`,** a question always runs that search, and runs it again if a closure rules out a usual choice. In the grid it typically takes 20 ms, but corner to corner takes about a fifth longer than with closures, or nearly twice as long with both. A trip of 3,999 legs takes about 0.15 s.

**A file that's forged on purpose can be slow, or use up memory.** One of 11 KB can take 1.8 GB before its checksum is known, and one of 300 KB can take 11 s.

## What's proved
`stet prove` shows that these hold for every input. They say nothing of the steps under "What's only tested", which include reading the rows of a CSV, deciding which spellings are one name, and lining an answer up in columns.

**Every answer,** from a packed file of either version, whatever it holds:
- The answer is for the two ranks that were named.
- No trip is beaten or matched on fare, time and changes by another on the list.
- Each trip starts at the origin and ends at the destination, and each leg leaves from where the last one arrived.
- Every leg is one of the routes that were read from the file, in its stated direction. Only `--leaving-now` changes anything about it, as below.
- The fare that's printed is exactly the sum of the legs' fares, the time is the sum of their waits and rides, and the changes are one fewer than the legs.
- Every choice is printed once, cheapest first, and each leg is given its own ranks, route, fare and times.

**Packing:**
- Once the rows have been read, no route is lost or made up, and each keeps its two ranks. The file that's saved holds just those ranks and routes.
- A question that reads that file works with those same ranks and routes, with the same directions, fares and times. It has every route between two of the ranks that it uses.
- Nothing is saved until the routes have been read without a mistake, and the place to save to has passed its latest checks. It has also been checked that it isn't the list of routes.
- `pack` only reports success once it has saved the file that was named.

**Missing no better trip** is proved of some of the steps, but not from end to end:
- However a rider could go, one of the patterns that the slower search finds does at least as well on all three measures.
- The fast search, which most cities use, adds up each trip's fare and time exactly. Once it has started, it gives up just when a trip that it has found costs too much for it to hold. It keeps a new fare and time at a rank just if none that it has there is as good, and drops just those that the new one beats.
- However a rider could go along the patterns that a question gets from the file, a listed trip is at least as good.

**With closures,** where a route is *open* if it was read from the file and no closure applies to it:
- No trip uses a rank or a route that a closure names. Every `--closed-rank` and `--closed-route` counts, and no answer is given if one matches nothing.
- The answer says that a rank is closed just if the origin or the destination is, and names the origin if both are.
- If every usual choice is open, the answer is the usual one. So closing something that none of them uses never changes the trips.
- If a usual choice is ruled out, the two numbers for the second line are right, and no better trip on the open routes is missed.

**With `--leaving-now`:**
- Only the first leg ever loses its wait, and it does just if its route was named. No other fare or time changes.
- No better trip on the open routes is missed, whether or not anything is closed.
- With closures, the usual choices are those for the same taxis leaving.
- No answer is given unless every name is that of a route from the origin, and no such name is refused.

With either kind of option, no file is written, and the search can't crash, short of a trip of a billion legs. A file of the current version gives all of its routes when it's asked to.

**Damaged files:**
- No trips or ranks come from a file until it has been read to its end, and its checksum is right. The current version's reader passes no file that has had one byte changed. Greater damage is left to CRC-32's odds, and a checksum doesn't stop someone from forging a file.
- `ask` and `ranks` don't hold a packed file whole in memory until they've checked its first bytes.
- No bytes can crash the code that decodes a file of either version, works out its trips or words the answer. The exceptions are a trip of a billion legs, and four billion nodes in the graph of an older file.
- That code always ends, which is proved with the file's bytes in memory, since a disk or a pipe can stall. There's no limit on its time or memory, and the proofs take it that memory doesn't run out. A small file can use up either, as "What can be slow" says.

## What's only tested
`stet test --scripts` tries these on examples and on generated inputs.

**Finding the best trips:**
- No worthwhile trip is missed from end to end. Small towns are checked against trying every trip. test/model.py checks what the built program prints against a slow search of the CSV, in cities of up to 4,000 ranks, and with closures and `--leaving-now` too.
- The fast search finds the same patterns as the slower one. Merging them loses none and uses as few edges as it can, and the packed file gives them back.
- Dropping beaten choices early changes no trip, ties included, and makes the line of rival routes quick.
- A file of the older version gives back the routes that were packed, and the same trips as the current version, ties included.

**Reading and printing:**
- The rows of a list are read as they're written, and spellings are one name just when they should be.
- Each column that's ignored is reported, and so is each row that takes up several lines.
- The columns of an answer line up, and marks such as "cheapest" are right. So are the names that are suggested, the wording of mistakes and of an answer's second line, which refusal is given, and what `ranks` lists.
- A good list or packed file is accepted, and `pack` ends without crashing. Opening files and printing don't crash either.
- A file that isn't a packed one is refused from its first bytes. A packed file whose byte for the version is damaged is refused too, though it goes to the other version's reader.

**Closures and `--leaving-now`:**
- Such a question asks the file for all of its routes, and its usual choices are the same when it does.
- Every row of every notice becomes a closure, and a mistake in one stops the question. Nothing is closed unless the rider named it.
- Reading and matching closures doesn't crash, and the search ends.
- A usual choice that's open wins its ties. The order of the closures decides no other tie, and nor does naming a taxi that's of no use.
- In an ordinary city of 4,000 ranks, a question with a hundred closures or with `--leaving-now` takes under a tenth of a second.

**Saving:**
- The checks of where `pack` saves let through only an empty or a packed file, a new name or something that isn't a file, and never the file or pipe of standard output.
- The file opens whenever `pack` succeeds, even if one of its streams has that file open, which test/outputs.py tries.
- A crash or a failing disk leaves the old packed file or the new one.
