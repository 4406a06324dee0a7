# Notes

## Open questions
None.

## Rules that must always hold
1. I'm never shown a trip that another one on the list beats or matches on fare, time and changes.
2. Every taxi that I'm told to take is a supplied route, going the way that it really goes.
3. A trip starts where I am and ends where I'm going, and each taxi leaves from where the last one dropped me.
4. A trip's fare is exactly the sum of its legs' fares, and its time is the sum of their times.
5. I never miss a better trip: whatever way I could go on what's open, a listed trip is at least as good on all three measures.
6. Only my first taxi ever loses its wait, and only if I named its route.
7. I'm never sent through a closed rank, or on a closed route. This goes by the list's rows, since nothing says where a row stops partway.
8. Closing something that none of my usual choices uses never changes my trips.
9. A slip in a closure never gets me an answer that leaves it out.
10. However I write a rank's dashes and apostrophes, I get the same trips from a newly packed file, and closing it closes it.
11. A damaged file is refused. It doesn't crash the program, or send me the wrong way.
12. Packing never costs me my routes or any other file that isn't a packed one, and an attempt that fails doesn't cost me the packed file that I had.
13. If `pack` says that it succeeded, the file that it wrote opens.
14. No column of my list is ignored, and no line of it becomes part of another row, without my being told.

## Other rules

### Answers
- Of two trips with the same fare, the quicker is listed first. There's no limit on changes.
- Of trips that tie on all three measures, one is listed. The order of the CSV's rows doesn't decide which, and nor does the order of the closures or of `--leaving-now`. With nothing closed, naming a taxi that no listed trip begins with changes nothing.
- A trip is marked "cheapest", "quickest" or "fewest changes" only if there are others, and none equals it on that measure.

### Names
- The name of a rank, a route or a column is matched whatever its case, its invisible characters, its apostrophes, its kind of dash, or the kind and number of spaces around and between its words. The dashes are the hyphen, U+2010 to U+2015 and U+2212. The apostrophes are U+0027, U+2018, U+2019, U+02BC, the one in ŉ, and the accents U+0060 and U+00B4, which Unicode also has as U+1FEF and U+1FFD.
- A rank's name is printed as the CSV first spells it. Part of a rank's or a route's name is refused, with up to five suggestions.
- A file from an older program may have *twins*, which are ranks whose names match. An origin or a destination is the twin that has that spelling, or else the first that has the same dashes and apostrophes, or else the first that has the same dashes, U+0060 and U+00B4, or else the first. A closure means all the twins, but `--leaving-now` only means routes from the origin itself. Packing again joins them.

### Lists of routes
- Columns may come in any order. Two of a known column are a mistake, but unknown ones may share a heading. Several rows may share a route's name, or join the same two ranks.
- An ignored column's heading is printed as it's written, without the spaces or tabs around it. If it's blank or invisible, or has a control character, the line is just `Ignored column 6.`
- A fare may start with R. It has a decimal point and not a comma, and a fraction of a cent is refused. Times are whole minutes. A route's fare in cents, its wait and its ride may each be from 0 to 4,294,967,295, which is what the packed file holds.
- These are mistakes too: a name that's blank or invisible, a rank's name that has only apostrophes, a control character or a mark of writing direction in a name, a route that ends where it starts, and a list with no routes.

### Closures and taxis that are leaving
- Closing something twice is fine, so a notice's row may match only routes that are already closed.
- A route that's both closed and leaving now stays closed, and isn't refused.
- A notice is read as if its invisible characters weren't there, even outside a cell's quote marks, so its mistakes leave them out. Other messages show a mark of writing direction as an escape.
- In a notice, a cell with nothing to see is blank, and a row of blank cells is skipped however many it has. A blank heading is a mistake. So is any other control character inside a name, and a notice with no headings, such as an empty file.
- A route that `--leaving-now` names, but that leaves from somewhere else, is refused under the name that it was supplied with.

### Packed files
- `ask` and `ranks` read a packed file of either version, from a file or a pipe. `pack` writes version 2, which the older program refuses as "packed by another version".
- The file sizes in README.md's table are small enough for a cheap phone.
- A file whose contents make no sense under a correct checksum has been forged. In version 2 it's only refused if the nonsense is in a part that the command decodes.
- `pack` won't replace a packed file whose signature or version is damaged, or a file that it can't read, so those have to be removed by hand. A link, such as /dev/stdout, is judged by what it leads to, and a socket at standard output counts as a pipe. The file is looked at again just before the save, but isn't locked against other programs.
- `pack` prints its summary after saving, so the new file stays even if that can't be printed.

### Refusals
- Only the first refusal is reported. It goes to standard error, even if that's the place that `pack` refused. The order is:
  - For `pack`: a file that it may not replace, a place that's standard output or standard error, bytes in the routes that aren't UTF-8, and then the first other mistake in them. A mistake names its line.
  - For `ask`: the packed file, the origin and the destination, a trip from a rank to itself, `--closed-rank`, `--closed-route`, each notice from its top, and each `--leaving-now` in the order given.
- "Nyanga is closed." comes after every refusal, and is the whole answer even if there's usually no trip.
