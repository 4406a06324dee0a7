# Notes

## Open questions
None.

## Rules that must always hold
1. I'm never shown a trip that another one on the list beats or matches on fare, time and changes.
2. Every taxi that I'm told to take is a supplied route, going the way that it really goes.
3. A trip starts where I am and ends where I'm going, and each taxi leaves from where the last one dropped me.
4. A trip's fare is exactly the sum of its legs' fares, and its time is the sum of their times.
5. I never miss a better trip: whatever way I could go on what's open, a listed trip is at least as good on all three measures.
6. A damaged file is refused. It doesn't crash the program, or send me the wrong way.
7. A failed attempt to pack never costs me my routes, or the packed file that I had.
8. Packing never costs me a file that isn't a packed one.
9. However I write a rank's dashes and apostrophes, I get the same trips from a newly packed file, and closing it closes it.
10. No column is ignored without my being told.
11. I'm never sent through a closed rank, or on a closed route. This goes by the list's rows, since nothing says where a row stops partway.
12. Closing something that none of my usual choices uses never changes my trips.
13. A slip in a closure never gets me an answer that leaves it out.
14. Only my first taxi ever loses its wait, and only if I named its route.
15. No line of my list becomes part of another row without my being told.
16. If `pack` says that it succeeded, the file that it wrote opens.

## Other rules
- Trips are listed cheapest first, and then quickest. There's no limit on changes.
- A trip's time includes the wait to fill on every leg, the first too unless `--leaving-now` names its route. The choices are those that are worth taking by these times, even if they aren't on a normal day.
- A route runs from one rank to one other. A stop partway is supplied as a route of its own.
- There's no quota. A question that has an answer is never refused for what it costs.
- Of trips that tie on all three measures, one is listed. The order of the CSV's rows doesn't decide which, and nor does the order of the closures or of `--leaving-now`. With nothing closed, naming a taxi that no listed trip begins with changes nothing.
- A trip is marked "cheapest", "quickest" or "fewest changes" only if there are others, and none equals it on that measure.
- A rank's name is matched whatever its case, its invisible characters, its apostrophes (U+0027, U+0060, U+00B4, U+2018, U+2019 and U+02BC, and the one in ŉ), its kind of dash (the hyphen, U+2010 to U+2015 and U+2212), or the kind and number of spaces around and between its words. U+1FEF and U+1FFD are apostrophes too, since Unicode counts them as U+0060 and U+00B4. A name is printed as the CSV first spells it. Part of a name is refused, with up to five suggestions.
- A file from an older program may have several ranks whose names match in that way. Each is found by its own spelling, and packing again joins them. Any other spelling finds the first that has the same dashes and apostrophes, or else the first that has the same dashes, U+0060 and U+00B4, or else the first.
- Asking for a trip from a rank to itself is refused.
- Columns may come in any order, and their headings are matched as ranks' names are. Two of a known column are a mistake, but unknown ones may share a heading. Several rows may share a route's name, or join the same two ranks.
- An ignored column's heading is printed as it's written, without the spaces or tabs around it. If it's blank or invisible, or has a control character, the line is just `Ignored column 6.`
- A fare may start with R. It has a decimal point and not a comma, and a fraction of a cent is refused. Times are whole minutes.
- A route's fare in cents, its wait and its ride may each be from 0 to 4,294,967,295, which is what the packed file holds.
- The first mistake in the CSV stops the packing, and its line is named. Bytes that aren't UTF-8 are looked for before anything else. A name that's blank or invisible, a rank's name that has only apostrophes, a control character or a mark of writing direction in a name, a route that ends where it starts and a list with no routes are all mistakes.
- The file sizes in README.md are small enough for a cheap phone.
- `ask` and `ranks` read a packed file of either version, from a file or a pipe. `pack` writes version 2, which the older program refuses as "packed by another version".
- A file that `pack` may not replace is reported first, then a place that's standard output or standard error, and then any mistake in the routes. A packed file whose signature or version is damaged has to be removed by hand, and so does a file that can't be read. A link, such as /dev/stdout, is judged by what it leads to. The file is looked at again just before the save, but isn't locked against other programs.
- A socket at standard output counts as a pipe. A refusal's message goes to standard error, even if that's the place that was refused.
- `pack` prints its summary after saving, so the new file stays even if that can't be printed.
- A file whose contents make no sense under a correct checksum has been forged, and may be slow or use up memory. In version 2 it's only refused if the nonsense is in a part that the command decodes.
- A question with closures or `--leaving-now` may search all the routes in the packed file, and not only its graph. It writes nothing, and takes under a tenth of a second in an ordinary city of 4,000 ranks with a hundred closures.
- In a closure, a name means every rank or route that it matches, even an older file's twins. Routes' names are matched and suggested as ranks' are.
- Closing something twice is fine, so a notice's row may match only routes that are already closed.
- `--leaving-now` only means routes from the origin itself, and not from its twin in an older file. A route that leaves from somewhere else is refused under the name that it was supplied with.
- A route that's both closed and leaving now stays closed, and isn't refused. The usual choices that it rules out are those without its wait.
- A notice is read as if its invisible characters weren't there, even outside a cell's quote marks, so its mistakes leave them out. Any other control character inside one of its names is a mistake. Other messages show a mark of writing direction as an escape.
- In a notice, a cell with nothing to see is blank, and a row of blank cells is skipped however many it has. A blank heading is a mistake, and so is a notice with no headings, such as an empty file.
- Only the first refusal is reported. The packed file comes first, then the origin and the destination, `--closed-rank`, `--closed-route`, each notice from its top, and each `--leaving-now` in the order given.
- "Nyanga is closed." comes after every refusal, and is the whole answer even if there's usually no trip. It names the origin if both ends are closed.
