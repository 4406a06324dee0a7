#!/bin/sh
set -e
# Runs the built program, $PROGRAM, on the example city.

"$PROGRAM" pack "$(dirname "$0")/../examples/cape-town.csv" cape-town.taxis > out
diff - out <<END
Found 264 transfer patterns among 15 ranks and 58 routes.
Packed a graph of 206 edges into 1,719 bytes.
END

"$PROGRAM" ask cape-town.taxis Khayelitsha Wynberg > out
diff - out <<END
Khayelitsha to Wynberg: 3 choices

R25.50, 65 min, 1 change (cheapest)
  Khayelitsha to Nyanga  T5   R12.50  15 min + 5 to fill
  Nyanga to Wynberg      T10  R13.00  30 min + 15 to fill

R26.00, 75 min, direct (fewest changes)
  Khayelitsha to Wynberg  T4  R26.00  50 min + 25 to fill

R30.00, 57 min, 1 change (quickest)
  Khayelitsha to Mitchells Plain  T3  R12.00  15 min + 5 to fill
  Mitchells Plain to Wynberg      T7  R18.00  30 min + 7 to fill
END

# A file that version 1 wrote gives the same answer, and so does either kind through a pipe.
old="$(dirname "$0")/cape-town-v1.taxis"
"$PROGRAM" ask "$old" Khayelitsha Wynberg | diff out -
for file in "$old" cape-town.taxis; do
  cat "$file" | "$PROGRAM" ask /dev/stdin Khayelitsha Wynberg | diff out -
done

# So it is with closures, whose notice may be a pipe too. Nothing is written.
printf 'rank\nNyanga\n' > today.csv
"$PROGRAM" ask --closures today.csv cape-town.taxis Delft Wynberg > out
grep -qx 'Usual choices ruled out: 1 of 1.' out
grep -qx 'R54.00, 99 min, 3 changes (quickest)' out
for file in "$old" cape-town.taxis; do
  cat "$file" | "$PROGRAM" ask /dev/stdin Delft Wynberg --closures today.csv | diff out -
  cat today.csv | "$PROGRAM" ask "$file" Delft Wynberg --closures /dev/stdin --closures today.csv |
    diff out -
done

# And so it is with a taxi that's leaving.
"$PROGRAM" ask cape-town.taxis Khayelitsha Wynberg --leaving-now T4 > out
grep -qx 'R26.00, 50 min, direct (quickest, fewest changes)' out
for file in "$old" cape-town.taxis; do
  cat "$file" | "$PROGRAM" ask /dev/stdin Khayelitsha Wynberg --leaving-now T4 | diff out -
done
[ "$(echo $(ls))" = "cape-town.taxis out today.csv" ]

# Something else is refused from its first bytes, so what's writing it is cut off.
code=0
{ head -c 20000000 /dev/zero && : > all-was-read; } 2> /dev/null |
  "$PROGRAM" ask /dev/stdin Khayelitsha Wynberg 2> out || code=$?
[ $code = 2 ]
grep -q "it isn't a packed file" out
[ ! -e all-was-read ] || { echo "all of it was read before it was refused"; exit 1; }

# A file that turns up while the routes are being read isn't replaced either. The routes are more
# than a pipe holds, so they're being read by the time that it's written.
code=0
{
  echo route,from,to,fare,minutes
  yes T,Langa,Athlone,10,10 | head -n 20000
  echo mine > late.csv
} | "$PROGRAM" pack /dev/stdin late.csv 2> out || code=$?
[ $code = 2 ] || { echo "a file that turned up late was replaced"; exit 1; }
grep -q "late.csv.* isn't a packed file" out
echo mine | diff - late.csv

# Devices aren't looked into.
"$PROGRAM" pack "$(dirname "$0")/../examples/cape-town.csv" /dev/null > summary
