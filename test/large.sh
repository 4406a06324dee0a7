#!/bin/sh
set -e
# Packs made-up cities with the built program, $PROGRAM, and checks their sizes and some answers.

# Prints the routes of a city with this many ranks. One in twelve is a hub, which is joined to the
# next two hubs and one far away. Each other rank feeds two neighboring hubs.
city() {
  awk -v ranks="$1" '
    function below(n) { seed = seed * 16807 % 2147483647; return seed % n }
    function join(a, b, length_km,    cost) {
      if (a == b) return
      cost = sprintf("%.2f,%d", 8 + (length_km + below(length_km)) / 2, length_km + below(length_km))
      routes++
      print "T" routes ",Rank " a ",Rank " b "," cost "," 2 + below(18)
      print "T" routes ",Rank " b ",Rank " a "," cost "," 2 + below(18)
    }
    BEGIN {
      seed = 1; hubs = ranks / 12
      print "route,from,to,fare,minutes,wait"
      for (hub = 0; hub < hubs; hub++) {
        join(hub, (hub + 1) % hubs, 8); join(hub, (hub + 2) % hubs, 16); join(hub, below(hubs), 30)
      }
      for (rank = hubs; rank < ranks; rank++) {
        join(rank, rank % hubs, 4); join(rank, (rank + 1) % hubs, 6)
      }
    }'
}

expect_at_most() {
  size=$(wc -c < "$1")
  [ "$size" -le "$2" ] || { echo "$1 has $size bytes, which is over $2"; exit 1; }
}

city 600 > city.csv
"$PROGRAM" pack city.csv city.taxis
expect_at_most city.taxis 150000

city 3000 > region.csv
"$PROGRAM" pack region.csv region.taxis > out
grep -q 'Found 22,613,741 transfer patterns' out
grep -q 'a graph of 5,802,670 edges' out
expect_at_most region.taxis 2500000
"$PROGRAM" ask region.taxis "Rank 2999" "Rank 1111" > out
grep -q ' to Rank 1111  ' out

# Those counts, and this sum of 100 answers, are what the program gave before it was tuned.
for rank in $(seq 1 30 2999); do
  "$PROGRAM" ask region.taxis "Rank $rank" "Rank $((rank * 7 % 3000))"
done | cksum > out
grep -qx '2651076051 114364' out

# Damage is found wherever it is, though a question decodes little of the file.
for at in 20000 200000 1000000 1990000; do
  cp region.taxis bad.taxis
  printf 'damage' | dd of=bad.taxis bs=1 seek=$at conv=notrunc 2> /dev/null
  code=0
  "$PROGRAM" ask bad.taxis "Rank 2999" "Rank 1111" > out 2>&1 || code=$?
  [ $code = 2 ]
  grep -q "it's damaged" out
  "$PROGRAM" ask bad.taxis "Rank 2999" "Rank 1111" --closed-rank "Rank 2999" 2>&1 | diff out -
done

# A line of ranks has the longest trips, and the most to share.
awk 'BEGIN {
  print "route,from,to,fare,minutes"
  for (rank = 0; rank < 3000; rank++) print "T,Rank " rank ",Rank " rank + 1 ",0.07,2"
}' > line.csv
"$PROGRAM" pack line.csv line.taxis > out
grep -q 'Found 4,501,500 transfer patterns' out
grep -q 'a graph of 3,000 edges' out
"$PROGRAM" ask line.taxis "Rank 0" "Rank 3000" > out
grep -qx 'R210.00, 6000 min, 2,999 changes' out

# Prints a line of this many ranks. Step i takes 2^i cents or 2^i minutes, so no mix of its routes
# beats another, but any ranks that are farther apart have a route of 1 cent.
rival_line() {
  awk -v ranks="$1" 'BEGIN {
    print "route,from,to,fare,minutes,wait"
    for (i = 0; i < ranks - 1; i++) {
      printf "Fast,P%d,P%d,%.2f,0,0\n", i, i + 1, 2 ^ i / 100
      printf "Free,P%d,P%d,0.00,%d,0\n", i, i + 1, 2 ^ i
      for (j = i + 2; j < ranks; j++) printf "Skip,P%d,P%d,0.01,0,0\n", i, j
    }
  }'
}

for last in 18 29; do
  rival_line $((last + 1)) > rivals.csv
  "$PROGRAM" pack rivals.csv rivals.taxis > summary-$last
  timeout 1 "$PROGRAM" ask rivals.taxis P0 P$last > out || { echo "P$last took over 1 s"; exit 1; }
  {
    printf 'P0 to P%d: 2 choices\n\n' $last
    echo "R0.00, $(((1 << last) - 1)) min, $((last - 1)) changes (cheapest)"
    for i in $(seq 0 $((last - 1))); do
      printf '  %-10s  Free  R0.00  %d min\n' "P$i to P$((i + 1))" $((1 << i))
    done
    printf '\nR0.01, 0 min, direct (quickest, fewest changes)\n'
    echo "  P0 to P$last  Skip  R0.01  0 min"
  } | diff - out

  # A taxi that's leaving sends a question to all the routes, and these have no waits to lose.
  timeout 1 "$PROGRAM" ask rivals.taxis P0 P$last --leaving-now Free | diff out -

  # Closures send a question to all the routes, but it only tries the mixes that it needs.
  timeout 1 "$PROGRAM" ask rivals.taxis P0 P3 --closed-route Skip > out
  grep -qx 'P0 to P3: 8 choices' out
  printf 'from,to\nP0,P%d\n' $last > notice.csv
  timeout 1 "$PROGRAM" ask rivals.taxis P0 P$last --closures notice.csv > out
  grep -qx 'Usual choices ruled out: 1 of 2.' out
done

diff - summary-18 <<END
Found 324 transfer patterns among 19 ranks and 189 routes.
Packed a graph of 187 edges into 2,859 bytes.
END
