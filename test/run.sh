#!/bin/sh
set -e
# Runs the built program, $PROGRAM, on the example city.

"$PROGRAM" pack "$(dirname "$0")/../examples/cape-town.csv" cape-town.taxis > out
diff - out <<END
Found 264 transfer patterns among 15 ranks and 58 routes.
Packed a graph of 206 edges into 985 bytes.
END
