#!/bin/sh
# Builds the library for C, and runs the C tests and the demo. It runs in the package's folder.
# An argument sets the demo's packets per hour. The default is half of what slow/demo.sh uses.
# With much less, the sheltered beach reads flat in some hours.
set -eu

stet build --lib c swell.stet -o dist/c
for program in tests forecast; do
  cc -O2 -Wall -Wextra -Werror -Idist/c hosts/c/$program.c dist/c/libswell.a -pthread -lm -o dist/$program
done

dist/forecast "${1:-4000}" > dist/forecast.txt &
forecast=$!
dist/tests || { kill $forecast; exit 1; }
wait $forecast

# Each storm is at least twice as high on the beach that faces it as on the one behind the headland.
awk '
  $1 == 36 && $9 == "southern" && $16 == "southern" && $3 > 2 * $10 && $10 > 0 { found++ }
  $1 == 60 && $9 == "northern" && $16 == "northern" && $10 > 2 * $3 && $3 > 0 { found++ }
  END { exit found != 2 }
' dist/forecast.txt
