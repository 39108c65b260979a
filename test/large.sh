#!/bin/sh
# Runs the two forecasts of a real size side by side: the demo, and a map of 4,000 by 4,000 cells. It
# runs in the package's folder, and is apart from c.sh, which would otherwise take over a minute.
# An argument sets the demo's packets per hour. The default is half of what slow/c.sh uses.
# With much less, the sheltered beach reads flat in some hours.
set -eu

out=dist/large
stet build --lib c swell.stet -o $out
cc -O2 -Wall -Wextra -Werror -I$out hosts/c/forecast.c $out/libswell.a -pthread -lm -o $out/forecast
cc -O2 -Wall -Wextra -Wno-missing-field-initializers -Wno-unused-parameter -Werror -I$out \
  hosts/c/large_map.c hosts/c/harness.c $out/libswell.a -pthread -lm -o $out/large_map

$out/forecast "${1:-4000}" > $out/forecast.txt &
forecast=$!
$out/large_map || { kill $forecast; exit 1; }
wait $forecast

# Each storm is at least twice as high on the beach that faces it as on the one behind the headland.
awk '
  $1 == 36 && $9 == "southern" && $16 == "southern" && $3 > 2 * $10 && $10 > 0 { found++ }
  $1 == 60 && $9 == "northern" && $16 == "northern" && $10 > 2 * $3 && $3 > 0 { found++ }
  END { exit found != 2 }
' $out/forecast.txt
