#!/bin/sh
# Builds the library for C, and runs the demo and each program in hosts/c/tests side by side. It runs
# in the package's folder. With --slow, which slow/c.sh gives it, it takes in the long cases too.
set -eu

out=dist/tests
stet build --lib c swell.stet -o $out

# Arguments are the program's name, and then its sources and any flags of its own.
compile() {
  program=$out/$1
  shift
  cc -O2 -Wall -Wextra -Werror -I$out "$@" $out/libswell.a -pthread -lm -o "$program"
}

run_test() {
  name=$(basename "$1" .c)
  compile "$name" "$1" hosts/c/harness.c -Ihosts/c -Wno-missing-field-initializers -Wno-unused-parameter
  "$out/$name" $slow
}

# Each storm is at least twice as high on the beach that faces it as on the one behind the headland.
run_demo() {
  compile forecast hosts/c/forecast.c
  $out/forecast "$1" > $out/forecast.txt
  awk '
    $1 == 36 && $9 == "southern" && $16 == "southern" && $3 > 2 * $10 && $10 > 0 { found++ }
    $1 == 60 && $9 == "northern" && $16 == "northern" && $10 > 2 * $3 && $3 > 0 { found++ }
    END { if (found != 2) { print "the demo has the wrong heights"; exit 1 } }
  ' $out/forecast.txt
}

# With much less than half of the demo's packets, its sheltered beach reads flat in some hours.
slow=${1:-}
if [ "$slow" = --slow ]; then run_demo 8000; else run_demo 4000; fi &
running=$!
for source in hosts/c/tests/*.c; do
  run_test "$source" &
  running="$running $!"
done

status=0
for job in $running; do wait "$job" || status=1; done
exit $status
