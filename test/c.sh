#!/bin/sh
# Builds the library for C, and runs each program in hosts/c/tests side by side. It runs in the
# package's folder. With --slow, which slow/c.sh gives it, they run their long cases too.
set -eu

out=dist/tests
stet build --lib c swell.stet -o $out

running=
for source in hosts/c/tests/*.c; do
  program=$out/$(basename "$source" .c)
  cc -O2 -Wall -Wextra -Wno-missing-field-initializers -Wno-unused-parameter -Werror -I$out -Ihosts/c \
    "$source" hosts/c/harness.c $out/libswell.a -pthread -lm -o "$program" && "$program" "$@" &
  running="$running $!"
done

status=0
for job in $running; do wait "$job" || status=1; done
exit $status
