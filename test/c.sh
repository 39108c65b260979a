#!/bin/sh
# Builds the library for C, runs the README's example, and then runs each program in hosts/c/tests side
# by side. It runs in the package's folder. With --slow, which slow/c.sh gives it, they run their long
# cases too.
set -eu

out=dist/tests
stet build --lib c swell.stet -o $out

# Prints the README's first block in a language.
readme_block() { awk -v fence='```'"$1" '$0 == fence { on = 1; next } on && /^```/ { exit } on' README.md; }

readme_block c > $out/example.c
cc -O2 -Wall -Wextra -Werror -I$out $out/example.c $out/libswell.a -pthread -lm -o $out/example
$out/example > $out/example.txt
readme_block text | diff - $out/example.txt

running=
for source in hosts/c/tests/*.c; do
  program=$out/$(basename "$source" .c)
  cc -O2 -Wall -Wextra -Wno-missing-field-initializers -Wno-unused-parameter -Werror -I$out -Ihosts/c \
    "$source" hosts/c/harness.c $out/libswell.a -pthread -lm -o "$program" && "$program" "$@" &
  running="$running $!"
done

status=0
for job in $running; do wait "$job" || status=1; done
exit $status
