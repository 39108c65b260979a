#!/bin/sh
# Builds the library for C, and runs each program in hosts/c/tests side by side. It runs in the
# package's folder.
set -eu

out=dist/tests
stet build --lib c swell.stet -o $out

# Arguments are the program's name, and then its sources.
compile() {
  name=$1
  shift
  cc -O2 -Wall -Wextra -Wno-missing-field-initializers -Wno-unused-parameter -Werror -I$out -Ihosts/c \
    "$@" $out/libswell.a -pthread -lm -o "$out/$name"
}

running=
for source in hosts/c/tests/*.c; do
  name=$(basename "$source" .c)
  (compile "$name" "$source" hosts/c/harness.c && "$out/$name") &
  running="$running $!"
done

status=0
for job in $running; do wait "$job" || status=1; done
exit $status
