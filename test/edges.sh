#!/bin/sh
# Builds the library for C, and runs the cases with marked edges. It runs in the package's folder,
# beside hosts.sh, so it has a build of its own.
set -eu

stet build --lib c swell.stet -o dist/edges
cc -O2 -Wall -Wextra -Werror -Idist/edges hosts/c/edges.c dist/edges/libswell.a -pthread -lm -o dist/edges_cases
dist/edges_cases "$@"
