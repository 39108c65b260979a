#!/bin/sh
# Builds the library for C, and runs the cases in places that are easy to get wrong. It runs in the
# package's folder, beside the other scripts, so it has a build of its own.
set -eu

stet build --lib c swell.stet -o dist/pitfalls
cc -O2 -Wall -Wextra -Wno-missing-field-initializers -Werror -Idist/pitfalls hosts/c/pitfalls.c \
  dist/pitfalls/libswell.a -pthread -lm -o dist/pitfalls_cases
dist/pitfalls_cases "$@"
