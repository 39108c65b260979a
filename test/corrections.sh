#!/bin/sh
# Builds the library for C, and runs the cases with corrected spots. It runs in the package's folder,
# beside the other scripts, so it has a build of its own.
set -eu

stet build --lib c swell.stet -o dist/corrections
cc -O2 -Wall -Wextra -Werror -Idist/corrections hosts/c/corrections.c dist/corrections/libswell.a \
  -pthread -lm -o dist/corrections_cases
dist/corrections_cases
