#!/bin/sh
# Builds the library for C, and runs the cases with banded pulses. It runs in the package's folder,
# beside the other scripts, so it has a build of its own.
set -eu

stet build --lib c swell.stet -o dist/bands
cc -O2 -Wall -Wextra -Wno-missing-field-initializers -Werror -Idist/bands hosts/c/bands.c dist/bands/libswell.a \
  -pthread -lm -o dist/bands_cases
dist/bands_cases
