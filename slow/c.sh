#!/bin/sh
# Runs the C tests with their long cases, and the demo with all its packets. Run it in the package's folder.
test/c.sh --slow && test/large.sh 8000
