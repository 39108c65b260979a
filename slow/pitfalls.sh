#!/bin/sh
# Runs the large cases of test/pitfalls.sh. Run it in the package's folder.
exec test/pitfalls.sh --large
