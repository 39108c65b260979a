#!/bin/sh
# Runs test/c.sh with its long cases too. Run it in the package's folder.
exec test/c.sh --slow
