#!/bin/sh
# Runs the cases of test/edges.sh with their maps turned. Run it in the package's folder.
exec test/edges.sh --turned
