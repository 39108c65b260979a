#!/bin/sh
# Runs test/hosts.sh with the demo at its own number of packets. Run it in the package's folder.
exec test/hosts.sh 8000
