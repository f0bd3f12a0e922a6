#!/bin/sh
# Runs test/largest.py with as many institutions as the server allows, and a day's whole quota of late
# cancellations from each. That takes about seven minutes.
# Set PROGRAM to the built server's full path, and PORT to a free port.
set -e
INSTITUTIONS=100 CANCELLATIONS=2000 exec "$(dirname "$0")/../test/largest.py"
