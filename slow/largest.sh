#!/bin/sh
# Runs test/largest.py with as many institutions as the server allows, which takes about three minutes.
# Set PROGRAM to the built server's full path, and PORT to a free port.
set -e
INSTITUTIONS=100 exec "$(dirname "$0")/../test/largest.py"
