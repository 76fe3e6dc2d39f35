#!/bin/sh
# Runs test/load.py with the most follows, followers and exclusions, and half a million posts.
# Start it in an empty folder, with the program's path in PROGRAM and a free port in PORT.
set -e
exec "$(dirname "$0")/../test/load.py" 10001 50
