#!/bin/sh
# Runs largest.py with a window for every job.
WINDOWS=1 exec "$(dirname "$0")/largest.py"
