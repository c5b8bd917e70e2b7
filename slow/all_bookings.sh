#!/bin/sh
# Runs test/largest.py with the whole quota of bookings. Its argument is the built program.
# Set WINDOWS to give every job a window.
set -e
script=$(realpath "$(dirname "$0")/../test/largest.py")
program=$(realpath "$1")
folder=$(mktemp -d)
trap 'rm -r "$folder"' EXIT
cd "$folder"
ALL_BOOKINGS=1 PROGRAM=$program PORT=${PORT:-8099} "$script"
