#!/bin/sh
# Runs $PROGRAM twenty times, on the files that make_season.py wrote into the working folder.
set -eu

for steep in 8 10 12 15 20; do
  "$PROGRAM" rank survey.csv drains.csv --steep $steep
  for options in "--trips 10" "--trips 1000000 --hours 6" "--trips 1000000 --hours 10"; do
    "$PROGRAM" plan survey.csv drains.csv trailheads.csv --steep $steep $options
  done
done
