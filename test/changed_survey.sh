#!/bin/sh
# Changes a real survey file while the built program, $PROGRAM, has it open.
set -eu

# Prints a survey at the height $1, after a blank line.
level() {
  printf '%s\n' '' distance_m,height_m,bearing_deg,slope_pct,aspect_deg 0,$1,90,20,0 10,$1,90,20,0
}

by_name() { "$PROGRAM" rank survey drains; }
redirected() { "$PROGRAM" rank - drains < survey; }
open_to_write() { "$PROGRAM" rank - drains <> survey; }
partly_read() { { read -r blank; "$PROGRAM" rank - drains; } < survey; }

# Starts the command $1, and runs $2 while that waits for its drains, which it opens after the survey.
run_with_change() {
  level 100 > survey
  touch -t 202001010000 survey
  $1 > out 2> err &
  { eval "$2"; echo distance_m; } > drains
  code=0
  wait $! || code=$?
  echo "$1, $2: exit $code"
}

mkfifo drains
cat > expected <<END
rank,from_m,to_m,risk,climb_m,steep_m,fall_line_m,worn_m
1,0.00,10.00,0.00,0.000,0.00,0.00,0.00
END

for command in by_name redirected open_to_write partly_read; do
  if [ $command = by_name ]; then name=survey; else name=-; fi
  for change in 'level 130 > survey' 'echo 20,100,90,20,0 >> survey' ': > survey' 'touch survey' \
    'echo >> survey; touch -t 202001010000 survey'; do
    run_with_change $command "$change"
    [ $code = 1 ]
    [ ! -s out ]
    echo "trailwork: $name: the file changed while it was being read" | diff - err
  done

  # These leave the file that was opened with its size and its time.
  for change in : 'level 130 > new; echo x >> new; mv new survey' 'chmod 600 survey' 'rm survey'; do
    run_with_change $command "$change"
    [ $code = 0 ]
    diff expected out
  done
done
