#!/bin/sh
# Tests the built program, $PROGRAM, with real pipes and a full disk. It runs in an empty folder.
set -eu

cat > survey <<END
distance_m,height_m,bearing_deg,slope_pct,aspect_deg
0,2,90,20,90
10,0,90,20,90
END
printf 'distance_m\n4\n' > drains
cat > expected <<END
rank,from_m,to_m,risk,climb_m,steep_m,fall_line_m,worn_m
1,4.00,10.00,30.00,1.200,6.00,6.00,6.00
2,0.00,4.00,20.00,0.800,4.00,4.00,4.00
END

cat survey | "$PROGRAM" rank - drains > out
diff expected out

"$PROGRAM" rank - drains < survey > out
diff expected out

# Whatever writes a survey to a pipe may only finish the drains at its end.
{ cat survey; sleep 0.2; cp drains late; } | "$PROGRAM" rank - late > out
diff expected out

mkfifo survey_pipe drains_pipe
{ cat survey > survey_pipe; cat drains > drains_pipe; } &
"$PROGRAM" rank survey_pipe drains_pipe > out
wait
diff expected out

if [ -e /dev/full ]; then
  code=0
  "$PROGRAM" rank survey drains > /dev/full 2> err || code=$?
  [ "$code" = 3 ]
  grep -q 'the output is incomplete' err
fi
