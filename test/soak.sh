#!/bin/bash
# With checkpoints, the time of the built program, $PROGRAM, has to grow in proportion to the run's
# length. Its runs are only compared with each other, by CPU time, so any machine will do.
set -euo pipefail

# Prints the milliseconds that a run takes. It has to finish with no rule broken.
time_of() {
  local TIMEFORMAT=%3U seconds
  seconds=$({ time "$PROGRAM" --show summary "$@" > out; } 2>&1) || { echo "$*: $seconds" >&2; exit 1; }
  echo $((10#${seconds//[.,]/}))
}

# A soak test takes about as long as its passengers and its crashes do apart.
passengers=$(time_of --floors 8 --checkpoint 50 --passengers 500000 --crashes 4)
crashes=$(time_of --floors 8 --checkpoint 50 --passengers 5000 --crashes 5000)
both=$(time_of --floors 8 --checkpoint 50 --passengers 500000 --crashes 5000)
if ((both > 3 * (passengers + crashes))); then
  echo "the passengers take $passengers ms and the crashes $crashes ms, but both take $both ms"
  exit 1
fi
