#!/bin/bash
# With checkpoints, the time of the built program, $PROGRAM, has to grow in proportion to the run's
# length. Its runs are only compared with each other, by CPU time, so any machine will do.
set -euo pipefail

# Prints the milliseconds that a run takes. It has to finish with no rule broken.
time_of() {
  local TIMEFORMAT=%3U seconds
  if ! seconds=$({ time "$PROGRAM" --show summary "$@" > out; } 2>&1); then
    echo "$*: $seconds" >&2
    exit 1
  fi

  echo $((10#${seconds//[.,]/}))
}

# A soak test takes about as long as its passengers and its crashes do apart.
passengers=$(time_of --floors 8 --checkpoint 50 --passengers 500000 --crashes 4)
crashes=$(time_of --floors 8 --checkpoint 50 --passengers 5000 --crashes 5000)
both=$(time_of --floors 8 --checkpoint 50 --passengers 500000 --crashes 5000)
if ((both > 3 * (passengers + crashes))); then
  echo "the passengers take $passengers ms and the crashes $crashes ms, but both take $both ms"
  exit 1
fi

# In any building, a run that's 16 times as long takes less than three times that much longer.
status=0
for shape in '--floors 1 --checkpoint 2 --tolerate 1' \
  '--floors 8 --checkpoint 50 --short-counts' \
  '--floors 20 --checkpoint 10 --tolerate 3 --loss 40'; do
  short=$(time_of $shape --passengers 10000 --crashes 400)
  long=$(time_of $shape --passengers 160000 --crashes 6400)
  if ((long > 3 * 16 * short)); then
    echo "$shape takes $short ms, but $long ms for 16 times the length"
    status=1
  fi
done

exit $status
