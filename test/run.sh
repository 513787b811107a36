#!/bin/sh
# Carries the demo model across real slots, and compares the result with an unbroken run's.
set -e
here=$(dirname "$0")
. "$here/helpers.sh"
model=$here/../demo/reservoir.sh

mkdir unbroken
LONGRUN_RESTART= LONGRUN_FROM=0 LONGRUN_UNTIL=60 LONGRUN_FOLDER=$PWD/unbroken \
  LONGRUN_REPORT=$PWD/unbroken/report "$model"
cat unbroken/levels-0.csv unbroken/levels-24.csv unbroken/levels-48.csv > expected

expect_exit 0 init run --until 60
expect_exit 75 run run --slot 12s --margin 10s "$model"
expect_text err 'time was up, and the model exited with code 0'
expect_exit 75 run run --slot 12s --margin 10s "$model"

# The model crashes on loading the newest save, and the folder has been moved meanwhile.
mv run 'new place'
cat > picky <<'END'
case $LONGRUN_RESTART in */attempts/2/*) kill -SEGV $$ ;; esac
exec "$1"
END
ulimit -c 0
expect_exit 0 run 'new place' --slot 1m --margin 10s -- sh picky "$model"
expect_text err 'was killed by signal 11 while loading'
expect_text err 'abandoned'
if grep -q attempts/2/ out; then fail "an abandoned segment is listed: $(cat out)"; fi
cut -f3 out | while IFS= read -r path; do cat "$path"; done > stitched
diff expected stitched

cp out listed
expect_exit 0 segments 'new place' --verify
diff listed out

expect_exit 0 init stuck --until 60 --max-stalls 2
expect_exit 75 run stuck --slot 1m --margin 10s ./no-such-model
expect_exit 3 run stuck --slot 1m --margin 10s false
expect_text err 'gave up at time 0 of 60, after 2 slots without progress'
