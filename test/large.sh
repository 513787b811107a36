#!/bin/sh
# A huge restart file, and a long history.
set -e
. "$(dirname "$0")/helpers.sh"

# The model reports a 256 GB restart file, which is all holes, and takes a minute to seal. The
# request to save has to arrive meanwhile.
cat > huge <<'END'
trap 'grep -c checksum run/ledger.json > sealed; touch asked; exit' USR1
echo "loaded 0" >> "$LONGRUN_REPORT"
truncate -s 256G "$LONGRUN_FOLDER/restart"
touch "$LONGRUN_FOLDER/out"
echo "saved 1 restart out" >> "$LONGRUN_REPORT"
sleep 60 &
wait
END
expect_exit 0 init run --until 2
"$PROGRAM" run run --slot 22s --margin 20s -- sh huge 2> err &
wrapper=$!
trap 'kill -KILL $wrapper 2> /dev/null || true' EXIT
eventually test -e asked
[ "$(cat sealed)" = 0 ] || fail "the request to save waited until the file was sealed"
kill -KILL $wrapper
wait $wrapper || true
trap - EXIT
rm run/attempts/1/restart

cat > busy <<'END'
echo "loaded 0" >> "$LONGRUN_REPORT"
cd "$LONGRUN_FOLDER"
for time in $(seq "$LONGRUN_UNTIL"); do
  echo $time > r$time
  echo $time > o$time
  echo "saved $time r$time o$time" >> "$LONGRUN_REPORT"
done
END
expect_exit 0 init long --until 500
expect_exit 0 run long --slot 10m --margin 1m -- sh busy
seq 500 > expected
cat $(cut -f3 out) | diff expected -

# Checking such a file takes as long as sealing it. The slot has to end anyway, when its time is up
# or at a signal, and mustn't blame the file. The ledger is edited, to save sealing it here.
expect_exit 0 init late --until 2
expect_exit 75 run late --slot 1m --margin 1s -- sh -c '
  cd "$LONGRUN_FOLDER"; echo 1234 > restart; touch out
  printf "loaded 0\nsaved 1 restart out\nthe end\n" >> "$LONGRUN_REPORT"'
truncate -s 256G late/attempts/1/restart
sed -i "s/\"size\": 5,/\"size\": $((256 << 30)),/" late/ledger.json

is_in_a_slot() { "$PROGRAM" status late | grep -q 'still running'; }
for slot in 3s 1h; do
  "$PROGRAM" run late --slot $slot --margin 1s -- false 2> err &
  wrapper=$!
  echo $wrapper > wrapper.pid
  trap 'kill -KILL $wrapper 2> /dev/null || true' EXIT
  if [ $slot = 1h ]; then
    eventually is_in_a_slot
    kill -TERM $wrapper
  fi

  eventually has_ended wrapper.pid
  code=0
  wait $wrapper || code=$?
  trap - EXIT
  [ $code = 75 ] || fail "expected exit code 75 from a slot of $slot, but got $code"
  expect_text err 'time was up while a restart file was being checked'
  expect_text err 'at time 1 of 2, and needs another slot'
  if grep -q 'save 0' err; then fail "a check that was cut short was held against its save"; fi
done
rm late/attempts/1/restart
