#!/bin/sh
# A huge restart file, and a long history.
set -e
. "$(dirname "$0")/helpers.sh"

# The model reports a 256 GB restart file, which is all holes, and takes a minute to seal. The
# request to save has to arrive meanwhile.
cat > huge <<'END'
trap 'grep -c checksum run/ledger.json > sealed; touch asked; exit' USR1
echo "loaded 0" >> "$LONGRUN_REPORT"
truncate -s 256G "$LONGRUN_FOLDER/restart"
touch "$LONGRUN_FOLDER/out"
echo "saved 1 restart out" >> "$LONGRUN_REPORT"
sleep 60 &
wait
END
expect_exit 0 init run --until 2
"$PROGRAM" run run --slot 22s --margin 20s -- sh huge 2> err &
wrapper=$!
trap 'kill -KILL $wrapper 2> /dev/null || true' EXIT
eventually test -e asked
[ "$(cat sealed)" = 0 ] || fail "the request to save waited until the file was sealed"
kill -KILL $wrapper
wait $wrapper || true
trap - EXIT
rm run/attempts/1/restart

cat > busy <<'END'
echo "loaded 0" >> "$LONGRUN_REPORT"
cd "$LONGRUN_FOLDER"
for time in $(seq "$LONGRUN_UNTIL"); do
  echo $time > r$time
  echo $time > o$time
  echo "saved $time r$time o$time" >> "$LONGRUN_REPORT"
done
END
expect_exit 0 init long --until 500
expect_exit 0 run long --slot 10m --margin 1m -- sh busy
seq 500 > expected
cat $(cut -f3 out) | diff expected -
