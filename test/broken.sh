#!/bin/sh
# A broken model costs no saves, however its slot ends, and a bad save is still abandoned.
set -e
. "$(dirname "$0")/helpers.sh"

# This makes $1 saves, 10 apart, and waits. It crashes on loading at time $2.
cat > good <<'END'
[ "$LONGRUN_FROM" = "$2" ] && exit 1
trap 'exit 0' USR1
t=$LONGRUN_FROM
echo "loaded $t" >> "$LONGRUN_REPORT"
cd "$LONGRUN_FOLDER"
for i in $(seq "$1"); do
  t=$((t + 10))
  echo $t > r$t
  echo $t > o$t
  echo "saved $t r$t o$t" >> "$LONGRUN_REPORT"
done
while [ $t -lt "$LONGRUN_UNTIL" ]; do sleep 0.1; done
END

# This never loads. It crashes from any time after 10, and else is still loading when time is up.
cat > broken <<'END'
[ "$LONGRUN_FROM" -gt 10 ] && exit 1
exec sleep 30
END

expect_exit 0 init r --until 60
expect_exit 75 run r --slot 3s --margin 1s -- sh good 3
expect_text err 'at time 30 of 60'
cp -R r canceled

expect_exit 75 run r --slot 6s --margin 1s -- sh broken
expect_text err 'at time 30 of 60'
expect_text err 'the furthest save that failed was save 2'
expect_exit 75 segments r
printf '%s\t%s\tr/attempts/1/o%s\n' 0 10 10 10 20 20 20 30 30 > expected
diff expected out
expect_exit 75 run r --slot 3s --margin 1s -- sh good 1
expect_text err 'at time 40 of 60'

expect_exit 0 run r --slot 7s --margin 1s -- sh good 3 40
expect_text err 'abandoned 1 save'
printf '%s\t%s\tr/attempts/7/o%s\n' 30 40 40 40 50 50 50 60 60 >> expected
diff expected out

expect_exit 0 abandon r 6
expect_exit 75 run r --slot 3500ms --margin 1s -- false
expect_text err 'at time 50 of 60'

for signal in TERM KILL; do
  "$PROGRAM" run canceled --slot 1m --margin 1s -- sh broken 2> $signal.err &
  wrapper=$!
  eventually grep -q 'from save 0' $signal.err
  kill -$signal $wrapper
  wait $wrapper || true
done

expect_text TERM.err 'at time 30 of 60'
expect_exit 0 run canceled --slot 1m --margin 1s -- sh good 3
expect_text err 'running the model from save 2, at time 30'
