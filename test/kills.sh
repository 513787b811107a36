#!/bin/sh
# Real signals and real kills.
set -e
here=$(dirname "$0")
. "$here/helpers.sh"

# This model saves once, and then hangs halfway through its second save and through the line that
# would report it. It ignores every request, and has a helper in a session of its own.
cat > stubborn <<'END'
trap '' USR1 TERM
setsid sh -c 'echo $$ > helper.pid; exec sleep 60' &
echo $$ > model.pid
echo "loaded $LONGRUN_FROM" >> "$LONGRUN_REPORT"
cd "$LONGRUN_FOLDER"
time=$((LONGRUN_FROM + 10))
for name in out-a restart-a out-b restart-b; do echo data > $name; done
echo "saved $time restart-a out-a" >> "$LONGRUN_REPORT"
printf 'saved 999 restart-b out-b' >> "$LONGRUN_REPORT"
exec sleep 60
END

expect_exit 0 init run --until 1000
expect_exit 75 run run --slot 4s --margin 1s -- sh stubborn
expect_text err 'took too long, and was killed'
expect_text err 'at time 10 of 1000'
has_ended model.pid && has_ended helper.pid || fail "the model outlived its slot"

# A kill of the wrapper takes the model with it, and frees the lock.
rm model.pid helper.pid
"$PROGRAM" run run --slot 1m --margin 1s -- sh stubborn 2> killed &
wrapper=$!
eventually grep -q 'is at time 20' killed
eventually test -s helper.pid
expect_exit 1 run run --slot 1m --margin 1s true
expect_text err 'another longrun is working on run'
kill -KILL $wrapper
wait $wrapper || true
eventually has_ended model.pid
eventually has_ended helper.pid
expect_exit 0 resume run
expect_exit 75 segments run --verify
expect_text err 'at time 20 of 1000'

# The scheduler's SIGTERM is passed on as a request to save.
expect_exit 0 init warned --until 1000
"$PROGRAM" run warned --slot 1m --margin 20s "$here/../demo/reservoir.sh" 2> err &
wrapper=$!
eventually grep -q 'is at time 24' err
kill -TERM $wrapper
code=0
wait $wrapper || code=$?
[ $code = 75 ] || fail "expected exit code 75 after SIGTERM, but got $code"
expect_text err 'time was up, and the model exited with code 0'
expect_text err 'save 1 is at time'

# A slot that ends with an error waits for the model to be gone too. This one has many helpers, which
# take a while to kill, and it removes its report.
cat > crowd <<'END'
trap '' USR1 TERM
for n in $(seq 100); do
  setsid sleep 60 &
  echo $! > crowd-$n.pid
done
rm "$LONGRUN_REPORT"
wait
END

expect_exit 0 init erring --until 1000
expect_exit 1 run erring --slot 6s --margin 1s -- sh crowd
survivors=$(grep -ls '^State:.[^Z]' $(sed 's|.*|/proc/&/status|' crowd-*.pid) || true)
[ -z "$survivors" ] || fail "the model outlived a slot that ended with an error"
expect_text err 'no such file or folder'
