#!/bin/sh
# Nobody reads the wrapper's messages, as when a pager waits or a terminal is paused.
set -e
. "$(dirname "$0")/helpers.sh"

# This fills the pipe that the wrapper writes to. It then saves once unasked, and once when asked.
cat > model <<'EOF'
save() {
  touch "$LONGRUN_FOLDER/r$1" "$LONGRUN_FOLDER/o$1"
  echo "saved $1 r$1 o$1" >> "$LONGRUN_REPORT"
}
trap 'save 20; exit' USR1
dd if=/dev/zero of=messages bs=1 oflag=nonblock
echo "loaded 0" >> "$LONGRUN_REPORT"
save 10
sleep 60 &
wait
EOF

has_finished() { "$PROGRAM" segments run > listed; }

mkfifo messages
exec 3<> messages
expect_exit 0 init run --until 20
"$PROGRAM" run run --slot 14s --margin 10s -- sh model > out 2> messages 3<&- &
wrapper=$!
trap 'kill -KILL $wrapper 2> /dev/null || true' EXIT
eventually has_finished

# No message is lost by being read late.
cat messages > err 3<&- &
wait $wrapper
trap - EXIT
exec 3<&-
wait
diff listed out
for words in 'save 0 is at time 10' 'save 1 is at time 20' 'finished at time 20'; do
  expect_text err "$words"
done
