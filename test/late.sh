#!/bin/sh
# A last save that's too large to seal before the slot ends.
set -e
here=$(dirname "$0")
. "$here/helpers.sh"
model=$here/model.sh

# `timeout` stands in for the scheduler. It allows 2 s for a busy machine.
expect_exit 0 init r --until 40
code=0
timeout -s KILL 8 "$PROGRAM" run r --slot 6s --margin 4s -- sh "$model" save 'save 256G; save' \
  2> err || code=$?
rm r/attempts/1/r20
[ $code = 75 ] || fail "expected exit code 75 by the slot's end, but got $code"
expect_text err 'the save at time 20'
expect_text err '--margin'
expect_text err 'at time 10 of 40'

# A signal brings the end forward, whether the model is still running or has ended.
for work in 'save 256G' 'save 256G; exit'; do
  code=0
  timeout --foreground --preserve-status -k 4 2 \
    "$PROGRAM" run r --slot 1h --margin 2s -- sh "$model" "$work" 2> err || code=$?
  rm r/attempts/*/r20
  [ $code = 75 ] || fail "expected exit code 75 within the margin after a signal, but got $code"
  expect_text err 'the save at time 20'
done

expect_exit 75 segments r
printf '0\t10\tr/attempts/1/o10\n' | diff - out
