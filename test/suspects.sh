#!/bin/sh
# A branch that crashed the model stays out of the list, until it's abandoned and pruned.
set -e
here=$(dirname "$0")
. "$here/helpers.sh"
cp "$here/model.sh" .
slot='run b --slot 12s --margin 10s'

# This crashes on loading any save of the first attempt.
cat > picky.sh <<'END'
case $LONGRUN_RESTART in */attempts/1/*) exit 9; esac
exec sh model.sh "$1"
END

expect_exit 0 init b --until 100 --max-stalls 2
expect_exit 75 $slot sh model.sh \
  'shift 2; if [ "$*" = "--until 20 --keep 1 -- -h" ]; then save; save; save; fi' : \
  --until 20 --keep 1 -- -h
expect_text err 'at time 30 of 100'
expect_exit 75 run b --slot 17s --margin 10s -- sh picky.sh 't=15; save'
expect_text err 'at time 25 of 100'

expect_exit 3 $slot --until 101 -- ./typo
expect_text err 'gave up at time 25 of 101'
expect_exit 0 resume b
expect_exit 0 $slot --until 20 -- sh picky.sh save
expect_text err 'finished at time 25'
printf '0\t25\tb/attempts/5/o25\n' | diff - out

expect_exit 0 run b --slot 1m --margin 10s --until 100 -- sh picky.sh 't=90; save'
expect_text err 'abandoned 3 saves'
printf '%s\t%s\tb/attempts/%s\n' 0 25 5/o25 25 100 8/o100 | diff - out
expect_exit 0 prune b --keep 1
printf '%s\t3\tb/attempts/1/%s\n' 0 r10 1 r20 2 r30 | diff - out

# This gets going from the start just once, and fails on anything else. So it's what's broken, and
# its slot gives back the saves that were usable, but not an earlier slot's suspect.
cat > once.sh <<'END'
[ -z "$LONGRUN_RESTART" ] && mkdir started && exec sh model.sh 't=-5; save; exit'
END

expect_exit 0 init c --until 100
expect_exit 75 run c --slot 1m --margin 10s -- sh model.sh '[ $t = 0 ] && t=20 && save; exit'
expect_exit 75 run c --slot 14s --margin 10s -- sh picky.sh save
expect_exit 75 run c --slot 1m --margin 10s -- sh once.sh
expect_text err 'save 2 is at time 5'
expect_text err 'at time 10 of 100'
