#!/bin/sh
# Moves the end of a run that has finished, and of one that has given up, and then mends a typo.
set -e
here=$(dirname "$0")
. "$here/helpers.sh"
model=$here/model.sh
slot='run r --slot 12s --margin 10s'

expect_exit 0 init r --until 30 --max-stalls 1
expect_exit 0 $slot -- sh "$model" 'save; save; save'
printf '%s\t%s\tr/attempts/%s\n' 0 10 1/o10 10 20 1/o20 20 30 1/o30 > expected
diff expected out

expect_exit 1 $slot --until 0 -- sh "$model" save
expect_text err "--until has to be later than the run's start"
diff /dev/null out

expect_exit 75 $slot --until 60 -- sh "$model" 'if [ $LONGRUN_UNTIL = 60 ]; then save; fi'
expect_text err 'at time 40 of 60'
diff /dev/null out

expect_exit 3 $slot -- sh "$model" 'exit 1'
expect_text err 'gave up at time 40 of 60'
diff /dev/null out

expect_exit 3 $slot --until 700 -- sh "$model" save
expect_text err 'gave up at time 40 of 700'
diff /dev/null out

expect_exit 0 $slot --until 35 -- sh "$model" save
expect_text err 'finished at time 40'
printf '%s\t%s\tr/attempts/%s\n' 30 40 2/o40 >> expected
diff expected out
[ ! -e r/attempts/4 ] || fail "a model was started for a chain that had given up"

expect_exit 0 segments r --verify
diff expected out
