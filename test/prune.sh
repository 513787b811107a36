#!/bin/sh
# Pruning real files, some of them behind a link.
set -e
here=$(dirname "$0")
. "$here/helpers.sh"
model=$here/model.sh

# This never loads. It stands in for an operator who deletes one restart file, and moves one folder.
cat > meddle <<'END'
rm r/attempts/2/r60
mv r/attempts/1 far
ln -s "$PWD/far" r/attempts/1
exec sleep 30
END

expect_exit 0 init r --until 100
expect_exit 75 run r --slot 6s --margin 2s -- sh "$model" \
  'save; save; save; if [ $t = 30 ]; then exit; fi; save'
expect_text err 'at time 70 of 100'
expect_exit 75 run r --slot 3s --margin 2s --keep 1 -- sh meddle
expect_text err 'at time 70 of 100'

expect_exit 0 prune r --keep 2 --dry-run
printf '%s\t3\tr/attempts/%s\n' 0 1/r10 1 1/r20 3 2/r40 | diff - out
expect_exit 0 prune r --keep 1 --every 35
printf '%s\t3\tr/attempts/%s\n' 0 1/r10 1 1/r20 4 2/r50 | diff - out
[ "$(echo far/r*)" = far/r30 ] || fail "expected only r30 behind the link: $(ls far)"

expect_exit 0 abandon r 5
expect_text err 'the next slot restarts from save 3, at time 40'
expect_exit 0 run r --slot 8s --margin 2s --keep 2 -- sh "$model" 'save; save; save; save; save; save'
expect_text err pruned
printf '%s\t%s\tr/attempts/%s\n' 0 10 1/o10 10 20 1/o20 20 30 1/o30 30 40 2/o40 40 50 4/o50 \
  50 60 4/o60 60 70 4/o70 70 80 4/o80 80 90 4/o90 90 100 4/o100 | diff - out
expect_exit 0 prune r --keep 1
printf '11\t3\tr/attempts/4/r90\n' | diff - out

# A restart file that's itself a link is left alone, wherever it leads.
mv r/attempts/4/r100 elsewhere
ln -s "$PWD/elsewhere" r/attempts/4/r100
expect_exit 0 abandon r 12
expect_exit 0 prune r --keep 1
[ ! -s out ] && [ -f r/attempts/4/r100 ] || fail "a link was pruned"

# A long history, half of which is pruned as it's made.
expect_exit 0 init long --until 4000
expect_exit 75 run long --slot 10m --margin 1m -- sh "$model" \
  '[ $t = 0 ] && for _ in $(seq 200); do save; done; exit'
expect_exit 0 run long --slot 10m --margin 1m --keep 1 --every 1500 -- sh "$model" \
  'for _ in $(seq 200); do save; sleep 0.01; done'
[ "$(cd long/attempts; echo */r*)" = '1/r1500 1/r2000 3/r3000 3/r4000' ] ||
  fail "the wrong files were kept: $(ls long/attempts/*/r*)"
expect_exit 0 status long
[ "$(grep -c ' pruned ' out)" = 396 ] || fail "expected 396 pruned saves: $(cat out)"
