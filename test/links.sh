#!/bin/sh
# Folders that have been moved out of the run, with links left in their place.
set -e
here=$(dirname "$0")
. "$here/helpers.sh"
model=$here/model.sh

expect_exit 0 init r --until 50
for _ in 1 2; do expect_exit 75 run r --slot 3s --margin 2s -- sh "$model" 'save; save'; done
expect_exit 75 segments r
mv out expected

mkdir far
mv r/attempts/2 far/2
ln -s "$PWD/far/2" r/attempts/2
expect_exit 75 segments r --verify
diff expected out
expect_exit 0 run r --slot 1m --margin 2s -- sh "$model" 'grep -q 40 "$LONGRUN_RESTART" && save'
expect_text err 'running the model from save 3, at time 40'
printf '40\t50\tr/attempts/3/o50\n' >> expected
diff expected out

# A file that's itself a link is turned down.
mv far/2/o40 far/2/moved
ln -s moved far/2/o40
expect_exit 1 segments r
expect_text err "the output from time 30 to 40 is lost (r/attempts/2/o40: it's a symbolic link"

# So is one that the model reports, and a pipe.
expect_exit 0 init odd --until 10
for kind in 'ln -s o:a symbolic link' 'mkfifo:a pipe'; do
  expect_exit 75 run odd --slot 1m --margin 2s -- sh "$model" \
    'cd "$LONGRUN_FOLDER"; touch o; $3 r; echo saved 10 r o >> "$LONGRUN_REPORT"' : "${kind%:*}"
  expect_text err "/r: it's ${kind#*:}"
done

# New attempts are made through a link too.
expect_exit 0 init q --until 20
mkdir far/q
ln -s ../far/q q/attempts
expect_exit 0 run q --slot 1m --margin 2s -- sh "$model" 'save; exit'
printf '0\t10\tq/attempts/1/o10\n10\t20\tq/attempts/2/o20\n' | diff - out
test -f far/q/2/o20

# That holds however the run's folder is spelled.
expect_exit 0 abandon q/. 1
expect_exit 0 run q/. --slot 1m --margin 2s -- sh "$model" save

# Two runs share an attempts folder, and their slots start together. The second's model never loads.
for try in 1 2 3 4 5; do
  mkdir shared$try
  for dir in x$try y$try; do
    expect_exit 0 init $dir --until 10
    ln -s ../shared$try $dir/attempts
  done

  "$PROGRAM" run x$try --slot 1m --margin 2s -- sh "$model" save > listed 2> x.err &
  expect_exit 75 run y$try --slot 1m --margin 2s -- sleep 0.2
  wait $!
  [ "$(cd shared$try; echo *)" = '1 1.log 1.report 2 2.log 2.report' ] || fail "an attempt was shared"
done
