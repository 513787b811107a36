#!/bin/sh
# A model that gets going from the start, and then fails even from there, leaves a side branch.
set -e
here=$(dirname "$0")
. "$here/helpers.sh"
cp "$here/model.sh" .

# A second save at the same time is ignored.
expect_exit 0 init s --from -20 --until 40
expect_exit 75 run s --slot 12s --margin 10s -- sh model.sh \
  'save; cd "$LONGRUN_FOLDER"; touch a b; echo saved $t a b >> "$LONGRUN_REPORT"; save'
expect_text err 'save 1 is at time 0'
diff /dev/null out

# This gets going from the start just once, saves at 5, and exits. It fails on anything else.
cat > once.sh <<'EOF'
[ -z "$LONGRUN_RESTART" ] && mkdir started && exec sh model.sh 't=-5; save; exit'
EOF

expect_exit 75 run s --slot 1m --margin 2s -- sh once.sh
expect_text err 'the furthest save that failed was save 2, at time 5'
diff /dev/null out
expect_exit 0 status s
[ "$(grep -c 'on a side branch' out)" = 2 ] || fail "saves 0 and 1 weren't given back: $(cat out)"

# The side branch is the history again once the other is abandoned.
expect_exit 0 abandon s 2
diff /dev/null out
expect_exit 75 segments s/
expect_text err 'at time 0 of 40'
printf '%s\t%s\ts/attempts/1/%s\n' -20 -10 o-10 -10 0 o0 > expected
diff expected out

# The run carries on from it, past a save that's written over, and saves at the chosen signal.
expect_exit 75 run s --slot 1m --margin 2s -- sh model.sh \
  'save; echo saved 20 r10 other >> "$LONGRUN_REPORT"'
expect_text err 'used a file name twice: r10'
diff /dev/null out
expect_exit 0 run s --slot 12s --margin 10s --signal usr2 -- sh model.sh 'trap "t=30; save; exit" USR2'
expect_text err 'finished at time 40'
printf '0\t40\ts/attempts/8/o40\n' >> expected
diff expected out

# A run that finishes lists nothing if one of its segments has been lost meanwhile.
expect_exit 1 run s --slot 1m --margin 2s --until 50 -- sh model.sh 'rm s/attempts/1/o0; save'
expect_text err 'longrun abandon s 1'
diff /dev/null out
