#!/bin/sh
# The report can't be read, or the ledger can't be written, for a while.
set -e
here=$(dirname "$0")
. "$here/helpers.sh"
model=$here/model.sh

expect_exit 0 init r --until 30
expect_exit 75 run r --slot 9s --margin 4s -- sh "$model" \
  'save; mv "$LONGRUN_REPORT" hidden; sleep 1.5; mv hidden "$LONGRUN_REPORT"' save
expect_text err 'at time 20 of 30'
[ "$(grep -c '1.report: no such file' err)" = 1 ] || fail "expected one complaint: $(cat err)"

expect_exit 0 run r --slot 1m --margin 2s -- sh "$model" '
  mv r/ledger.json aside; mkdir r/ledger.json
  save; sleep 1.5
  rmdir r/ledger.json; mv -n aside r/ledger.json'
printf '%s\t%s\tr/attempts/%s\n' 0 10 1/o10 10 20 1/o20 20 30 2/o30 | diff - out
[ "$(grep -c 'ledger.json' err)" = 1 ] || fail "expected one complaint: $(cat err)"
