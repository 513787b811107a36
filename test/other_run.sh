#!/bin/sh
# DIR comes to name another run during a slot. The model stands in for the operator who does that.
set -e
here=$(dirname "$0")
. "$here/helpers.sh"
model=$here/model.sh

expect_exit 0 init finished --until 30
expect_exit 0 run finished --slot 1m --margin 2s -- sh "$model" 'save; save; save'

# A slot carries on with its own run if a link is repointed, but prints no path through that link.
expect_exit 0 init a --until 20
cp -a finished b
ln -s a current
expect_exit 1 run current --slot 1m --margin 2s --keep 1 -- sh "$model" 'ln -sfn b current; save; save'
expect_text err 'current (it no longer holds the run'
diff /dev/null out
diff -r finished b
expect_exit 0 segments a --verify
printf '%s\t%s\ta/attempts/1/%s\n' 0 10 o10 10 20 o20 | diff - out

# If another run takes the folder's place, or is put into it, the slot ends with an error.
for swap in 'mv r r.old; cp -a finished r' 'rm -r r; cp -a finished r' 'cp -a finished/* r'; do
  rm -rf r asked
  expect_exit 0 init r --until 100
  expect_exit 1 run r --slot 4s --margin 2s --keep 1 -- sh "$model" "$swap" 'touch asked'
  expect_text err 'r (it no longer holds the run'
  diff -r finished r
  [ -e asked ] || fail "the model wasn't asked to save after: $swap"
done

# A ledger that's a link, or a lock file that's deleted, isn't taken for another run.
expect_exit 0 init q --until 10
mv q/ledger.json kept.json
ln -s ../kept.json q/ledger.json
expect_exit 0 run q --slot 1m --margin 2s -- sh "$model" 'rm q/lock; touch kept.json; save'
[ -L q/ledger.json ] || fail "the link was replaced"
