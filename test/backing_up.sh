#!/bin/sh
# Backing up over two years of hourly saves, all pruned but the last two, which are damaged.
set -e
here=$(dirname "$0")
. "$here/helpers.sh"

# The ledger is written here, since recording so many saves takes minutes.
mkdir -p big/attempts/1
awk 'function seal(name) {
    return "{\"name\": \"attempts/1/" name "\", \"size\": 9, \"checksum\": \"0\"}"
  }
  BEGIN {
    print "{\"until\": 100000, \"attempts\": 1, \"slots\": {\"max_stalls\": 3, \"furthest\": 17520},"
    print "\"saves\": {\"start\": 0, \"all\": ["
    for (t = 1; t <= 17520; t++) {
      printf "%s{\"parent\": %s, \"from\": %d, \"to\": %d, ", (t > 1 ? "," : ""),
        (t > 1 ? t - 2 : "null"), t - 1, t
      printf "\"files\": {\"restart\": %s, \"output\": %s}, \"is_pruned\": %s}\n", seal("r" t),
        seal("o" t), (t <= 17518 ? "true" : "false")
    }
    print "]}}"
  }' > big/ledger.json
for time in 17519 17520; do echo x > big/attempts/1/r$time; done

# The second slot retries them all as suspects. Each has 20 s in which to start the model.
for _ in 1 2; do
  expect_exit 75 run big --slot 30s --margin 10s -- sh "$here/model.sh" exit
  tail -n 3 err > last
  expect_text last 'running the model from the start'
  [ "$(grep -c 'its restart file was pruned' err)" = 17518 ] || fail "some weren't passed over"
done
