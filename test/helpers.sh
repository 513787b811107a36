# Shared by the scripts, which run the built program, $PROGRAM, in an empty folder.

fail() {
  echo "$*"
  exit 1
}

# Runs longrun, keeps what it prints in the files out and err, and checks its exit code.
expect_exit() {
  expected=$1
  shift
  code=0
  "$PROGRAM" "$@" > out 2> err || code=$?
  [ "$code" = "$expected" ] || fail "$*: expected exit code $expected, but got $code: $(cat err)"
}

expect_text() {
  grep -qF -- "$2" "$1" || fail "expected '$2' in $1, but got: $(cat "$1")"
}

# Waits for up to 20 seconds for a command to succeed.
eventually() {
  for _ in $(seq 200); do
    if "$@" 2> /dev/null; then return; fi
    sleep 0.1
  done

  fail "this never came true: $*"
}

# Whether the process whose id is in this file has ended.
has_ended() {
  ! grep -qs '^State:.[^Z]' "/proc/$(cat "$1")/status"
}
