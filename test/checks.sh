# The checks that the scripts here share. Each says what it expected, and stops the script.

fail() {
  echo "${scene:+$scene: }$*"
  exit 1
}

# Runs a command, saves what it prints in the files out and err, and checks its exit code.
expect_exit() {
  expected_code=$1
  shift
  code=0
  "$@" > out 2> err || code=$?
  [ "$code" = "$expected_code" ] ||
    fail "$*: expected exit code $expected_code, but got $code: $(cat err)"
}

# expect_text FILE TEXT
expect_text() {
  grep -qF -- "$2" "$1" || fail "expected '$2' in $1, but got: $(cat "$1")"
}

# expect_lines COUNT PATTERN checks how many lines of the file out match.
expect_lines() {
  count=$(grep -c -- "$2" out) || true
  [ "$count" = "$1" ] ||
    fail "expected $1 lines that match '$2', but got $count. It begins: $(head -n 20 out)"
}
