# What the scripts share. They run in an empty folder, with the built program in $PROGRAM.

# Runs a command, saves its errors in the file err, and checks that its exit code is $1.
expect_code() {
  expected_code=$1
  shift
  code=0
  "$@" 2> err || code=$?
  if [ "$code" != "$expected_code" ]; then
    echo "$*: expected exit code $expected_code, but got $code: $(cat err)" >&2
    exit 1
  fi
}

# Checks that the file $1 has the text $2.
expect_text() {
  grep -qF -- "$2" "$1" || { echo "expected '$2' in $1, but it ends: $(tail "$1")"; exit 1; }
}

# Checks that the file $1 has a whole line that matches the pattern $2.
expect_line() {
  grep -qx -- "$2" "$1" || { echo "expected the line '$2' in $1, but it ends: $(tail "$1")"; exit 1; }
}

# Runs the program on a full disk. Output that couldn't be written mustn't look like a result.
expect_lost_output() {
  expect_code 3 "$PROGRAM" "$@" > /dev/full
  expect_text err 'the output is incomplete'
}
