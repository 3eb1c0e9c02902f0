#!/bin/sh
# Tests the output and exit codes of the built program, $PROGRAM.
set -eu

folder=$(mktemp -d)
trap 'rm -rf "$folder"' EXIT
cd "$folder"

# Runs a command, saves what it prints in the files out and err, and checks its exit code.
expect_exit() {
  expected_code=$1
  shift
  code=0
  "$@" > out 2> err || code=$?
  if [ "$code" != "$expected_code" ]; then
    echo "$*: expected exit code $expected_code, but got $code: $(cat err)"
    exit 1
  fi
}

expect_text() {
  grep -qF -- "$2" "$1" || { echo "expected '$2' in $1, but got: $(cat "$1")"; exit 1; }
}

cat > student.json <<'END'
{
  "need": 5000,
  "costs": [{ "category": "tuition", "amount": 6000 }],
  "awards": [{ "name": "Merit", "amount": 4000 }],
  "added": [{ "name": "Team", "amount": 1500, "mandatory": true }]
}
END
expect_exit 0 "$PROGRAM" student.json
expect_text out 'Merit is pushed out and loses $4,000.00'
expect_text out 'WARNING: Team is mandatory, and it leaves the student $2,500.00 worse off.'

expect_exit 0 "$PROGRAM" --json < student.json
expect_text out '"net_change": -2500.00'

sed 's/1500/5500/' student.json > impossible.json
expect_exit 1 "$PROGRAM" impossible.json
expect_text err 'no package is permitted'

expect_exit 2 "$PROGRAM" missing
expect_text err 'no such file or folder'

if [ -w /dev/full ]; then
  expect_exit 3 sh -c '"$PROGRAM" student.json > /dev/full'
  expect_text err 'the output is incomplete'
fi

expect_exit 2 "$PROGRAM" --no-such-option

expect_exit 0 "$PROGRAM" --help
expect_text out usage
