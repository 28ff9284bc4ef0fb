#!/bin/sh
# Tests the output and exit codes of the built program, $PROGRAM. It runs in an empty folder.
set -eu

# Runs a command, saves what it prints in the files out and err, and checks its exit code.
expect_exit() {
  expected_code=$1
  shift
  code=0
  "$@" > out 2> err || code=$?
  if [ "$code" != "$expected_code" ]; then
    echo "$*: expected exit code $expected_code, but got $code: $(cat err)"
    exit 1
  fi
}

expect_text() {
  grep -qF -- "$2" "$1" || { echo "expected '$2' in $1, but got: $(cat "$1")"; exit 1; }
}

example="$(dirname "$0")/../examples/plan.json"
expect_exit 0 "$PROGRAM" "$example"
diff "$(dirname "$example")/report.txt" out

# README.md shows that plan and its report, each in a block of this language.
shown_in_readme() {
  sed -n "/^\`\`\`$1\$/,/^\`\`\`\$/p" "$(dirname "$0")/../README.md" | sed '1d;$d'
}

shown_in_readme json | diff - "$example"
shown_in_readme text | diff - out

expect_exit 0 "$PROGRAM" --json "$example"
expect_text out '"consumed_cost": 350.30'
expect_text out '"mass": 60.295533'
expect_text out '"wt_percent": 12.406,'
expect_text out '"molar": 1.000'
expect_text out '"molar": null'

sed 's/, "density": 1.006//' "$example" > no-density.json
expect_exit 1 "$PROGRAM" - < no-density.json
expect_text err 'EMC has no density'

expect_exit 2 "$PROGRAM" missing
expect_text err 'no such file or folder'

expect_exit 0 "$PROGRAM" --help
expect_text out usage
