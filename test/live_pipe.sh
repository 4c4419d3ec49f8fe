#!/bin/sh
# Runs the built program, $PROGRAM, in a live pipe: each record has to come out before the next one
# goes in.
set -eu

mkfifo input output
timeout 60 "$PROGRAM" --limit 40 < input > output &
exec 3> input 4< output

expect_answer() {
  printf '%s\n' "$1" >&3
  read -r answer <&4
  [ "$answer" = "$2" ] || { echo "expected $2, but got $answer"; exit 1; }
}

expect_answer '1' '1'
expect_answer '{"a": [1, 2]}' '{"a": [1, 2]}'
expect_answer "[$(seq -s, 1 99)]" '[1,2,3,4,"[93 elements omitted]",98,99]'
expect_answer "[$(seq -s, 1 99999)]" '[1,2,3,"[99995 elements omitted]",99999]'

exec 3>&-
wait $!
