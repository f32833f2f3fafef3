#!/bin/sh
# The built server refuses to start without a word list that it can use, or with a bad setting.
set -e

expect_exit() {
  status=0
  timeout 20 "$PROGRAM" --listen "127.0.0.1:$PORT" $3 2> log || status=$?
  cat log
  test "$status" = "$1"
  grep -q -- "$2" log
}

printf "don't\n\n" > unspellable.txt
expect_exit 2 "--words" ""
expect_exit 1 "missing.txt" "--words missing.txt"
expect_exit 2 "has no words" "--words unspellable.txt"

echo cat > words.txt
expect_exit 2 "--size must be 3 to 26" "--words words.txt --size 2"
expect_exit 2 "--size must be 3 to 26" "--words words.txt --size 27"
expect_exit 2 "--turn-time must be at least 1s" "--words words.txt --turn-time 999ms"
