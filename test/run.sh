#!/bin/bash
set -e
# Drives the built server with the built console, through a kill and a shutdown.
# The test runner sets PROGRAM, BIN and PORT.
trap 'kill "$pid" 2> /dev/null || true' EXIT
export DIRECTOR_KEY='a key for this script alone'

console() { "$BIN/console" --server "127.0.0.1:$PORT" "$@"; }
field() { sed -n "s/^$1=//p"; }
expect_equal() { [ "$1" = "$2" ] || { echo "expected $2, but got $1"; exit 1; }; }

start_server() {
  "$PROGRAM" --listen "127.0.0.1:$PORT" --data data &
  pid=$!
  for _ in $(seq 10); do console status > /dev/null && return; done
  return 1
}

code=0
DIRECTOR_KEY=short timeout 20 "$PROGRAM" --listen "127.0.0.1:$PORT" --data data || code=$?
expect_equal $code 2

start_server
console start T-01:00:00
console milestone top T-01:00:00
console resume
running=$(console sample | grep -v ^clock=)
expect_equal "$(field state <<< "$running")" running
held_at=$(console hold | field time)
held_count=$(console sample | field count)

# A second server can't share the data.
code=0
timeout 20 "$PROGRAM" --listen "127.0.0.1:$((PORT + 1))" --data data || code=$?
expect_equal $code 3

kill -9 "$pid"
wait "$pid" 2> /dev/null || true
start_server
expect_equal "$(console sample | field count)" "$held_count"
console recycle top
expect_equal "$(console sample | field count)" T-01:00:00.000
expect_equal "$(console at "$held_at" | field count)" "$held_count"
expect_equal "$(console at "$(field time <<< "$running")")" "$running"

# This schedule is too long for the shortest request.
for minute in $(seq 10 19); do console plan "T-00:$minute:00" 00:01:00; done
expect_equal "$(DIRECTOR_KEY='' console schedule | grep -c '^hold[0-9]*=T-')" 10

kill "$pid"
wait "$pid"
