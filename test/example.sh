#!/bin/sh
# Runs the README's example through the built program, with both simulated devices.
set -e
relay=127.0.0.1:$PORT
"$PROGRAM" serve --listen "$relay" --script "$(dirname "$0")/../scripts/reroute.txt" > ready &
server=$!
trap 'kill $server' EXIT
until [ -s ready ]; do kill -0 $server; sleep 0.1; done

# Plays one run with the given options, and prints the last line of its timeline.
play() {
  "$PROGRAM" device a --relay "$relay" --fault 600ms 60ms 4000 --fault 800ms 60ms 4000 "$@" &
  "$PROGRAM" device b --relay "$relay" "$@"
  wait $!
  "$PROGRAM" timeline --relay "$relay" | tail -n 1
}

exits_with() {
  expected=$1
  shift
  status=0
  "$PROGRAM" "$@" 2> errors || status=$?
  [ "$status" = "$expected" ]
}

[ "$(play)" = "total justified=3 link=2 missed=1 unexplained=0 undecided=0" ]
exits_with 1 device a --relay "$relay"
grep -q "the run is over" errors

"$PROGRAM" reset --relay "$relay"
[ "$(play --timing gps)" = "total justified=3 link=0 missed=1 unexplained=0 undecided=0" ]

echo "threshold lots" > bad.txt
exits_with 2 serve --listen "$relay" --script bad.txt
grep -q "line 1: the threshold" errors
