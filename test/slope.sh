#!/bin/sh
# Plays the README's two scripts with a slope, through the built program.
set -e
relay=127.0.0.1:$PORT
scripts=$(dirname "$0")/../scripts
server=
trap '[ -z "$server" ] || kill $server' EXIT

# Plays ring.txt with a's options and b's, and saves its timeline.
play() {
  : > ready
  "$PROGRAM" serve --listen "$relay" --script ring.txt > ready &
  server=$!
  until [ -s ready ]; do kill -0 $server; sleep 0.1; done
  "$PROGRAM" device a --relay "$relay" $1 &
  "$PROGRAM" device b --relay "$relay" $2
  wait $!
  "$PROGRAM" timeline --relay "$relay" > timeline
  kill $server
  wait $server
  server=
}

# Compares the timeline's lines that match a pattern with those on standard input.
has_lines() {
  grep -E "$1" timeline > found
  diff - found
}

outside_a="--fault 100ms 60ms 10000"
outside_b="--fault 100ms 60ms -10000"
cp "$scripts/outside-fault.txt" ring.txt
play "$outside_a" "$outside_b"
has_lines "imbalance|total" <<END
     0.750ms  imbalance    at a: 0.900ms in, 0.500ms out, until 299.500ms; false difference 690 A, enough to disconnect; needs a slope of 27%
     1.000ms  imbalance    at b: 0.500ms in, 0.900ms out, until 299.750ms; false difference 691 A, enough to disconnect; needs a slope of 27%
total justified=0 link=2 missed=0 unexplained=0 undecided=0
END

echo "slope 30" >> ring.txt
play "$outside_a --fault 110ms 50ms 2000" "$outside_b"
has_lines "MISSED|total" <<END
   110.500ms  MISSED       a stays closed for the whole deadline of 40.000ms; the slope restrained it
   110.500ms  MISSED       b stays closed for the whole deadline of 40.000ms; the slope restrained it
total justified=0 link=0 missed=2 unexplained=0 undecided=0
END

play "$outside_a --fault 110ms 50ms 2000 --fault 200ms 60ms 600" "$outside_b"
has_lines "a (stays|disconnects)|total" <<END
   110.500ms  MISSED       a stays closed for the whole deadline of 40.000ms; the slope restrained it
   202.250ms  JUSTIFIED    a disconnects: aligned samples differed by 390 A at 202.250ms
total justified=2 link=0 missed=2 unexplained=0 undecided=0
END

faults="--fault 600ms 60ms 4000 --fault 800ms 60ms 4000"
{ cat "$scripts/reroute.txt"; echo "slope 91"; } > ring.txt
play "$faults" ""
has_lines "6.500ms (in|out)|MISSED|total" <<END
   210.000ms  imbalance    at a: 6.500ms in, 0.500ms out, until 399.750ms; false difference 908 A, restrained; needs a slope of 91%
   216.750ms  imbalance    at b: 0.500ms in, 6.500ms out, until 400.500ms; false difference 908 A, restrained; needs a slope of 91%
   600.250ms  MISSED       a stays closed for the whole deadline of 40.000ms; the slope restrained it
   800.250ms  MISSED       a stays closed for the whole deadline of 40.000ms; the slope restrained it
   800.250ms  MISSED       b stays closed for the whole deadline of 40.000ms; the samples were lost or late
total justified=1 link=0 missed=3 unexplained=0 undecided=0
END

{ sed "s/backup a 2ms/backup a 5ms/" "$scripts/reroute.txt"; echo "slope 91"; } > ring.txt
play "$faults" ""
[ "$(grep -cE "9.500ms (in|out).*, enough to disconnect; no slope restrains it$" timeline)" = 2 ]
