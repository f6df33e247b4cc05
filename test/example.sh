#!/bin/sh
# Runs the README's example through the built program, with both simulated devices.
set -e
relay=127.0.0.1:$PORT
"$PROGRAM" serve --listen "$relay" --script "$(dirname "$0")/../scripts/reroute.txt" > ready &
server=$!
trap 'kill $server' EXIT
until [ -s ready ]; do kill -0 $server; sleep 0.1; done

# Plays one run with the given options, and prints its timeline.
play() {
  "$PROGRAM" device a --relay "$relay" --fault 600ms 60ms 4000 --fault 800ms 60ms 4000 "$@" &
  "$PROGRAM" device b --relay "$relay" "$@"
  wait $!
  "$PROGRAM" timeline --relay "$relay"
}

exits_with() {
  expected=$1
  shift
  status=0
  "$PROGRAM" "$@" 2> errors || status=$?
  [ "$status" = "$expected" ]
}

play > timeline
diff - timeline <<END
run finished: 4000 of 4000 samples, threshold 300 A
     0.000ms  route        a to b: 3,120 samples by main, delay 0.500ms
     0.000ms  route        b to a: 400 samples by main, delay 0.500ms
   100.000ms  route        b to a: 400 samples by main, delay 0.900ms
   100.000ms  imbalance    at a: 0.900ms in, 0.500ms out, until 199.750ms; false difference 62 A
   101.000ms  imbalance    at b: 0.500ms in, 0.900ms out, until 216.500ms; false difference 63 A
   200.000ms  loss         b to a: 40 samples lost on main, cut from b to a
   210.000ms  route        b to a: 760 samples by backup, delay 6.500ms
   210.000ms  imbalance    at a: 6.500ms in, 0.500ms out, until 399.750ms; false difference 908 A, enough to disconnect; needs a slope of 91%
   216.750ms  imbalance    at b: 0.500ms in, 6.500ms out, until 400.500ms; false difference 908 A, enough to disconnect; needs a slope of 91%
   216.750ms  LINK         a disconnects: misaligned samples differed by 809 A at 210.000ms; aligned, they differ by 0 A
   218.500ms  LINK         b disconnects: misaligned samples differed by 348 A at 217.750ms; aligned, they differ by 0 A
   400.000ms  route        b to a: 2,400 samples by main, delay 0.500ms
   600.250ms  fault        aligned samples differ by up to 4000 A, until 659.750ms
   601.000ms  JUSTIFIED    a disconnects: aligned samples differed by 1236 A at 601.000ms
   601.000ms  JUSTIFIED    b disconnects: aligned samples differed by 1236 A at 601.000ms
   780.000ms  loss         a to b: 480 samples dropped
   800.250ms  fault        aligned samples differ by up to 4000 A, until 859.750ms
   800.250ms  MISSED       b stays closed for the whole deadline of 40.000ms; the samples were lost or late
   801.000ms  JUSTIFIED    a disconnects: aligned samples differed by 1236 A at 801.000ms
   900.000ms  route        a to b: 400 samples by main, delay 0.500ms
total justified=3 link=2 missed=1 unexplained=0 undecided=0
END

# In the brief timeline, three lines take the place of six.
"$PROGRAM" timeline --brief --relay "$relay" > brief
{
  sed -n 1,2p timeline
  cat <<END
     0.000ms  route        b to a: 800 samples by main, delay 0.500ms to 0.900ms
   100.000ms  imbalance    at a: 0.900ms to 6.500ms in, 0.500ms out, until 399.750ms; false difference 908 A, enough to disconnect; needs a slope of 91%
   101.000ms  imbalance    at b: 0.500ms in, 0.900ms to 6.500ms out, until 400.500ms; false difference 908 A, enough to disconnect; needs a slope of 91%
END
  sed -n '7,8p; 11,$p' timeline
} | diff - brief

exits_with 101 timeline --relay "$relay" > /dev/full
exits_with 1 device a --relay "$relay"
grep -q "the run is over" errors

"$PROGRAM" reset --relay "$relay"
[ "$(play --timing gps | tail -n 1)" = "total justified=3 link=0 missed=1 unexplained=0 undecided=0" ]

echo "threshold lots" > bad.txt
exits_with 2 serve --listen "$relay" --script bad.txt
grep -q "line 1: the threshold" errors
