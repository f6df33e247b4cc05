# Unequal Delays, False Alarms

A test relay that carries two simulated substations' current samples around a fiber ring, and shows when unequal delays make a healthy line look faulty.

The devices at a line's ends, `a` and `b`, compare their currents. To line the samples up, a device times the round trip and takes half. If one direction is rerouted and the other isn't, it's off by half of the imbalance. At 50 Hz, an imbalance of 6 ms turns a healthy 1000 A load into a difference of 908 A.

## Try it

Build it with `stet build`, and then:

    tmp/main serve --listen 127.0.0.1:8787 --script scripts/reroute.txt &
    sleep 1
    tmp/main device a --relay 127.0.0.1:8787 --fault 600ms 60ms 4000 --fault 800ms 60ms 4000 &
    tmp/main device b --relay 127.0.0.1:8787
    tmp/main timeline --relay 127.0.0.1:8787

Among the timeline's lines are these:

       210.000ms  route        b to a: 760 samples by backup, delay 6.500ms
       210.000ms  imbalance    at a: 6.500ms in, 0.500ms out, until 399.750ms; false difference 908 A, enough to disconnect; needs a slope of 91%
       216.750ms  LINK         a disconnects: misaligned samples differed by 809 A at 210.000ms; aligned, they differ by 0 A
       600.250ms  fault        aligned samples differ by up to 4000 A, until 659.750ms
       601.000ms  JUSTIFIED    a disconnects: aligned samples differed by 1236 A at 601.000ms
       780.000ms  loss         a to b: 480 samples dropped
       800.250ms  MISSED       b stays closed for the whole deadline of 40.000ms; the samples were lost or late
    total justified=3 link=2 missed=1 unexplained=0 undecided=0

`tmp/main reset --relay 127.0.0.1:8787` clears the run. Play it again with `--timing gps` on both devices, and the false alarms are gone. `tmp/main device --help` has the other options. A `--fault` may run past the run's end, but if one starts after the last sample, the device says so, sends no sample and exits with 2.

The relay keeps one run, in memory. Anyone who can reach it may play a device or reset it, so keep it on a private address.

## Choosing a slope

A fault outside the line sends a large current through it, and the false difference grows with that current. To play one, feed it in at a and out at b:

    tmp/main serve --listen 127.0.0.1:8788 --script scripts/outside-fault.txt &
    sleep 1
    tmp/main device a --relay 127.0.0.1:8788 --fault 100ms 60ms 10000 &
    tmp/main device b --relay 127.0.0.1:8788 --fault 100ms 60ms -10000
    tmp/main timeline --relay 127.0.0.1:8788

Both devices get LINK at 101.000ms, and the imbalances say what would stop that:

         0.750ms  imbalance    at a: 0.900ms in, 0.500ms out, until 299.500ms; false difference 690 A, enough to disconnect; needs a slope of 27%
         1.000ms  imbalance    at b: 0.500ms in, 0.900ms out, until 299.750ms; false difference 691 A, enough to disconnect; needs a slope of 27%

Choose at least the largest slope that any line needs. Add `slope 30` to the script, start the relay again and play the same run. Both lines now say `restrained`, and neither device disconnects.

Then play the real faults that you care about, to see what that costs. With `--fault 200ms 60ms 600` on a too, both devices get JUSTIFIED at 202.250ms. With `--fault 110ms 50ms 2000`, which comes during the outside fault, both miss it:

       110.500ms  MISSED       a stays closed for the whole deadline of 40.000ms; the slope restrained it

A device has a *limit* for each remote sample, lost or not. Find its last recorded sample that was taken at or before the remote one is due. Take its largest current, in either direction, in that sample and those up to a cycle earlier. Exactly a cycle counts. The limit is the slope's percentage of that, rounded up, or the threshold if that's larger. The simulated device, with either timing, opens when a difference reaches the limit.

## The timeline

A line is faulty when the two samples of one instant add up to the threshold or more, in either direction. The slope has no part in that.

| Outcome | Meaning |
|-|-|
| JUSTIFIED | A device disconnected, and faulty samples were taken, or were still on the ring, within the look-back. Or one was taken after it, by half a cycle of the script's frequency or less. |
| LINK | There were none. But within the look-back, a sample arrived whose misalignment took the difference to the device's limit, or a lost one was due, and the device's own sample of the same number reaches that limit. |
| UNEXPLAINED | Neither holds, so suspect the device. |
| MISSED | A breaker stayed closed from a faulty sample until the deadline ran out. It's listed once for each fault and device, with a reason. |
| UNDECIDED | The breaker is still closed after a fault, but the samples end before the deadline. |

A verdict's *look-back* is the deadline before the disconnection, but goes no further than half a cycle before that breaker last closed again. Exactly half a cycle counts. A breaker closes again at its first `closed` sample after an `open` one, so a device's first verdict has the whole deadline.

Samples can't show exactly when a fault began, and misaligned ones can show it before the aligned ones reach the threshold. That's why the half cycle after a disconnection counts. If no earlier sample justifies it, its line names the first faulty one in that half cycle. The rule has two limits:

- A false alarm just before an unrelated fault counts as justified.
- A verdict can change until that half cycle has been recorded. Only samples that both devices have sent count, so a run that's unfinished, or ends sooner, is judged on those.

A lost sample is due when it would have arrived had nothing been dropped or cut. That's along the way that it set out on, with each fiber's delay as it would have stood on entering. It's on the ring until then, though its loss line has the time at which it was taken. The limit is that a device that gives up on a sample before it's due isn't explained by it.

An imbalance's false difference is the most that the misalignment shifts the device's own current, in the samples of that stretch. A sample is left out if a faulty sample was taken within half a cycle, before or after, of its own instant or of the instant that the device takes it for. Exactly half a cycle counts as within. If none is left, the line ends `false difference unknown, too near a fault`. This changes no verdict, and has three limits:

- A fault too weak to reach the threshold still counts as load.
- A stretch's last half cycle may yet be left out while the run goes on.
- With samples over half a cycle apart, part of a fault may show in a false difference.

The line's ending goes by the difference that the device sees, which is the one that a LINK line calls misaligned. That takes in any real difference, such as a tapped load, so it can be more or less than the false difference. Of the samples that aren't left out, if any one's reaches the threshold, the line ends with two more things. It's `enough to disconnect` if any one's reaches its own limit, and otherwise `restrained`. Then it `needs a slope of 27%`, the least at which none would, or `no slope restrains it` if 100 isn't enough. This has two limits:

- A needed slope is for this run's currents, and may change until the run ends.
- An outside fault that starts or ends away from a zero crossing jumps, and needs a larger slope. The one above needs 73% if it lasts from 105ms to 160ms.

A miss's reason goes by that fault's faulty samples, from the line's time to a deadline later, both included. They're narrowed down in this order, and the reason is that of the first step that leaves none. If any is left, it's `suspect the device`.

| Keep the samples | Reason |
|-|-|
| whose aligned difference reaches the device's limit | `the slope restrained it` |
| whose remote sample arrived before the device's last sample within that deadline was taken | `the samples were lost or late` |
| that the device can compare, and whose difference then reaches the limit | `the link's timing hid the fault` |

The limit of these reasons is that they assume timing by the round trip, even for a device that times by GPS.

## The brief timeline

A real fiber's delay wanders, and each change puts more lines on the timeline. `--brief` joins them. After the first example's run:

    tmp/main timeline --brief --relay 127.0.0.1:8787

These three lines take the place of six, and the rest are unchanged:

         0.000ms  route        b to a: 800 samples by main, delay 0.500ms to 0.900ms
       100.000ms  imbalance    at a: 0.900ms to 6.500ms in, 0.500ms out, until 399.750ms; false difference 908 A, enough to disconnect; needs a slope of 91%
       101.000ms  imbalance    at b: 0.500ms in, 0.900ms to 6.500ms out, until 400.500ms; false difference 908 A, enough to disconnect; needs a slope of 91%

A joined line has the time and the place of its first. Each of its delays is the least and the greatest of its lines' delays, or one figure if those are the same.

- **Routes.** One direction's route lines join while they name the same way, and no sample is lost between them. Their counts add up.
- **Imbalances.** One device's imbalances join while the samples between each and the next, if any, last a cycle or less, at one interval each. The joined one runs until its last does. It keeps the largest of their false differences, and an unknown one ranks below every figure. It has an ending if any of them does, and names the steepest slope that any needs. `no slope restrains it` is steeper than every figure.

## The script

Times have units, as in `250us` or `1.5ms`, and `#` begins a comment. [scripts/reroute.txt](scripts/reroute.txt) is an example. A script is refused if an event is later than its duration, wherever that line stands, so `at 210m` (minutes) can't pass for `at 210ms`.

| Line | Meaning |
|-|-|
| `duration 1s` | The length of the run, up to 250,000 samples. Required. |
| `threshold 300` | The difference, in amps, that is a fault. Required. |
| `main a 500us b` | One way around the ring, as sites and the delays between them. Required. |
| `backup a 2ms hill 3ms b` | The other way. Required. Each has up to 100 spans of up to 1 s. |
| `frequency 50`, `interval 250us`, `deadline 40ms` | The line's hertz, the time between samples, and how long a device has to act. These are the defaults. |
| `slope 30` | The percentage of its own current that a device raises its limit to. It's a whole number from 0 to 100, and the default is 0. |
| `at 210ms reroute b backup` | The samples that b sends from then on take that way. Both ends start on `main`. |
| `at 100ms delay backup hill a 4ms` | Sets the delay of the one fiber from hill to a. Each span has a fiber for each direction. |
| `at 200ms cut main b a`, `at 350ms repair main b a` | Samples that enter that fiber while it's cut are lost. |
| `at 780ms drop a`, `at 900ms resume a` | The samples that a sends in between are lost. |

## The protocol

It's lines of text over TCP, and a last line without its newline is ignored. A connection begins with `timeline`, `timeline brief`, `reset`, `device a` or `device b`. An error is the line `error REASON`, and closes the connection. A timeline ends with its `total` line, unless a shutdown's error cuts it short, and a reset is answered by `ok`.

Time is simulated, and is written in microseconds. Both devices take sample N at N × INTERVAL.

| From | Line | Meaning |
|-|-|-|
| relay | `welcome FREQUENCY INTERVAL SAMPLES THRESHOLD DEADLINE SLOPE` | The device is seated. SLOPE is only there if it's above 0. |
| device | `sample N AMPS closed` or `… open` | N counts from 0. AMPS is the whole number of amps flowing into the line, within ±1,000,000. Opening the breaker is a disconnection. |
| relay | `remote N AMPS ARRIVED ROUND_TRIP` | One of the other device's samples, which arrives before this one takes its next. There may be none, or several. |
| relay | `ok N` | Both devices have sent sample N, and nothing more arrives in this step. |
| relay | `done` | That was the last sample. |

ROUND_TRIP is the sample's delay plus that of the last sample to have reached its sender, or `-` if none had. A device may send samples ahead, and close its sending side, as long as it keeps reading. One that closes its whole connection isn't played to the end.

## What's proved, and what's only tested

These are proved of the functions that work them out, for calls that return. They start from a script that's been read and from the recorded samples, and stop before anything is put into words.

- **Deliveries.** A delivery has the value that was sent. Each sample that isn't lost is delivered once, in the interval that it's due in, unless the run ends first. A lost one never is.
- **Delays.** A sample's delay is the sum of the delays on its route, each as it stood when the sample entered that fiber. It's lost exactly when it's dropped or meets a cut, and the cut that's named is the first. A lost one is due after that same sum, along the whole way. A sample's round trip adds the delay of the last sample to have reached its sender.
- **Equal delays.** A sample makes no false difference if the two halves of its round trip are equal. None does if every sample that arrives, in either direction, has the same delay.
- **Limits.** The limit that the timeline uses for a remote sample is the one that's described above.
- **Imbalances.** A device can compare a sample exactly when it isn't lost, it has a round trip, and the recording reaches the instant that the device takes it for. Every such sample whose two delays are unequal is part of an imbalance with those delays. An imbalance ends exactly at a sample that can't be compared, or at a change in either delay. Its false difference is the largest among its samples that aren't too near a fault, and is unknown exactly when they all are.
- **Needed slopes.** An imbalance's needed slope is the least that keeps the difference that the device sees below its limit, in each of those samples. There's none exactly when 100 isn't enough. In a run with no fault, any sample that reaches its limit across unequal delays is in an imbalance that needs more than the script's slope. That the simulated device stays closed otherwise is only tested.
- **Faults.** Every faulty sample is part of a fault. A fault ends exactly when more than a cycle passes with no faulty sample, and its size is the largest difference of its samples. A device has missed it exactly when its breaker stayed closed for a whole deadline from one of its faulty samples. Otherwise it's undecided exactly when the breaker is closed from one of them to the end of the recording.
- **Verdicts.** On the timeline, every disconnection gets one verdict, which is JUSTIFIED, LINK or UNEXPLAINED as the table above says. So at any slope, the link is never blamed if the recorded samples, aligned, reach the threshold from the start of the look-back to half a cycle after the disconnection. A JUSTIFIED verdict names a faulty sample that counts, and names a later one only if it's the first that does. A LINK verdict names a lost or misaligned sample that was due within the look-back, and that wasn't faulty. It's the last to have misled the device, or the later of two that tie. Neither names a sample that had left the ring over half a cycle before that breaker closed again.
- **Misses.** At any slope, the timeline has a MISSED line for every fault that a device missed, and for nothing else. Its reason follows the table of reasons above. So it's `suspect the device` if one of that fault's faulty samples, from the line's time to a deadline later, arrived in time and reached the limit, both aligned and as the device saw it.
- **Order.** The timeline is in order of time.
- **The brief timeline.** Every line of the plain timeline goes into exactly one brief line, and those are in the order of their first lines. Only route and imbalance lines are joined, exactly when the rules above say so, and any other line is unchanged. A joined line's delays take in those of its lines, and its false difference is no smaller than any of theirs. Its needed slope is the least that's enough for all of them.

The proofs about imbalances, needed slopes, LINK and a miss's reason take as given what a device sees when the delays are unequal, and the size of the false difference. That's only tested, and so is the rest:

- A slow model is compared, on random runs, with reading the script, each delivery and its order, what a device sees, when a lost sample is due, and which lines the timeline has, with their needed slopes and reasons, and which imbalances have an ending. That covers putting the route, loss, imbalance, fault and UNDECIDED lines on it, and listing a miss just once.
- The same model joins the words of the plain timeline, and is compared with the brief one. That covers a joined line's time, way, count and end, that its ranges are no wider than its lines' delays, and its false difference and ending. Its totals have examples.
- The size of a false difference is also compared with the formula 2 I sin(π f × imbalance / 2). On random runs with the usual interval, adding faulty samples never makes it larger.
- On a simulated network, random samples sent at any pace are passed on unchanged, and the timeline is that of just the samples that both devices sent. Seats, resets, time limits, shutdowns, a full relay, the commands and their exit codes are tested there too.
- On random runs at any slope, the simulated device never gets UNEXPLAINED, nor `suspect the device` if it times by the round trip. With no fault, but with tapped loads and outside faults, it only disconnects if one of its imbalances says `enough to disconnect`, in both timelines. Both ask for the same slope, and with that one it stays closed.
- Random events and faults on both sides of the run's end are refused exactly when they're too late.
- The examples above and the largest runs are played through the built program. So are timelines with the longest site names, and the brief ones of the longest run with over 30,000 changes of delay, under a memory limit.
- Readers of runs with five lines a sample, alone and several at once, get the whole timeline or `error the relay is full` from the built program, under many memory limits. A slow one is told of a shutdown.
- The script's limits, the simulated device, which of several earlier samples a JUSTIFIED verdict names, and the timeline's wording have examples. So does setting the script's slope against the needed one, to say `restrained`.

The ranges of the numbers in a script or a protocol line are checked at run time, as they're read.
