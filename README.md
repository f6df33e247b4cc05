# Unequal Delays, False Alarms

This is a test relay for protection engineers. It shows when unequal delays on a fiber ring would make a healthy power line look faulty, and so cause a needless blackout.

A device at each end of the line, `a` or `b`, measures the current many times in each cycle of the wave. It sends each measurement, or *sample*, to the other device around the ring. If the two ends' currents differ by a set number of amps, the *threshold*, the device opens its breaker and disconnects the line.

To line a remote sample up with its own, a device times the round trip and takes half. That's wrong when the two directions have unequal delays, which is called an *imbalance*. The device then compares currents from different instants, and sees a *false difference*. At 50 Hz, an imbalance of 6 ms turns a healthy 1000 A load into a difference of 908 A.

The relay stands in for the ring. It delays or loses samples as a *script* says, and records both devices' samples, which is a *run*. Then it gives you a *timeline*, which says whether each disconnection was due to a real fault or to the *link* between the devices, and which faults they missed.

## Play a run and read its timeline

Run these examples in order, in one shell, from the top of the project. First build the program, and start a relay with [a script](scripts/reroute.txt) that sends b's samples the long way around the ring for a while:

    stet build
    tmp/main serve --listen 127.0.0.1:8787 --script scripts/reroute.txt &
    relay=$!
    sleep 1

Next, play both of the simulated devices that come with it, and print the timeline. Each `--fault` gives the start, the length and the peak amps of a real fault.

    tmp/main device a --relay 127.0.0.1:8787 --fault 600ms 60ms 4000 --fault 800ms 60ms 4000 &
    tmp/main device b --relay 127.0.0.1:8787
    wait $!
    tmp/main timeline --relay 127.0.0.1:8787

These are some of its lines:

       210.000ms  route        b to a: 760 samples by backup, delay 6.500ms
       210.000ms  imbalance    at a: 6.500ms in, 0.500ms out, until 399.750ms; false difference 908 A, enough to disconnect; needs a slope of 91%
       216.750ms  LINK         a disconnects: misaligned samples differed by 809 A at 210.000ms; aligned, they differ by 0 A
       600.250ms  fault        aligned samples differ by up to 4000 A, until 659.750ms
       601.000ms  JUSTIFIED    a disconnects: aligned samples differed by 1236 A at 601.000ms
       780.000ms  loss         a to b: 480 samples dropped
       800.250ms  MISSED       b stays closed for the whole deadline of 40.000ms; the samples were lost or late
    total justified=3 link=2 missed=1 unexplained=0 undecided=0

Lowercase labels mark what the ring and the line did, and capitals mark what came of it. The reroute at 210 ms makes an imbalance, and a disconnects the healthy line, so that's blamed on the LINK. The fault at 600 ms is real, so that disconnection is JUSTIFIED. The fault at 800 ms comes while b can't hear a, so b has MISSED it. The *slope* on the second line is a device setting that would have prevented the false alarm, and [a later section](#choose-a-slope) shows how to choose one.

A real fiber's delay wanders, and each change puts more lines on the timeline. The *brief* timeline joins them:

    tmp/main timeline --brief --relay 127.0.0.1:8787

For this run, three lines take the place of six, and the rest are unchanged:

         0.000ms  route        b to a: 800 samples by main, delay 0.500ms to 0.900ms
       100.000ms  imbalance    at a: 0.900ms to 6.500ms in, 0.500ms out, until 399.750ms; false difference 908 A, enough to disconnect; needs a slope of 91%
       101.000ms  imbalance    at b: 0.500ms in, 0.900ms to 6.500ms out, until 400.500ms; false difference 908 A, enough to disconnect; needs a slope of 91%

The relay keeps one run, in memory, so reset it before you play another. This time the devices tell the time by GPS, and not by the round trip:

    tmp/main reset --relay 127.0.0.1:8787
    tmp/main device a --relay 127.0.0.1:8787 --timing gps --fault 600ms 60ms 4000 --fault 800ms 60ms 4000 &
    tmp/main device b --relay 127.0.0.1:8787 --timing gps
    wait $!
    tmp/main timeline --relay 127.0.0.1:8787

The false alarms are gone:

    total justified=3 link=0 missed=1 unexplained=0 undecided=0

When you've finished, stop the relay:

    kill $relay
    wait $relay

Anyone who can reach a relay may play a device or reset it, so keep it on a private address.

`tmp/main device --help` lists a device's other options. A `--fault` may run past the run's end, but if one starts after the last sample, the device says so, sends no sample and exits with 2. A fault that falls between two samples is accepted, but doesn't show on the timeline.

## Choose a slope

A fault outside the line sends a large current through it, and the false difference grows with that current. A device can guard against that with a *slope*. It then opens only when the difference reaches both the threshold and that percentage of its own recent current.

To play an outside fault, feed it in at a and out at b:

    tmp/main serve --listen 127.0.0.1:8787 --script scripts/outside-fault.txt &
    relay=$!
    sleep 1
    tmp/main device a --relay 127.0.0.1:8787 --fault 100ms 60ms 10000 &
    tmp/main device b --relay 127.0.0.1:8787 --fault 100ms 60ms -10000
    wait $!
    tmp/main timeline --relay 127.0.0.1:8787
    kill $relay
    wait $relay

Both devices get LINK at 101.000ms, and the imbalances say what would stop that:

         0.750ms  imbalance    at a: 0.900ms in, 0.500ms out, until 299.500ms; false difference 690 A, enough to disconnect; needs a slope of 27%
         1.000ms  imbalance    at b: 0.500ms in, 0.900ms out, until 299.750ms; false difference 691 A, enough to disconnect; needs a slope of 27%

Choose at least the largest slope that any line needs. The script sets it, so start a relay with a copy that has `slope 30`, and play the same run:

    { cat scripts/outside-fault.txt; echo "slope 30"; } > tmp/with-slope.txt
    tmp/main serve --listen 127.0.0.1:8787 --script tmp/with-slope.txt &
    relay=$!
    sleep 1
    tmp/main device a --relay 127.0.0.1:8787 --fault 100ms 60ms 10000 &
    tmp/main device b --relay 127.0.0.1:8787 --fault 100ms 60ms -10000
    wait $!
    tmp/main timeline --relay 127.0.0.1:8787

Both lines now say `restrained`, and neither device disconnects:

    total justified=0 link=0 missed=0 unexplained=0 undecided=0

Then play the real faults that you care about, to see what the slope costs. This run adds one during the outside fault, and one after it:

    tmp/main reset --relay 127.0.0.1:8787
    tmp/main device a --relay 127.0.0.1:8787 --fault 100ms 60ms 10000 --fault 110ms 50ms 2000 --fault 200ms 60ms 600 &
    tmp/main device b --relay 127.0.0.1:8787 --fault 100ms 60ms -10000
    wait $!
    tmp/main timeline --relay 127.0.0.1:8787
    kill $relay
    wait $relay

Both devices miss the first, and clear the second. These are a's lines:

       110.500ms  MISSED       a stays closed for the whole deadline of 40.000ms; the slope restrained it
       202.250ms  JUSTIFIED    a disconnects: aligned samples differed by 390 A at 202.250ms

## What the timeline means

The rules below use these terms.

- Two samples are *aligned* if they were taken at the same instant, one at each end. On a healthy line, they add up to nothing. A remote sample is *misaligned* if the device takes it for another instant.
- A sample is *faulty* if it and its aligned one add up to the threshold or more, in either direction. The slope has no part in that.
- A *fault* is one or more faulty samples. It ends when more than a whole cycle passes with none.
- The *deadline* is how long a device has to act. The script sets it.
- A sample is *due* when it arrives. A lost one is due when it would have arrived had nothing been dropped or cut. That's along the way that it set out on, with each fiber's delay as it would have stood on entering. It counts as on the ring until then, though its loss line has the time at which it was taken.
- A device has a *limit* for each remote sample, lost or not. Find the device's last recorded sample that was taken at or before the remote one is due. Take its largest current, in either direction, in that sample and those up to a cycle earlier. The limit is the slope's percentage of that, rounded up, or the threshold if that's larger. The simulated device, with either timing, opens on a single sample whose difference reaches the limit.

Wherever a rule allows a cycle or half a cycle, exactly that much counts.

### Disconnections

Each disconnection gets a *verdict*, which goes by what happened in its *look-back*. That's the deadline before the disconnection, but it goes no further than half a cycle before that breaker last closed again. A breaker closes again at its first closed sample after an open one, so a device's first verdict has the whole deadline.

| Verdict | Meaning |
|-|-|
| JUSTIFIED | A faulty sample was taken, or was still on the ring, within the look-back. Or one was taken within half a cycle after the disconnection. |
| LINK | There was no such sample, but the link misled the device within the look-back. Either a sample arrived whose misalignment took the difference to the device's limit, or a lost one was due, and the device's own sample of that instant reaches the limit. |
| UNEXPLAINED | Neither holds, so suspect the device. |

Samples can't show exactly when a fault began, and misaligned ones can show it before the aligned ones reach the threshold. That's why the half cycle after a disconnection counts. If no earlier sample justifies it, its line names the first faulty one in that half cycle.

Verdicts have these limitations:

- A false alarm just before an unrelated fault counts as justified.
- A breaker that really stops the current clears the link. If a device of your own sends 0 A once it has opened, that looks like a fault. The false alarm is then JUSTIFIED, and the imbalance can show a false difference of 0 A.
- One lost sample can explain any disconnection for a deadline after it was due, so a broken device can get LINK.
- A device that gives up on a sample before it's due isn't explained by that sample.
- A verdict can change until the half cycle after it has been recorded, and nothing marks it as provisional. Only samples that both devices have sent count, so a run that's unfinished, or ends sooner, is judged on those.

### Missed faults

A fault is MISSED if a breaker stayed closed from one of its faulty samples until the deadline ran out. That's listed once for each fault and device. It's UNDECIDED if the breaker is still closed, but the samples end before the deadline.

A MISSED line gives a reason. Start with that fault's faulty samples, from the line's time to a deadline later, both included, and narrow them down in this order. The reason is that of the first step that leaves none. If any is left, it's `suspect the device`.

| Keep the samples | Reason |
|-|-|
| whose aligned difference reaches the device's limit | `the slope restrained it` |
| whose remote sample arrived before the device's last sample within that deadline was taken | `the samples were lost or late` |
| that the device can compare, and whose difference then reaches the limit | `the link's timing hid the fault` |

A device *can compare* a remote sample if it isn't lost, it comes with a round trip, and the run reaches the instant that the device takes it for.

Misses have these limitations:

- A breaker that's already open hasn't missed a fault, even if a false alarm opened it and no sample of the fault reaches it.
- The reasons assume timing by the round trip, since a device has no way to say that it times by GPS.

### Imbalances

An imbalance line covers a stretch of remote samples that share the same unequal delays. Its false difference is the most that the misalignment shifts the device's own current, in the samples that *count*. A sample doesn't count if a faulty one was taken within half a cycle, before or after, of its own instant or of the instant that the device takes it for. If none counts, the line ends `false difference unknown, too near a fault`. None of this changes a verdict.

The line's ending goes by the difference that the device sees, which is the one that a LINK line calls misaligned. That takes in any real difference, such as a load that's tapped off the line, so it can be more or less than the false difference. If it reaches the threshold in any sample that counts, the line says two more things:

1. It's `enough to disconnect` if any of those samples reaches its own limit, and otherwise it's `restrained`.
2. It names the least slope at which none would, as in `needs a slope of 27%`. If 100 isn't enough, it says `no slope restrains it`.

Imbalances have these limitations:

- A fault too weak to reach the threshold still counts as load.
- With samples over half a cycle apart, part of a fault may show in a false difference.
- With a deadline under half a cycle, a LINK can come from a sample that no imbalance counts, so the device's imbalances may look harmless.
- While a run goes on, a stretch's last half cycle may yet stop counting, and its needed slope may change. Nothing marks either figure as provisional.
- A needed slope is for this run's currents, and differs at either end of a run. At the start there's no earlier current to raise the limit, so a route may need more. At the end the stretch is cut short, so it may seem to need less.
- An outside fault that starts or ends away from a zero crossing jumps, and needs a larger slope. The one above needs 73% if it lasts from 105ms to 160ms.

### The brief timeline

The brief timeline joins route and imbalance lines of the usual, or *plain*, one. A joined line has the time and the place of its first. Each of its delays is the least and the greatest of its lines' delays, or one figure if those are the same.

- **Routes.** One direction's route lines join while they name the same way around the ring, and no sample is lost between them. Their counts add up.
- **Imbalances.** One device's imbalances join while the samples between each and the next, if any, last a cycle or less. Each sample lasts until the next is taken. The joined one runs until its last does. It keeps the largest of their false differences, and an unknown one ranks below every figure. It has an ending if any of them does, and names the steepest slope that any needs. `no slope restrains it` is steeper than every figure.

A joined imbalance doesn't show that part of it was unknown, so a bad route that was only used during a fault can look harmless. The plain timeline shows it.

## The script

A script describes the ring, and what happens to it during a run. The ring has two *ways* from a to b, `main` and `backup`. Each is made of *spans* between named *sites*, and each span has one fiber for each direction.

Times have units, as in `250us` or `1.5ms`, and `#` begins a comment. [scripts/reroute.txt](scripts/reroute.txt) is an example. A script is refused if an event is later than its duration, wherever that line stands, so `at 210m` (minutes) can't pass for `at 210ms`. Every script needs the first four lines below.

| Line | Meaning |
|-|-|
| `duration 1s` | This is the length of the run, up to 250,000 samples. |
| `threshold 300` | This is the difference, in amps, that is a fault. |
| `main a 500us b` | This is one way around the ring, as sites and the delays between them. |
| `backup a 2ms hill 3ms b` | This is the other way. Each has up to 100 spans of up to 1 s. |
| `frequency 50`, `interval 250us`, `deadline 40ms` | These are the line's hertz, the time between samples, and how long a device has to act, with their defaults. |
| `slope 30` | This is the percentage of its own current that a device raises its limit to. It's a whole number from 0 to 100, and the default is 0. |
| `at 210ms reroute b backup` | The samples that b sends from then on take that way. Both ends start on `main`. |
| `at 100ms delay backup hill a 4ms` | This sets the delay of the one fiber from hill to a. |
| `at 200ms cut main b a`, `at 350ms repair main b a` | Samples that enter that fiber while it's cut are lost. |
| `at 780ms drop a`, `at 900ms resume a` | The samples that a sends in between are lost. |

A site may be named like a delay, so take care not to leave one out. `backup a 2ms 3ms 1500us b` is two spans through a site called `3ms`, and takes 3.5 ms.

## The protocol

A device of your own can take the place of a simulated one. The protocol is lines of text over TCP, and a last line without its newline is ignored. A connection begins with `timeline`, `timeline brief`, `reset`, `device a` or `device b`. An error is the line `error REASON`, and closes the connection. A timeline ends with its `total` line, unless a shutdown's error cuts it short, and a reset is answered by `ok`.

Time is simulated, and is written in microseconds. Both devices take sample N at N × INTERVAL.

| From | Line | Meaning |
|-|-|-|
| relay | `welcome FREQUENCY INTERVAL SAMPLES THRESHOLD DEADLINE SLOPE` | The device has that end's *seat*, which holds one at a time. SLOPE is only there if it's above 0. |
| device | `sample N AMPS closed` or `… open` | N counts from 0. AMPS is the whole number of amps flowing into the line, within ±1,000,000. Opening the breaker is a disconnection. |
| relay | `remote N AMPS ARRIVED ROUND_TRIP` | This is one of the other device's samples, which arrives before this one takes its next. There may be none, or several. |
| relay | `ok N` | Both devices have sent sample N, and nothing more arrives in this step. |
| relay | `done` | That was the last sample. |

ROUND_TRIP is the sample's delay plus that of the last sample to have reached its sender, or `-` if none had. A device may send samples ahead, and close its sending side, as long as it keeps reading. One that closes its whole connection isn't played to the end.

## What's proved, and what's only tested

A rule that's *proved* has been checked by Stet's prover for every script and every run. A rule that's *tested* has only been tried on some. To check both, run `stet prove --thorough`, and then `stet test --thorough --scripts`.

### Proved

The proofs are about the calculations. They start from a script that's been read and from the recorded samples, and stop before anything is put into words. They show that any answer follows the rules, and not that an answer always comes.

**These are proved about carrying samples.**

- A sample is delivered with the value that was sent. It's delivered once, in the interval that it's due in, unless it's lost or the run ends first. A lost one is never delivered.
- Its delay is the sum of the delays on its route, each as it stood when the sample entered that fiber. A lost one is due after that same sum.
- It's lost exactly when it's dropped or meets a cut, and the first cut is the one that's named.
- Its round trip is its delay plus that of the last sample to have reached its sender.

**These are proved about disconnections.**

- Every disconnection gets one verdict, as the table of verdicts says, using the limit that's described above.
- At any slope, the link is never blamed if a sample was faulty from the start of the look-back to half a cycle after the disconnection.
- JUSTIFIED names a faulty sample that justifies it. It names one from after the disconnection only if that's the first that does.
- LINK names the last lost or misaligned sample to mislead the device within the look-back, or the later of two that tie. That sample wasn't faulty.
- Neither names a sample that had left the ring over half a cycle before that breaker closed again.

**These are proved about faults and misses.**

- Every faulty sample is part of a fault. A fault ends as described above, and its size is its samples' largest difference.
- A device's response to a fault is judged to be missed or undecided exactly as described above.
- At any slope, the timeline has a MISSED line for every fault that a device missed, and for nothing else. Its reason follows the table of reasons.

**These are proved about imbalances.**

- A sample makes no false difference if the two halves of its round trip are equal. None does if every sample that arrives, in either direction, has the same delay.
- The samples that a device can compare are exactly those described above. Each of them whose delays are unequal is in an imbalance with those delays. An imbalance ends exactly where a delay changes or a sample can't be compared.
- An imbalance's false difference is the largest among its samples that count, and is unknown exactly when none does.
- Its needed slope is the least that keeps each of those samples below its limit, and there's none exactly when 100 isn't enough.
- In a run with no fault, any sample that reaches its limit across unequal delays is in an imbalance that needs more than the script's slope.

**These are proved about the two timelines.**

- The plain timeline is in order of time.
- Every plain line goes into exactly one brief line, and those are in the order of their first lines.
- Only route and imbalance lines are joined, exactly when the rules above say so. Any other line is unchanged.
- A joined line's delays take in those of its lines, and its false difference is no smaller than any of theirs. Its needed slope is the least that's enough for all of them.

### Only tested

**What a device sees when the delays are unequal, and the size of the false difference, are only tested.** The proofs about imbalances, needed slopes, LINK and a miss's reason take those as given. Whatever isn't listed above is only tested too, in these ways:

- **A second, slow version of the rules is compared with the relay on random runs.** That covers reading the script, the order of deliveries, what a device sees, and which imbalances have an ending. It covers putting the route, loss, imbalance, fault and UNDECIDED lines on the timeline, and listing a miss just once. It also covers a joined line's time, way, count, end, false difference and ending, and that its ranges of delays are no wider than they need be.
- **The false difference is compared with the textbook formula,** 2 I sin(π f × imbalance / 2). On random runs with the usual interval, adding faulty samples never makes it larger.
- **The simulated devices play random runs at any slope.** They never get UNEXPLAINED, nor `suspect the device` if they time by the round trip. With no fault on the line, but with tapped loads and outside faults, one only disconnects if one of its imbalances says `enough to disconnect`, in both timelines. Both timelines ask for the same slope, and with that slope the devices stay closed.
- **The relay and the commands run on a simulated network.** Random samples sent at any pace are passed on unchanged, and the timeline has just those that both devices sent. Seats, resets, time limits, shutdowns, a full relay and exit codes are tested there too.
- **Random events and faults are drawn on both sides of the run's end.** They're refused exactly when they're too late.
- **The built program plays this page's two scripts, and the largest runs.** Under memory limits, it serves timelines with the longest site names, and brief ones with over 30,000 changes of delay. Readers of very busy runs, alone or several at once, get the whole timeline or `error the relay is full`. A slow reader is told of a shutdown.
- **The rest has examples.** Those cover the script's bounds, the simulated device, the timeline's wording and totals, when a line says `restrained`, and which of several earlier samples a JUSTIFIED verdict names.

The ranges of the numbers in a script or a protocol line are checked as they're read, every time.
