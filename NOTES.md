# Notes

README.md explains the terms that these rules use.

## Rules that must always hold

1. A sample is lost only if the script says so. Any other is delivered once, with the value that it was sent with, when it's due and never before.
2. A sample's delay is the sum of the delays of the fibers that it really crossed.
3. Equal delays never make a false difference.
4. The same script and samples give the same timeline, however fast either device runs.
5. At any slope, every disconnection gets one verdict, and the timeline has every imbalance, every fault and every miss.
6. At any slope, a disconnection is never blamed on the link if the correctly aligned samples reach the threshold from the start of its look-back to half a cycle after it. The look-back is the deadline, but goes no further than half a cycle before that breaker last closed again.
7. No disconnection is JUSTIFIED without a faulty sample that counts: one that both devices sent, and that was taken or was still on the ring within the look-back, or was taken within half a cycle after.
8. A lost sample is never blamed for a disconnection that came before it was due, nor if it showed a real fault.
9. A miss is never blamed on the slope or the link if one of that fault's faulty samples, from the line's time to a deadline later, arrived in time and reached the limit, both aligned and as the device saw it.
10. No false difference comes from a sample with a faulty one within half a cycle of its own instant, or of the instant that the device takes it for.
11. An imbalance, joined or not, is called restrained exactly when the script's slope is at least the one that it needs. A joined one names the steepest that any of its lines needs.
12. In a run with no fault, a simulated device disconnects only if one of its imbalances says `enough to disconnect`, in either timeline.
13. Every route or imbalance line of the plain timeline goes into exactly one brief line, whose delays take in its own. The two timelines' other lines and totals are exactly the same.
14. No run is played with an event later than its duration, or with a simulated fault that starts after its last sample.
15. A reader that keeps reading gets the whole timeline, or is told why not. The limit is that a reader too slow for the relay to see it reading counts as having stopped, and is cut off with no reply. That's one whose connection takes no more for a minute, for a few seconds when memory is short, or through the rest of a shutdown. In a shutdown, which takes at most 4 s, 20 KB a second was too slow, and 60 KB wasn't.

## Other rules that a user would notice

### The script and the ring

- A script is at most 1 MiB. Its events may be in any order, but one that names a fiber has to come after that route's line. Of two changes to one thing at one time, the later line wins.
- Of several events that are later than the duration, the first in the script is named, and only if the script has no other mistake.
- A script's times are read to the nanosecond, and finer digits are ignored. A script is refused if a time then has a part of a microsecond, or if the deadline is shorter than one interval.
- Delays are simulated and not spent in real time, so the relay can't pace real hardware.
- A sample keeps to the way that it set out on, so after a reroute later samples can overtake it.
- A cut doesn't reroute anything by itself.

### Devices and runs

- A device learns of a change in its outgoing delay only when that's echoed. So rerouting both directions at once still makes a short imbalance.
- The simulated device closes again after a quiet cycle, and ignores lost samples.
- A simulated device's disconnection doesn't stop the current, so one run can hold many events.
- A run starts once both devices have sent sample 0. A device that leaves after that stops the run, and the timeline stays until a reset. A reset is refused while a device is connected.
- A device may be silent for a minute, and waits up to ten for the other. One that hangs up after sending a whole sample ahead, or its whole run, keeps its seat until the other dials in or that wait ends. Until then it counts as connected, so a reset and a new device at that end are refused. One that has sent less gives it up, and is told which sample was expected.

### The timeline

- If several earlier samples justify a disconnection, its line names the last to leave the ring, or the later of two that tie. A JUSTIFIED or LINK line gives the time at which its sample was taken.
- An UNDECIDED line has the time at which its fault began, even if the breaker opened and closed again since.
- Breakers start closed. One that opens late gets both MISSED and a verdict.

### Readers, shutdowns and exit codes

- Four timelines, plain or brief, are sent at once. Other readers wait up to 30 s, and are then told that the relay is full.
- A timeline waits for room for 400 bytes a sample, and a very busy run's takes more. Its reader is told that the relay is full if there isn't enough, before any line is sent. That can also happen to readers who ask at once for a very busy run that would fit for one.
- A reader that closes its sending side doesn't wait for that room. If there's none yet, it's told at once that the relay is full. The `timeline` command does wait.
- Rule 15's limit cuts off a reader that pauses for over a minute in a long timeline, as a pager may. The `timeline` command then exits with 1.
- The longest run's timelines are served under a memory limit of 256 MB if the plain one has up to a million lines, and never under 160 MB. One of 1,242,006 lines is served under 300 MB, but not 280 MB. The busiest that's been tried has 1,360,670, and is served under 340 MB, but not 300 MB.
- A shutdown is reported as one, and never as a full relay or as the other device leaving. A timeline that's being sent has 2 s to finish, and then ends with that error.
- The exit code is 2 for a bad option or script, 101 if the output can't be written, 141 if its pipe is closed, and 1 for any other failure.
