# Reviews

## 2027-01-09, of 64f7099

One minor bug, on an unusual input. No answer was found that breaks a rule in SPEC.md, README.md or NOTES.md.

### What was tried

All of it went through the built program.

- 8,000 random runs, against a separate Python model of README.md and NOTES.md. They had jitter, reroutes, cuts, drops, ties, slopes, short deadlines, odd frequencies and runs that stop early. Every delivery, and every word of the plain and brief timelines, agreed.
- Scripts with CRLF, tabs, a byte order mark, odd names and odd numbers, and ones that were empty, doubled, piped in or behind a link. Bad requests, samples and options.
- Six devices for one seat, a device killed before and during a run, a wait of 70 s, a shutdown during a run, and 150 rounds of playing and resetting.
- The longest run with 31,000 changes of delay and 200 faults, read while it ran and by eight readers at once afterwards. It plays in 16 s, and either timeline takes under a second. Long runs were also read under memory limits from 160 MB to 512 MB.

### Bug: under 256 MB, a very busy run's reader is cut off with no reply

**Input.** This prints a script of 79 KB, in which nearly every sample's delay differs from the last one's:

    print("duration 1s\ninterval 4us\nthreshold 300\nmain a 1us x 1us y 1us b\nbackup a 1us b")
    for first, second in ("a x", "x y"), ("b y", "y x"):
        for k in range(1, 250): print(f"at {4 * k}ms delay main {first} {1000 - 4 * k}ms")
        for k in range(1000): print(f"at {1_000_000 + 4 * k}us delay main {second} {2 + k % 2}us")

Serve it with `STET_MEMORY=256M`. Each device sends 250,000 samples of 0 A, `closed` for even numbers and `open` for odd ones. Then ask for `timeline` or `timeline brief`.

**Right answer.** The timeline, which has 1,245,000 lines, or 250,006 if it's brief. NOTES.md says that the longest run's is served under 256 MB, and that a reader for whom there's no room is told that the relay is full.

**What it did.** It reset the connection before sending any line, on every try, and logged `task stopped: Memory`. The command printed `lost the relay: "the session was reset, …"`, and exited with 1. The relay stays up, but the run can't be read in either form. With every breaker closed, the same happens under 200 MB and 220 MB, where the reader should at least get `error the relay is full`. Under 320 MB, or with no limit, it's served.

### For the owner to decide

These follow the rules as they're written, but could mislead or hold up an engineer. Each uses the simulated devices, on scripts/outside-fault.txt (*outside*), or on this script (*base*):

    duration 300ms
    threshold 300
    main a 500us b
    backup a 6500us b

1. **A line can say `restrained` while the link disconnects that device.** The needed slope goes by the false difference alone, but a device sees that plus any real difference below the threshold, such as a tapped load or a measuring error.
   - On *outside* with `slope 27`, give a `--fault 100ms 60ms 10000` and b `--fault 100ms 60ms -9750`. b's line ends `restrained; needs a slope of 27%`, and b gets LINK at 101.000ms.
   - With a backup of 3500us, `slope 50` and `--load 750` on b, its line ends `restrained; needs a slope of 47%`, and it gets LINK at 4.500ms.
   - With a backup of 2000us, no slope and that load, both get LINK, and neither line says `enough to disconnect`.
2. **A brief line can name too small a slope.** This is NOTES.md's open question. On *outside*, add `at 200ms delay backup b a 4500us`, and play README.md's outside fault. The brief lines say `needs a slope of 27%`. With `slope 27`, both devices still get LINK, and the lines now ask for 62%.
3. **A brief line can make a bad route look harmless.** An unknown false difference ranks below every figure, as the ticket asks. To *base*, add `at 50ms delay main b a 700us`, `at 100ms reroute b backup` and `at 130ms reroute b main`, with `--fault 100ms 60ms 4000` on a. It says `0.700ms to 6.500ms in … false difference 31 A`, with no sign that part is unknown. Away from a fault, that 6.500ms makes 908 A.
4. **A false alarm just before a fault counts as justified.** To *base*, add `at 100ms reroute b backup`, with `--fault 115ms 40ms 4000` on a. The link opens the devices at 106.750ms and 108.500ms, and the totals say `justified=2 link=0`.
5. **A false alarm can hide a miss.** To *base*, add `at 0ms reroute b backup` and `at 100ms drop b`, with `--fault 105ms 10ms 4000` on a. No sample of the fault reaches a, but its breaker is still open from the false alarm, so the totals say `missed=0`.
6. **A device that's gone can block the bench.** If one sends its whole run ahead and closes its connection before the other dials in, `reset` and a new device at that end are refused. NOTES.md allows that for ten minutes. The other device can end it by dialing in, which gives a stopped run.

README.md's other limits were as it says: the 73% for an outside fault that jumps, a fault showing in a false difference when samples are far apart, and UNEXPLAINED for a device that gives up on a sample before it's due.

## 2027-01-09, of d470f87

No new bug. The code is the same as above, so that review's bug and gaps still stand.

### What was tried

This one looked where the first didn't, again through the built program.

- 1,500 random runs of the simulated devices, compared with each other and not with a model. Swapping a and b mirrored every line, and GPS timing never got LINK. The largest needed slope stopped every LINK, apart from gap 5 below. On 303 healthy lines, 1% less brought a LINK back in all but 11, where the run ended too soon to show one.
- The time limits, in real time: silences of 58 s and 63 s, waits of 570 s and 600 s for the other device, and readers that trickle, pause or hold all four places.
- Recordings longer than the run, sent a byte at a time, or sent in two parts and then closed. Two requests on one connection, and the relay's output fed back to it.
- 3,000 idle connections while a device waits, also with 128 file descriptors or 64 MB. 100 shutdowns during a run, a shutdown with readers queued, and a second relay on the same port.
- The longest run played and reset up to five times over, with four readers throughout, on one core and under limits from 100 MB up. No run was lost, and memory levelled off.
- Some 50 ways to write a time or a device's options, scripts of 1 MiB and a byte more, runs of one sample and of 250,000 s, and a full or closed output.

### For the owner to decide

These follow the rules as they're written, or no page rules them out. *Base* and *outside* are as above. *The load* is the simulated devices' 1000 A wave, sent by a device of one's own.

1. **If a breaker really stops the current, a false alarm becomes JUSTIFIED.** To *base*, add `at 100ms reroute b backup`. The simulated devices get LINK at 106.750ms and 108.500ms. Send the load, open at those same times, and send 0 A from then on. The timeline lists a fault of 853 A, and says `justified=2 link=0`. Both imbalances say `false difference 0 A`, for a route that makes 908 A. NOTES.md says that this looks like a fault, but not that it clears the link.
2. **An event or a fault after the run's end is ignored without a word, so a slip gives a clean timeline.** `m` means minutes. To *base*, add `at 210m reroute b backup`, and the totals are all 0, where `210ms` gives `link=2`. `at 210s` and `--fault 100m 60ms 4000` are ignored too.
3. **The link can take the blame for a broken device.**
   - To *base*, add `at 105ms drop b` and `at 105250us resume b`. Send the load, and open a at 145ms for no reason. That one lost sample, 40 ms earlier, turns UNEXPLAINED into LINK.
   - To *base*, add `at 0ms cut main a b`, with `--fault 100ms 60ms 4000` on a. With `--timing gps`, a opens at 101.000ms. If it sends the same currents and never opens, it's told `the link's timing hid the fault`. README.md names this limit, and a device has no way to say that it times by GPS.
4. **A needed slope depends on how near the imbalance is to either end of the run.**
   - Take *outside* with `threshold 50` and no fault. It needs 14%, but only 7% if the reroute is at 100ms, since a run starts with no earlier current to restrain it.
   - To *base*, add `at 295ms reroute b backup`. The finished run says that it needs 78%, and has no line for b. With `slope 78` and `duration 400ms`, both devices get LINK, and it needs 91%.
5. **With a deadline under half a cycle, a LINK can come from a sample that no imbalance counts.** To *outside*, add `deadline 5ms`, `at 90ms drop b` and `at 95ms resume b`. Give a `--fault 92ms 2ms 4000 --fault 100ms 3ms 10000`, and b `--fault 100ms 3ms -10000`. a gets LINK for 690 A, while its imbalances say `false difference 62 A` and name no slope.
6. **A long deadline justifies a false alarm long after a fault.** To *base*, add `deadline 1s` and `at 200ms reroute b backup`, with `--fault 20ms 20ms 4000` on a. Both devices open for the fault and close again. Their false alarms, 167 ms after it ended, are JUSTIFIED too.
7. **A site may be named like a delay.** `backup a 2ms 3ms 1500us b` is read as two spans through a site called `3ms`. Its delay is 3.500ms, and not the 6.500ms that was meant.
8. **Two limits on readers aren't in README.md or NOTES.md.** Both come from the server library.
   - One that pauses for over a minute, as a pager may, is cut off. A timeline of 7 MB ended after 161 KB, with an error and exit code 1.
   - One that closes its sending side doesn't wait for memory. Of four such readers of the longest run under 256 MB, two are told at once that the relay is full. Four `timeline` commands are all served.
