# Reviews

## 2027-01-09, of 64f7099

One minor bug, on an unusual input. No answer was found that breaks a rule in SPEC.md, README.md or NOTES.md.

### What was tried

All of it went through the built program.

- 8,000 random runs, against a separate Python model of README.md and NOTES.md. They had jitter, reroutes, cuts, drops, ties, slopes, short deadlines, odd frequencies and runs that stop early. Every delivery, and every word of the plain and brief timelines, agreed.
- Scripts with CRLF, tabs, a byte order mark, odd names and odd numbers, and ones that were empty, doubled, piped in or behind a link. Bad requests, samples and options.
- Six devices for one seat, a device killed before and during a run, a wait of 70 s, a shutdown during a run, and 150 rounds of playing and resetting.
- The longest run with 31,000 changes of delay and 200 faults, read while it ran and by eight readers at once afterwards. It plays in 16 s, and either timeline takes under a second. Long runs were also read under memory limits from 160 MB to 512 MB.

### Bug: under 256 MB, a very busy run's reader is cut off with no reply

**Input.** This prints a script of 79 KB, in which nearly every sample's delay differs from the last one's:

    print("duration 1s\ninterval 4us\nthreshold 300\nmain a 1us x 1us y 1us b\nbackup a 1us b")
    for first, second in ("a x", "x y"), ("b y", "y x"):
        for k in range(1, 250): print(f"at {4 * k}ms delay main {first} {1000 - 4 * k}ms")
        for k in range(1000): print(f"at {1_000_000 + 4 * k}us delay main {second} {2 + k % 2}us")

Serve it with `STET_MEMORY=256M`. Each device sends 250,000 samples of 0 A, `closed` for even numbers and `open` for odd ones. Then ask for `timeline` or `timeline brief`.

**Right answer.** The timeline, which has 1,245,000 lines, or 250,006 if it's brief. NOTES.md says that the longest run's is served under 256 MB, and that a reader for whom there's no room is told that the relay is full.

**What it did.** It reset the connection before sending any line, on every try, and logged `task stopped: Memory`. The command printed `lost the relay: "the session was reset, …"`, and exited with 1. The relay stays up, but the run can't be read in either form. With every breaker closed, the same happens under 200 MB and 220 MB, where the reader should at least get `error the relay is full`. Under 320 MB, or with no limit, it's served.

### For the owner to decide

These follow the rules as they're written, but could mislead or hold up an engineer. Each uses the simulated devices, on scripts/outside-fault.txt (*outside*), or on this script (*base*):

    duration 300ms
    threshold 300
    main a 500us b
    backup a 6500us b

1. **A line can say `restrained` while the link disconnects that device.** The needed slope goes by the false difference alone, but a device sees that plus any real difference below the threshold, such as a tapped load or a measuring error.
   - On *outside* with `slope 27`, give a `--fault 100ms 60ms 10000` and b `--fault 100ms 60ms -9750`. b's line ends `restrained; needs a slope of 27%`, and b gets LINK at 101.000ms.
   - With a backup of 3500us, `slope 50` and `--load 750` on b, its line ends `restrained; needs a slope of 47%`, and it gets LINK at 4.500ms.
   - With a backup of 2000us, no slope and that load, both get LINK, and neither line says `enough to disconnect`.
2. **A brief line can name too small a slope.** This is NOTES.md's open question. On *outside*, add `at 200ms delay backup b a 4500us`, and play README.md's outside fault. The brief lines say `needs a slope of 27%`. With `slope 27`, both devices still get LINK, and the lines now ask for 62%.
3. **A brief line can make a bad route look harmless.** An unknown false difference ranks below every figure, as the ticket asks. To *base*, add `at 50ms delay main b a 700us`, `at 100ms reroute b backup` and `at 130ms reroute b main`, with `--fault 100ms 60ms 4000` on a. It says `0.700ms to 6.500ms in … false difference 31 A`, with no sign that part is unknown. Away from a fault, that 6.500ms makes 908 A.
4. **A false alarm just before a fault counts as justified.** To *base*, add `at 100ms reroute b backup`, with `--fault 115ms 40ms 4000` on a. The link opens the devices at 106.750ms and 108.500ms, and the totals say `justified=2 link=0`.
5. **A false alarm can hide a miss.** To *base*, add `at 0ms reroute b backup` and `at 100ms drop b`, with `--fault 105ms 10ms 4000` on a. No sample of the fault reaches a, but its breaker is still open from the false alarm, so the totals say `missed=0`.
6. **A device that's gone can block the bench.** If one sends its whole run ahead and closes its connection before the other dials in, `reset` and a new device at that end are refused. NOTES.md allows that for ten minutes. The other device can end it by dialing in, which gives a stopped run.

README.md's other limits were as it says: the 73% for an outside fault that jumps, a fault showing in a false difference when samples are far apart, and UNEXPLAINED for a device that gives up on a sample before it's due.
