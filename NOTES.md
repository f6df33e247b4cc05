# Notes

## Open questions about the spec

- **Is a delay spent in real time?** We took it to be simulated. Both devices sample on one clock and advance in step, so delays are exact to the microsecond and a run repeats exactly. The relay can't pace real hardware.
- **Which samples count for a disconnection?** The spec says that the aligned samples "stay below the threshold", but not for how long. We look back by the script's `deadline`, and further for samples that were still on the ring in that time.
- **What if neither the line nor the link explains a disconnection?** The spec names three kinds of event. We added a fourth, `unexplained`, so that a faulty device can't hide behind the link.
- **Does a disconnection stop the current?** We took it that it doesn't, as when a test set plays back a recording, so one run can hold many events. A device that drops its own current to zero while the other plays on looks like a fault.

## Rules that must always hold

1. A sample reaches the other device with the value that it was sent with.
2. A sample is lost only if the script says so. Any other is delivered once, when it's due and never before.
3. A sample's delay is the sum of the delays of the fibers that it really crossed.
4. Equal delays never make a false difference.
5. A disconnection is never blamed on the link if the correctly aligned samples reached the threshold.
6. Every disconnection gets one verdict, and no fault that a device sat through goes unreported.
7. The same script and samples give the same timeline, however fast either device runs.
