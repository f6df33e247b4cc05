# A 50 Hz line, with a short direct span and a long way around the ring.
duration 1s
threshold 300
main   a 500us b
backup a 2ms hill 3ms mill 1500us b

# A small imbalance, which the devices ride through.
at 100ms delay main b a 900us

# One fiber is cut, and only its direction is rerouted.
at 200ms cut main b a
at 210ms reroute b backup
at 350ms repair main b a
at 350ms delay main b a 500us
at 400ms reroute b main

# For a while, b can't hear a.
at 780ms drop a
at 900ms resume a
