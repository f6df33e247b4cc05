# A route with 0.4 ms of imbalance. The usual load rides through it, but an outside fault doesn't.
duration 300ms
threshold 300
main   a 500us b
backup a 900us b
at 0ms reroute b backup
