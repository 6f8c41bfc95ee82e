# Notes

## Open questions about the spec
- **What ends a "run of misses"?** Work that takes 20 ms on a 16.7 ms display never misses twice in a row, so a strict reading would let it stutter forever. Here a run is ended only by a frame whose work fits the current rate. A frame that was too slow for it neither adds to the run nor ends it. Misses that do come in a row always count.
- **May newest-only display show a frame early?** Here it may not. A frame is simulated for one refresh, so showing it sooner would make motion jump and leave that refresh with nothing new. "Newest" means the newest finished frame whose refresh has come.

## Rules that must always hold
1. A buffer is never simulated or drawn into while it's displayed, and no two frames in flight share one.
2. A frame is never drawn before its simulation fence completes, or shown before its drawing fence does.
3. Displayed frame numbers never go backward, and queued display never skips one.
4. The rate drops after the configured run of misses, and for no other reason.
5. The rate recovers only after the configured run of frames with time to spare.
6. Work starts as late as seems safe: steady work that fits the rate misses no refresh, and trails the camera by no more than its own time and the margin.
7. The report tells the truth: every due refresh is counted once, as shown or as missed.
