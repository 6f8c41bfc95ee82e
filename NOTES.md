# Notes

## Open questions about the spec
- **What ends a "run of misses"?** Work that takes 20 ms on a 16.7 ms display never misses twice in a row, so a strict reading would let it stutter forever. Here a run is ended only by a frame whose work fits the current rate. A frame that was too slow for it neither adds to the run nor ends it. Misses that do come in a row always count. So the rate never drops if frames that fit keep coming between the misses, however many there are. With two buffers, drawings that alternate between 3 ms and 25 ms miss a third of the refreshes for good, and so does a display thread that takes 25 ms for each picture. The alternative is to drop on the share of recent refreshes that were missed.
- **Does "time to spare" have to leave room for the margin?** Here it does. So if the margin alone takes 85% of the time that the buffers have, as 15 ms does with two buffers at 60 Hz, the full rate never comes back after a drop, however light the work. The alternative is to recover anyway, with less margin than was asked for.
- **May newest-only display show a frame early?** Here it may not. A frame is simulated for one refresh, so showing it sooner would make motion jump and leave that refresh with nothing new. "Newest" means the newest finished frame whose refresh has come.
- **How long did a drawing take, if several were out?** The pacer sees only when each finished, and can't tell whether the GPU queued them or overlapped them. Here such a drawing counts from when the one before it finished, but as no quicker than the faster of the last two that had nothing ahead of them, if it was out for that long. If none has been drawn alone for `history` + `buffers` frames, a late one counts for all the time that it was out, and as one of those two. So after two hitches in a row, or while it's overloaded, a GPU that only queues may be charged too much, and starts early, until a frame is drawn alone. That never comes if its drawings take exactly a frame's time. The alternative is a setting that says which kind of GPU it is.

## Rules that must always hold
1. While a buffer is displayed, it's never simulated into, drawn into or reported as released, and no two frames in flight share one.
2. A frame is never drawn before its simulation fence completes, or shown before its drawing fence does.
3. Displayed frame numbers never go backward, and queued display never skips one.
4. The rate drops after the configured run of misses, and for no other reason.
5. The rate recovers only after the configured run of frames with time to spare.
6. Work starts as late as seems safe: steady work that fits the rate misses no refresh, and trails the camera by no more than its own time and the margin.
7. The report tells the truth: every due refresh is counted once, as shown or as missed.

## Other rules
- A miss is a due refresh that gets no new picture, even if the program was just idle. A late frame isn't a second miss, and nothing is missed before the first picture.
- Work fits a rate if each stage takes at most one frame's time, and both together, with the margin, take at most one frame's time for each buffer that isn't on the screen. A frame that reached the screen within that time needs no room for the margin to end a run of misses.
- A frame has time to spare only if the predictions fit the faster rate too. So heavy frames have to leave the history before the run toward recovery begins.
- A new rate begins after the next due refresh. So a completed run toward recovery waits until at most one frame is in flight. To let that happen, a margin of over a period is cut to one period while the run is one frame short.
- Due refreshes that the display sleeps through are all reported as missed, but lower the rate by one step at most. The spacing of pictures restarts from the refresh at which it wakes, and a frame that's shown there doesn't count toward recovery.
- A stage is predicted to take as long as its slowest recent frame, including its thread's time to wake. The simulation's time to wake from a wait for a buffer isn't measured, and nor is the display's, so the margin has to cover those. A full history forgives its one slowest sample, unless that's the latest.
- An unmeasured stage is assumed to take a whole period, so the first picture is meant for the second refresh.
- A frame is aimed past a refresh only if even the fastest recent times couldn't meet it, or an earlier frame needs it. One time alone may be a stall, so it takes two to rule a refresh out, and a `history` of 1 counts as 2. If all the remembered times are slow, as when the first two frames both stall, the next frame is aimed that far ahead too, and waits for its refresh. Each frame is meant for a later refresh than the one before.
- A resize keeps the history, so predictions follow the new size as they follow any change of load.
- Closing the chain doesn't show the frames in flight, and a closed chain can't be reopened.
