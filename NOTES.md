# Notes

## Open questions about the spec
There are none.

## Rules that must always hold
1. While a buffer is displayed, it's never simulated into, drawn into or reported as released, and no two frames in flight share one.
2. A frame is never drawn before its simulation fence completes, or shown before its drawing fence does.
3. Displayed frame numbers never go backward, and queued display never skips one.
4. The rate drops just when the configured number of misses come with fewer than `good_frames_to_end_run` fitting frames between each and the next, down to the slowest rate.
5. The rate recovers only after the configured run of frames with time to spare, and only as far as the fastest interval. Two pictures are never fewer refreshes apart than that, however light the work is.
6. Work starts as late as seems safe, in either mode. Steady work that fits the rate misses no refresh, and trails the camera by no more than its own time and the margin. Pulses don't change that, if it would fit a period shorter by the largest move. Uneven work that repeats within the history's length, and whose every frame fits, stops missing refreshes.
7. The reports tell the truth. From the first picture on, they count every due refresh once, as shown or as missed, however a swap chain's takes are cut or ended. The refresh that a late display wakes for counts too, even if it wasn't due.
8. A stage's times rule out no refresh until it has been timed more often than there are buffers, whatever `history` is.
9. Whatever the pulses, a promised refresh never moves, and no gap between refreshes differs from the period by more than the largest move.
10. Every rate keeps step with the shutter, through drops, recoveries and a display that oversleeps.

## Other rules

### Showing and missing
- A miss is a due refresh that gets no new picture, even if the program was just idle. A late frame isn't a second miss.
- For newest-only display, "newest" means the newest finished frame whose refresh has come.
- A frame that's shown as a late display wakes doesn't count toward recovery. It comes after the misses that were slept through, so it can be the first of the frames that end their run.
- A `Pacer` reports the misses of a sleeping display only at its next `refresh`. A swap chain reports them sooner, but its rate too only drops when the display wakes.
- Closing the chain doesn't show the frames in flight, and a closed chain can't be reopened. If a panic stops every stage at once, the chain counts as closed from the next report.

### The rate
- Work fits a rate if each stage takes at most one frame's time, and both together, with the margin, take at most one frame's time for each buffer that isn't on the screen. A frame that reached the screen within that time needs no room for the margin to count toward ending a run of misses.
- A frame that's too slow for its rate neither adds to the count that ends a run of misses, nor resets it. So misses that are close together lower the rate even if the work would have settled by itself. A recovery doesn't end a run of misses.
- Time to spare is judged against the next faster interval that's allowed, so no frame has any at the fastest. Fitting, like time to spare, uses the period as set, whatever the moves.
- A frame has time to spare only if the predictions fit the faster rate too. So heavy frames have to leave the history before the run toward recovery begins.
- Time to spare needs room for the whole margin. So if the margin alone takes 85% of the time that the buffers have, as 15 ms does with two buffers at 60 Hz, the full rate never comes back after a drop, however light the work.
- A recovery waits until at most one frame is in flight. To let that happen, a margin of over a period is cut to one period while the run is one frame short.

### Predictions
- A stage is predicted to take as long as its slowest recent frame, including its thread's time to wake. The simulation's time to wake from a wait for a buffer isn't measured, and nor is the display's, so the margin has to cover those. A full history forgives its one slowest sample, unless that's the latest.
- A stage's time is a repeat as far as it's no longer than one of the `history` times or repeats before it. If the frame fits the rate, going by the stages that it has finished, that much is allowed for until `history` more have followed, and isn't forgiven.
- An unmeasured stage is assumed to take a whole frame's time at the fastest interval. So the first picture is meant for the second due refresh only if the simulation first asks at time 0. Otherwise it's meant for the first that's at least two frames' time after it asks.
- A resize keeps the history, so predictions follow the new size as they follow any change of load.

### Drawings that may overlap
- The pacer isn't told whether the GPU queues drawings or overlaps them. If several were out, a drawing counts from when the one before it finished, but as no quicker than the faster of the last two that had nothing ahead of them, if it was out for that long.
- If none has been drawn alone for `history` + `buffers` frames, a late one counts for all the time that it was out, and as one of those two. One that finishes exactly at its refresh isn't late. So after two hitches in a row, or while it's overloaded, a GPU that only queues may be charged too much, and starts early, until a frame is drawn alone. That never comes if its drawings take exactly a frame's time.
- A near miss is a frame that's drawn after its refresh, by two frames' time at most. For the first frame in each buffer, that's from its start, and its work has to fit, leaving out the margin.
- Within `history` frames of a near miss, a drawing that had another ahead of it is judged as a repeat by all the time that it was out. That's unless it or the slowest of the remembered times and repeats is over a frame's time, or the last lone drawing is that slowest.
- The drawings ahead of a frame are expected to take the fastest recent time, except until `history` more have followed a near miss. Then it's the predicted time, or a frame's time until drawing's times count. But the fastest stays if the prediction is over a frame's time, or is under a last lone drawing that wasn't.

### Aiming a frame
- A frame is aimed past a due refresh only if even the fastest recent times couldn't meet it, or an earlier frame needs it. One time alone may be a stall, so a `history` of 1 counts as 2 for this. Once a stage's times count, if all those that are remembered are slow, the next frame is aimed that far ahead too, and waits for its refresh.
- With queued display, each frame in flight needs a due refresh. With newest-only, the last one needs the first due refresh by which it's expected to be drawn, even if that's late. It needs none if the last drawing took over a frame's time, or the current one has already. Nor does it once it's drawn, unless drawing's times count, and the predictions and the margin come to over a frame's time.

### Pulses
- Refreshes are numbered from 0, at time 0, and shutter refreshes are the multiples of `camera_interval`.
- A pulse's error is its time less that of the nearest shutter refresh, taking the refreshes as a period apart on both sides of the next due one, even before time 0. Exactly halfway, it's positive. The largest move is rounded down to a microsecond.
- The simulation is waiting for a refresh if the latest answer told it to wait for that one. While the display oversleeps, a refresh that had come by a swap chain's last report is promised too.
- A move of zero doesn't make later pulses wait. The report counts the pulses that move nothing, and their errors.
