# Notes

## Open questions about the spec
- Is it acceptable that newest-only display can still drop the rate where queued display wouldn't? If a frame turns out late after the next has started, both may be ready for one refresh. The newer has to be shown, and work that takes over a frame's time then misses once more. That completed a run of misses for about 2% of random heavy patterns as they were first learned, and for 1 to 2% of hitches among them. For now it's a limit in README.md. Avoiding it would take showing the older frame, or not counting that miss toward a drop.

## Rules that must always hold
1. While a buffer is displayed, it's never simulated into, drawn into or reported as released, and no two frames in flight share one.
2. A frame is never drawn before its simulation fence completes, or shown before its drawing fence does.
3. Displayed frame numbers never go backward, and queued display never skips one.
4. The rate drops just when the configured number of misses come with fewer than `good_frames_to_end_run` fitting frames between each and the next, down to the slowest rate.
5. The rate recovers only after the configured run of frames with time to spare, and only as far as the fastest interval.
6. Work starts as late as seems safe: steady work that fits the rate misses no refresh, and trails the camera by no more than its own time and the margin.
7. The report tells the truth: every due refresh is counted once, as shown or as missed.
8. A stage's times rule out no refresh until it has been timed more often than there are buffers, whatever `history` is.
9. Whatever the pulses, a promised refresh never moves, and no gap between refreshes differs from the period by more than the largest move.
10. Every rate keeps step with the shutter, through drops, recoveries and a display that oversleeps.
11. Steady work that would fit a period shorter by the largest move misses nothing because of pulses, and trails by no more than its own time and the margin.
12. Two pictures are never fewer refreshes apart than the fastest interval, however light the work is.
13. A `min_frame_time` of one period or less changes no answer.
14. Work that repeats within the history's length, and whose every frame fits the rate, stops missing refreshes in either mode.
15. However takes are cut or ended, a swap chain's reports together count each due refresh once.

## Other rules
- The fastest interval is the fewest refreshes, at least one, that film evenly and last `min_frame_time` or longer. That uses the period as set, whatever the moves. So a setting whose fewest refreshes wouldn't film evenly goes on to the next interval that does, and isn't refused. The pacer begins at it, and the first refresh is due that many periods after time 0.
- Settings are refused if `min_frame_time` is negative, or longer than the slowest interval lasts.
- A miss is a due refresh that gets no new picture, even if the program was just idle. A late frame isn't a second miss, and nothing is missed before the first picture.
- Work fits a rate if each stage takes at most one frame's time, and both together, with the margin, take at most one frame's time for each buffer that isn't on the screen. A frame that reached the screen within that time needs no room for the margin to count toward ending a run of misses.
- Time to spare is judged against the next faster interval that's allowed, so no frame has any at the fastest. Fitting and time to spare use the period as set, whatever the moves.
- A run of misses ends once `good_frames_to_end_run` frames that fit the rate have been shown since the latest miss. A frame that's too slow for its rate neither adds to that count nor resets it. So misses that are close together lower the rate even if the work would have settled by itself. A drop begins a new run, and a recovery doesn't.
- Time to spare needs room for the whole margin. So if the margin alone takes 85% of the time that the buffers have, as 15 ms does with two buffers at 60 Hz, the full rate never comes back after a drop, however light the work.
- A frame has time to spare only if the predictions fit the faster rate too. So heavy frames have to leave the history before the run toward recovery begins.
- Refreshes are numbered from 0, at time 0, and shutter refreshes are the multiples of `camera_interval`. The only intervals are those that divide it or are multiples of it, and a drop or a recovery goes to the next of those.
- After any due refresh, the next is the first that's at least the interval later and whose number is a multiple of the interval or of `camera_interval`, whichever is smaller. Frames are aimed at those refreshes, and misses that are slept through are counted on them.
- A new rate begins after the next due refresh. So a completed run toward recovery waits until at most one frame is in flight. To let that happen, a margin of over a period is cut to one period while the run is one frame short.
- Due refreshes that the display sleeps through are all reported as missed, but lower the rate by one step at most. The spacing of pictures restarts from the refresh at which it wakes, by the rule for the next due refresh. A frame can be shown there even if that's out of step with the shutter, but doesn't count toward recovery. It comes after those misses, so it can be the first of the frames that end their run.
- A swap chain's report, read or taken, counts a due refresh that the display is sleeping through once the refresh after it has come, and not if the chain is closed before that. The rate only drops when the display wakes. If a panic stops every stage at once, the chain counts as closed from the next report. A `Pacer` reports those misses only at its next `refresh`.
- Newest-only display never shows a frame early. "Newest" means the newest finished frame whose refresh has come.
- A stage is predicted to take as long as its slowest recent frame, including its thread's time to wake. The simulation's time to wake from a wait for a buffer isn't measured, and nor is the display's, so the margin has to cover those. A full history forgives its one slowest sample, unless that's the latest.
- A stage's time is a repeat as far as it's no longer than one of the `history` times or repeats before it. If the frame fits the rate, going by the stages that it has finished, that much is allowed for until `history` more have followed, and isn't forgiven. Within `history` frames of a near miss, a drawing that had another ahead of it is judged for this by all the time that it was out. That's unless it or the slowest of those times is over a frame's time, or the last lone drawing is that slowest.
- The pacer isn't told whether the GPU queues drawings or overlaps them. If several were out, a drawing counts from when the one before it finished, but as no quicker than the faster of the last two that had nothing ahead of them, if it was out for that long. If none has been drawn alone for `history` + `buffers` frames, a late one counts for all the time that it was out, and as one of those two. One that finishes exactly at its refresh isn't late. So after two hitches in a row, or while it's overloaded, a GPU that only queues may be charged too much, and starts early, until a frame is drawn alone. That never comes if its drawings take exactly a frame's time.
- An unmeasured stage is assumed to take a whole frame's time at the fastest interval, so the first picture is meant for the second due refresh.
- A frame is aimed past a refresh only if even the fastest recent times couldn't meet it, or an earlier frame needs it. One time alone may be a stall, so a `history` of 1 counts as 2 for this. Once a stage's times count, if all those that are remembered are slow, the next frame is aimed that far ahead too, and waits for its refresh. Each frame is meant for a later refresh than the one before.
- With queued display, each frame in flight needs a due refresh. With newest-only, the last one needs the first due refresh by which it's expected to be drawn, even if that's late. It needs none if the last drawing took over a frame's time, or the current one has already. Nor does it once it's drawn, unless drawing's times count, and the predictions and the margin come to over a frame's time.
- The drawings ahead of a frame are expected to take the fastest recent time, except until `history` more have followed a near miss. Then it's the predicted time, or a frame's time until drawing's times count. But the fastest stays if the prediction is over a frame's time, or is under a last lone drawing that wasn't.
- A near miss is a frame that's drawn after its refresh, by two frames' time at most. For the first frame in each buffer, that's from its start, and its work has to fit, leaving out the margin.
- A pulse's error is its time less that of the nearest shutter refresh, taking the refreshes as a period apart on both sides of the next due one, even before time 0. Exactly halfway, it's positive. The refreshes move by that error, but by no more than `max_move_percent` of the period, rounded down to a microsecond.
- A refresh is promised if it's the next due one, if a started frame is meant for it, or if the latest answer told the simulation to wait for it. While the display oversleeps, so is one that had come by a swap chain's last report. A move lengthens or shortens just the gap after the last promised refresh, and all later refreshes follow.
- One move waits at a time. Until the next due refresh is one that has moved, further pulses move nothing, though the report counts them and their errors. A move of zero doesn't wait.
- A resize keeps the history, so predictions follow the new size as they follow any change of load.
- Closing the chain doesn't show the frames in flight, and a closed chain can't be reopened.
